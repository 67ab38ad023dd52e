# Notes

## What must always hold
1. Every chore dealt has exactly one owner, at the deal and after every round of pointing.
2. No round leaves me with a chore that I ranked worse than the one that I was dealt.
3. The same word, number and starting fold always open the same flap.
4. No circle is missed. If our pointing makes a closed circle in any round, we all get what we pointed at. Otherwise I keep what I was dealt. If each of us always points at our best chore in play, no group could all have done better by swapping what they were dealt among themselves.
5. The lowest total misery after seven days wins.
6. Nothing that the others are sent depends on my secrets, whether it's news, a prompt, a refusal or the reply to `look` or `rejoin`. They're only shown what README.md lists under "What's secret".
7. Nobody else can take my seat, even while the house stands empty, and one housemate who wanders off can't hold up the rest for good.
8. Nothing that the others repeat can flood me off the server, so long as my client reads 8 KB a second.
9. If we're all cut off, and one of us rejoins while the house is kept, the week is exactly as we left it.
10. If I'm told a flap, and I make that pick and nobody changes theirs, that's the flap that opens for me.
11. A `try` is never a move. My pick, and who the game is waiting for, stay as they were.
12. Unless I quit, nobody ranks for me before I've had my two minutes.
13. If I'm keeping up, I hear all of a week that stand-ins finish.

## Other rules
These add to SPEC.md and README.md.

### The week
- **Order.** The first writer moves one seat on each day, and counting goes in the opposite order to the first round of writing. Monday's count begins at flap 1, Tuesday's at flap 2, and so on.
- **The starting fold** is the flaps that are still closed, in the order that they'll be counted. It's shown with every count.
- **Changing a move.** A ranking or a pick can be changed until the last one is in.
- **The line of steps** gives a count's letters plus its number. For the first to be counted, it adds the flap and who wrote it, or the chore if it's their own, even one that was written for them. For everyone else it ends `from wherever the count before yours ends.`, whoever has picked. It follows each confirmation of your pick or your stand-in's, except for the day's last pick. `try` gives just that line. It takes the same words and numbers as `pick`, and works all through picking and at no other time. `help` and the prompt to pick mention it.
- **A list** to point at lasts for that day. Each chore has to be in play and ranked no worse than your own, none may come twice, and your own may only come last. Otherwise, or if you're settled, the whole line is refused and your earlier list stands. So is a line with `to` or `at` anywhere in it, whose refusal says to leave the word out, and that `t` stands for the toilet.
- **Asking.** If your list runs out you're asked again even with nothing to gain, since being passed over would give your ranking away. The prompt only offers chores in play. A round is played as soon as nobody needs asking.
- **News of rounds.** Later rounds are told under `Round 2!` and so on. Each but the day's last ends with who is still in play, in the order of the seats. `No circle closes, so nobody escapes.` only comes at the end of a day on which nobody swapped.
- **The end.** Those who tie for the lowest total share the win. The house can then start again, with a new draw for seats.

### Being away
- **`look` and `rejoin`** show the teller and the counting order during picking, and the deal during pointing, on one line in the order of the seats. From round 2 they add a line for who is settled and one for who is still in play. They repeat any ranking, pick or list of yours or your stand-in's that you may still change, in the words that confirmed it. A list loses the chores that have left play, and isn't shown if that leaves none. During a week, no line of theirs begins with `>` unless you're being asked.
- **Seats.** Nobody can join in the middle of a week. Between weeks, losing your connection moves you out. Rejoining ends the seat's old connection, if it's still open.
- **The two minutes** before a skip start again with each turn, phase and round, and when the first housemate comes back to an empty house. Only someone who is awaited can be skipped, and time alone never brings in a stand-in. While your ranking is awaited, the refusal of a skip and the news that you're cut off both say that you get two minutes.
- **A stand-in** ranks at random if you hadn't ranked, writes a random free chore under the first free flap, picks a random number, and points at your best chore in play once your own list has run out. It stops when you rejoin or type any line, even a `try` or one that's refused.
- **An empty house** with no week under way is forgotten at once, even if its stand-ins have only just finished the week. In one that's kept, nothing moves. Its ten minutes start afresh each time that it empties, and neither a refused `join` nor a wrong key adds to them. A house that somebody is connected to is never forgotten.

### Lines and connections
- **Names and words** are shown in lower case, and may have no invisible letters. A house's or a player's name has up to 20 letters or digits. A word is any run of letters, each one step as it was typed, so ß is one. A sigma is ς if a letter comes just before it and none just after, and otherwise σ, however it was typed. So `ΝΊΚΟΣ2` is `νίκος2`, and names that differ only in their sigmas are the same.
- **A line** may have 1,024 bytes of UTF-8, with no control characters but tabs. A housemate's bad line is just refused.
- **A newcomer,** who hasn't joined a house, is disconnected for such a line, a wrong key, an HTTP request or five minutes of silence. Their first two lines that aren't commands are just refused, whatever comes between them. The third ends the connection, and says to connect again, with no word of `help`.
- **Interruptions.** Each seat may interrupt the house eight times at once, and then once a second, by talking, changing a move or a list, joining or rejoining. Any more is refused. `look`, `try`, `start`, `skip` and a move that the game is waiting for never count.
- **Falling behind.** A client that falls 64 KB behind, or stops reading for a minute, is disconnected. News of the moves that the game was waiting for, and of what came of them, isn't counted, since stand-ins can play a whole week at once. That only goes for one week's at a time.
