# Notes

## Open questions
None.

## What must always hold
1. Every chore dealt has exactly one owner, at the deal and after every round of pointing.
2. No round leaves me with a chore that I ranked worse than the one that I was dealt.
3. The same word, number and starting fold always open the same flap.
4. No circle is missed. If our pointing makes a closed circle in any round, we all get what we pointed at. Otherwise I keep what I was dealt. If each of us always points at our best chore in play, no group could all have done better by swapping what they were dealt among themselves.
5. The lowest total misery after seven days wins.
6. Nothing that the others are sent depends on my secrets, whether it's news, a prompt, a refusal or the reply to `look` or `rejoin`. They see each time that I move, and otherwise only this:
   - **Of my ranking:** what I or my stand-in pointed at in each round, and my total once the week is over. The rules let them deduce that I like that chore at least as much as the one that I was dealt, and that a stand-in's is my best of those in play.
   - **Of what I or my stand-in wrote:** the flap at once, and its chore when it's opened. Each writer, including the eighth, also learns which chores are left on their own turn. So the second writer can always tell what the first wrote, and others may work it out by elimination.
   - **Of my pick:** my last one, once everyone's is in. One that I replaced or only tried is never shown, and nor is the fact that I tried one.
   - **Of my list of chores to point at:** the one that I pointed at in each round, and whether I'm asked again. The rest is never shown, even after the day ends.
7. Nobody else can take my seat, even while the house stands empty, and one housemate who wanders off can't hold up the rest for good.
8. Nothing that the others repeat can flood me off the server, so long as my client reads 8 KB a second.
9. If we're all cut off, and one of us rejoins while the house is kept, the week is exactly as we left it.
10. If I'm told a flap, and I make that pick and nobody changes theirs, that's the flap that opens for me.
11. A `try` is never a move. My pick, and who the game is waiting for, stay as they were.
12. Unless I quit, nobody ranks for me before I've had my two minutes.
13. If I'm keeping up, I hear all of a week that stand-ins finish.

## Other rules
- A week is seven days of play in one sitting, and not seven real days.
- There's one chore for each flap. With fewer than eight housemates, some flaps stay closed, and nobody does those chores that day.
- An opened flap is torn off, and later counts pass over it. So a "starting fold" is the flaps that are still closed, in the order that they'll be counted. It's shown with every count.
- Seats are drawn by lot each week. The first writer moves one seat on each day, and counting goes in the opposite order to the first round of writing.
- Monday's count begins at flap 1, Tuesday's at flap 2, and so on.
- The eighth chore is written for its writer, who has no choice left.
- A ranking or a pick can be changed until the last one is in. A ranking then lasts all week.
- The line that confirms my pick, or my stand-in's, is followed by one that gives its steps, which are the letters plus the number. The day's last pick gets none, since the deal follows at once.
- If I'm counted first, that line gives the flap and who wrote it, or the chore if it's mine. Mine include the eighth, if it was written for me, and any that my stand-in wrote. For everyone else it ends `from wherever the count before yours ends.`, whoever has picked.
- `try` gives just that line, to me alone. It takes the same words and numbers as `pick`, works all through picking, whether or not I've picked, and is refused at any other time. Like any line, it stops my stand-in. `help` and the prompt to pick mention it.
- Pointing goes in rounds. Those who were in a closed circle or pointed at their own chore are settled for the day, and can't point again. The rest, and their chores, are still in play. There's another round if two or more are, and one who's left alone keeps their chore without pointing.
- `point` takes a list of one or more chores, which lasts for that day. Each has to be in play and ranked no worse than your own, none may come twice, and your own may only come last. Otherwise the whole line is refused, and your earlier list stands.
- In each round you point at the first chore on your list that's still in play. If there's none you're asked, even with nothing to gain, since being passed over would give your ranking away. Only those who are asked get a prompt, and it only offers chores in play.
- A round is played as soon as nobody needs asking, so several may follow at once. While one waits, anyone in play may replace their list, which counts as changing a move.
- The first round is told under `Everyone points!`, and later ones under `Round 2!` and so on. Each but the day's last ends with who is still in play, in the order of the seats. "No circle closes, so nobody escapes." only comes at the end of a day on which nobody swapped.
- Those who tie for the lowest total share the win. The house can then take in new people and start again.
- A word is any run of letters, each one step as it was typed, so ß is one. A number is from 1 to 8. Any beginning of a chore's name stands for it, except that a `point` with the word `to` or `at` anywhere in it is refused, and your earlier list stands. The refusal says to leave the word out, and that `t` stands for the toilet.
- House and player names have up to 20 letters or digits, and are shown in lower case. Invisible letters are refused, in words too.
- In a name or a word that's shown in lower case, a sigma is ς if a letter comes just before it and none just after, and otherwise σ, however it was typed. So `ΝΊΚΟΣ2` is `νίκος2`, and names that differ only in which sigma they have are the same name.
- Nobody can join in the middle of a week. Rejoining ends the seat's old connection, if it's still open.
- The game never moves for you by itself. Once it's waiting for you, the others may skip you after two minutes, which start again with each round. If you're disconnected they may skip you at once, but only once everyone has ranked. While your ranking is awaited, the refusal of a skip and the news that you're cut off both say that you get two minutes. Quitting brings in a stand-in at once.
- A stand-in ranks at random if you hadn't ranked, writes a random free chore under the first free flap, picks a random number, and points at your best chore in play once your own list has run out. It stops when you rejoin or type any line, even one that's refused.
- Between weeks, losing your connection moves you out. An empty house with no week under way is forgotten at once, even if its stand-ins have only just finished the week.
- A house in the middle of a week is kept for ten minutes after its last connection ends, and nothing moves in it. The ten minutes start afresh each time that it empties, and neither a refused `join` nor a wrong key adds to them. Then it's forgotten, and its name is free.
- If more than 1,000 houses are empty, the one that has been empty longest is forgotten. A house that somebody is connected to never is.
- When the first housemate comes back to an empty house, the two minutes before a skip start again.
- During pointing, `look` and `rejoin` show what everyone was dealt on one line, in the order of the seats. From round 2, they add a line for who is settled and one for who is still in play. During picking, they show the teller, as in your prompt, and the counting order. Both hold whether or not you've moved.
- Until the last one is in, `look` and `rejoin` also repeat the last ranking or pick that you or your stand-in made, in the words that confirmed it. A pick is followed by its line of steps, worked out afresh. They repeat your list in every round, without the chores that have left play, unless that leaves none or you're settled. Unless you're being asked, none of their lines begins with `>`.
- A line may have 1,024 bytes of UTF-8, with no control characters but tabs. A housemate's bad line is just refused. Before joining, such a line, a wrong key or five minutes of silence ends the connection.
- Before joining, a connection's first two lines that aren't commands are just refused. The third ends it, and says to connect again, with no word of `help`. Commands in between don't reset the count.
- Each seat may interrupt the house eight times at once, and then once a second, by talking, changing a move, joining or rejoining. Any more is refused. `look`, `try`, `start`, `skip` and a move that the game is waiting for never count.
- A client that falls 64 KB behind, or stops reading for a minute, is disconnected. News of the moves that the game was waiting for, and of what came of them, isn't counted, since stand-ins can play a whole week at once. That only goes for one week's at a time.
