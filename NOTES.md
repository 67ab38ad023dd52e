# Notes

## Open questions
None.

## What must always hold
1. Every chore dealt has exactly one owner, before and after swapping.
2. No swap leaves me with a chore that I ranked worse.
3. The same word, number and starting fold always open the same flap.
4. If our pointing makes a closed circle, we all get what we pointed at. Otherwise I keep what I was dealt.
5. The lowest total misery after seven days wins.
6. Nothing that the others are sent depends on my secrets, whether it's news, a prompt, a refusal or the reply to `look` or `rejoin`. They see each time that I move, and otherwise only this:
   - **Of my ranking:** what I or my stand-in finally pointed at each day, and my total once the week is over. The rules let them deduce that I like that chore at least as much as the one that I was dealt, and that a stand-in's is my best of those dealt.
   - **Of what I or my stand-in wrote:** the flap at once, and its chore when it's opened. Each writer, including the eighth, also learns which chores are left on their own turn. So the second writer can always tell what the first wrote, and others may work it out by elimination.
   - **Of my pick or pointing:** my last one, once everyone's is in. One that I replaced is never shown.
7. Nobody else can take my seat, even while the house stands empty, and one housemate who wanders off can't hold up the rest for good.
8. Nothing that the others repeat can flood me off the server, so long as my client reads 8 KB a second.
9. If we're all cut off, and one of us rejoins while the house is kept, the week is exactly as we left it.

## Other rules
- A week is seven rounds in one sitting, and not seven real days.
- There's one chore for each flap. With fewer than eight housemates, some flaps stay closed, and nobody does those chores that day.
- An opened flap is torn off, and later counts pass over it. So a "starting fold" is the flaps that are still closed, in the order that they'll be counted. It's shown with every count.
- Seats are drawn by lot each week. The first writer moves one seat on each day, and counting goes in the opposite order to the first round of writing.
- Monday's count begins at flap 1, Tuesday's at flap 2, and so on.
- The eighth chore is written for its writer, who has no choice left.
- A ranking, a pick or a pointing can be changed until the last one is in. A ranking then lasts all week.
- Pointing at a chore that you ranked worse than your own, or that nobody was dealt, is refused. Everyone has to point, even with nothing to gain, since being passed over would give their ranking away. Those who miss a circle don't point again.
- Those who tie for the lowest total share the win. The house can then take in new people and start again.
- A word is any run of letters, each one step as it was typed, so ß is one. A number is from 1 to 8. Any beginning of a chore's name stands for it.
- House and player names have up to 20 letters or digits, and are shown in lower case. Invisible letters are refused, in words too.
- Nobody can join in the middle of a week. Rejoining ends the seat's old connection, if it's still open.
- The game never moves for you by itself. Once it's waiting for you, the others may skip you: at once if you're disconnected, or else after two minutes. Quitting brings in a stand-in at once.
- A stand-in ranks at random if you hadn't ranked, writes a random free chore under the first free flap, picks a random number, and points at your best chore. It stops when you rejoin or type any line, even one that's refused.
- Between weeks, losing your connection moves you out. An empty house with no week under way is forgotten at once, even if its stand-ins have only just finished the week.
- A house in the middle of a week is kept for ten minutes after its last connection ends, and nothing moves in it. The ten minutes start afresh each time that it empties, and neither a refused `join` nor a wrong key adds to them. Then it's forgotten, and its name is free.
- If more than 1,000 houses are empty, the one that has been empty longest is forgotten. A house that somebody is connected to never is.
- When the first housemate comes back to an empty house, the two minutes before a skip start again.
- During pointing, `look` and `rejoin` show everyone's chore on one line, in the order of the seats. During picking, they show the teller, as in your prompt, and the counting order. Both hold whether or not you've moved.
- Until the last one is in, `look` and `rejoin` also repeat the last ranking, pick or pointing that you or your stand-in made, in the words that confirmed it. Once you've moved, none of their lines begins with `>`.
- A line may have 1,024 bytes of UTF-8, with no control characters but tabs. A housemate's bad line is just refused. Before joining, a line that isn't a command, a wrong key or five minutes of silence ends the connection.
- Each seat may interrupt the house eight times at once, and then once a second, by talking, changing a move, joining or rejoining. Any more is refused. `look`, `start`, `skip` and a move that the game is waiting for never count.
- A client that falls 64 KB behind, or stops reading for a minute, is disconnected.
