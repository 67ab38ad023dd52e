# Notes

## Open questions
SPEC.md is a short brief, so these are decided for now, and the owner may want otherwise.

- **What if a count ends on a flap that someone has already opened?** Two housemates can't own one chore, so an opened flap is torn off and later counts pass over it. A "starting fold" is therefore the flaps that are still closed, in the order that they'll be counted. It's shown with every count.
- **Is a week seven real days?** No. It's seven rounds in one sitting, so nothing is saved to disk, and stopping the server ends its games.
- **What is misery?** The place of a chore in your own ranking, from 1 to 8. Since a day's misery would give that place away, totals are secret until the week ends.
- **Which chores?** A fixed list of eight, one for each flap. With fewer than eight housemates, some flaps stay closed, and nobody does those chores that day.
- **Should a writer see which chores are left?** Yes, though it gives away some of what the others wrote (rule 6). No chore may be written twice, so the refusals would tell them anyway.
- **Should a stand-in point for me?** Yes, at my best chore, so that being away doesn't cost me a swap. That shows the house my favorite of those dealt, which I might have hidden by keeping my own.
- **Should a week outlast everyone being cut off?** It doesn't, so housemates who share a router can lose their week to one outage. Keeping it for some minutes would need a limit on how many empty houses are kept.
- **Should a house be private?** It isn't. Between weeks, a stranger who guesses its name can join, fill it or start the week, and nobody can be put out. It could have a password.
- **Should names and words allow separate marks?** They don't, which refuses most Hindi and Thai ones, such as राम. Allowing them means deciding what one step of a count is in those scripts.
- **Should names that look alike be refused?** They aren't, so "ann" with a Cyrillic а can join and talk beside ann. Refusing mixed scripts would stop most of that.
- **Should `look` and `rejoin` repeat the deal?** They show your own chore and those that you'd rather have, but not who holds them. So if you missed the deal, you have to ask.
- **Do those who miss a circle point again?** No. Everyone points once a day.

## What must always hold
1. Every chore dealt has exactly one owner, before and after swapping.
2. No swap leaves me with a chore that I ranked worse.
3. The same word, number and starting fold always open the same flap.
4. If our pointing makes a closed circle, we all get what we pointed at. Otherwise I keep what I was dealt.
5. The lowest total misery after seven days wins.
6. Nothing that the others are sent depends on my secrets, whether it's news, a prompt, a refusal or the reply to `look` or `rejoin`. They see each time that I move, and otherwise only this:
   - **Of my ranking:** what I or my stand-in finally pointed at each day, and my total once the week is over. The rules let them deduce that I like that chore at least as much as the one that I was dealt, and that a stand-in's is my best of those dealt.
   - **Of what I or my stand-in wrote:** the flap at once, and its chore when it's opened. Each writer, including the eighth, also learns which chores are left on their own turn. So the second writer can always tell what the first wrote, and others may work it out by elimination.
   - **Of my pick or pointing:** my last one, once everyone's is in. One that I replaced is never shown.
7. Nobody else can take my seat, and one housemate who wanders off can't hold up the rest for good.
8. Nothing that the others repeat can flood me off the server, so long as my client reads 8 KB a second.

## Other rules
- Seats are drawn by lot each week. The first writer moves one seat on each day, and counting goes in the opposite order to the first round of writing.
- Monday's count begins at flap 1, Tuesday's at flap 2, and so on.
- The eighth chore is written for its writer, who has no choice left.
- A ranking, a pick or a pointing can be changed until the last one is in. A ranking then lasts all week.
- Pointing at a chore that you ranked worse than your own, or that nobody was dealt, is refused. Everyone has to point, even with nothing to gain, since being passed over would give their ranking away.
- Those who tie for the lowest total share the win. The house can then take in new people and start again.
- A word is any run of letters, each one step as it was typed, so ß is one. A number is from 1 to 8. Any beginning of a chore's name stands for it.
- House and player names have up to 20 letters or digits, and are shown in lower case. Invisible letters are refused, in words too.
- Nobody can join in the middle of a week. Rejoining ends the seat's old connection, if it's still open.
- The game never moves for you by itself. Once it's waiting for you, the others may skip you: at once if you're disconnected, or else after two minutes. Quitting brings in a stand-in at once.
- A stand-in ranks at random if you hadn't ranked, writes a random free chore under the first free flap, picks a random number, and points at your best chore. It stops when you rejoin or type any line, even one that's refused.
- Between weeks, losing your connection moves you out. A house and its week are forgotten once nobody is connected to it.
- A line may have 1,024 bytes of UTF-8, with no control characters but tabs. A housemate's bad line is just refused. Before joining, a line that isn't a command, a wrong key or five minutes of silence ends the connection.
- Each seat may interrupt the house eight times at once, and then once a second, by talking, changing a move, joining or rejoining. Any more is refused. `look`, `start`, `skip` and a move that the game is waiting for never count.
- A client that falls 64 KB behind, or stops reading for a minute, is disconnected.
