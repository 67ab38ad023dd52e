# Notes

## Open questions
SPEC.md is a short brief, so these are decided for now, and the owner may want otherwise.

- **What if a count ends on a flap that someone has already opened?** Two housemates can't own one chore, so an opened flap is torn off and later counts pass over it. A "starting fold" is therefore the flaps that are still closed, in the order that they'll be counted. It's shown with every count.
- **Is a week seven real days?** No. It's seven rounds in one sitting, so nothing is saved to disk, and stopping the server ends its games.
- **What is misery?** The place of a chore in your own ranking, from 1 to 8. Since a day's misery would give that place away, totals are secret until the week ends.
- **Which chores?** A fixed list of eight, one for each flap. With fewer than eight housemates, some flaps stay closed, and nobody does those chores that day.
- **Do those who miss a circle point again?** No. Everyone points once a day.

## What must always hold
1. Every chore dealt has exactly one owner, before and after swapping.
2. No swap leaves me with a chore that I ranked worse.
3. The same word, number and starting fold always open the same flap.
4. If our pointing makes a closed circle, we all get what we pointed at. Otherwise I keep what I was dealt.
5. The lowest total misery after seven days wins.
6. Nobody else is shown my ranking or what I wrote under a closed flap, nor my pick or pointing before everyone's is in.
7. Nobody else can take my seat, and one housemate who wanders off can't hold up the rest for good.
