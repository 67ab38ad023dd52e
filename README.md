# The Chore Fortune Teller

This is a party game for three to eight housemates who would rather not do the housework. A rigged paper fortune teller deals out the chores, and you try to escape yours through circles of swaps. You play seven days in one sitting, and whoever has had the least misery by Sunday night wins.

## Starting the server
One of you builds the server and runs it:

    stet build
    tmp/main --listen 127.0.0.1:7777

Each player then connects in a terminal of their own, with a line-by-line client:

    nc 127.0.0.1 7777

To play from other machines, listen on `0.0.0.0:7777`, and give `nc` the server's address.

## How to play
A line that begins with `>` tells you what to type next.

1. **Move in.** `join flat ann` moves you into the house "flat" as ann. One server holds many houses. Once everyone's in, any of you types `start`.
2. **Rank the chores** in secret, least hated first, as in `rank c s l d v i b t`. They are bins, cooking, dishes, ironing, laundry, shopping, toilet and vacuuming, and any beginning of a name will do. A chore's misery is its place in your ranking, from 1 to 8, all week.

Each day then has three parts.

1. **Write.** You take turns to hide a chore under one of the eight flaps, as in `write cooking 3`. The others see which flap, but not which chore. The last chore is written for its writer, who has no choice left.
2. **Pick.** Everyone secretly picks a word, and a number from 1 to 8, as in `pick blue 2`. Your count takes a step round the closed flaps for each letter, and then that many more. The flap where it ends is torn off, and you're dealt its chore. Nobody does the chores whose flaps stay closed.
3. **Point.** Everyone secretly points at a dealt chore that they'd rather have, or at their own to keep it. You may list several, best first, as in `point dishes bins`. Leave out `to` and `at`, which are refused. Everyone in a closed circle gets what they pointed at.

Each count goes on from where the last one ended. So the first to be counted can aim exactly, and the rest have to guess where those before them will land. That's the rigging: you know what you wrote, and you can see who wrote everything else. `try blue 2` checks a count in private, without picking it. Only the first to be counted is told a flap, since anyone else's would give away the picks before theirs.

Pointing goes in rounds. If you were in a closed circle or kept your own chore, you're settled for the day. The rest, and their chores, are still in play, and go again while there are two or more. In each round you point at the first chore on your list that's still in play, and you're only asked again if there's none. So a longer list saves waiting. You can replace it whenever a round is waiting for someone.

At any time you can `say` something to strike a deal, `look` at where things stand, get `help` or `quit`. If you quit, a stand-in takes over at once. If someone wanders off, `skip bob` has a stand-in play for them until they type something. They get two minutes to move first, unless they're cut off and everyone has ranked.

If you're cut off during a week, connect again and paste the `rejoin` line that you were given. That works even if you were all cut off together.

## An example
Here ann, bob and cat play Monday. A line that begins with a name in brackets shows what that player types, in their own terminal. The other lines are all that ann is sent.

Two things will differ when you try it. Your key in the `rejoin` line will be your own, and the seats are drawn by lot, so `Round the table` may have another order. If it does, then from the ranking on, have the first player named type ann's lines, the second bob's and the third cat's. You'll get the same deal and the same swap, under those names.

```text
Welcome to The Chore Fortune Teller.
> Type join HOUSE NAME, with the same HOUSE as your housemates, or help.
[ann types] join flat ann
If you're cut off during a week, type: rejoin flat ann fe7ff76d1a683328641d793459d7cc5e
ann moves into flat. Housemates: ann.
Waiting for 2 more.
[bob types] join flat bob
bob moves into flat. Housemates: ann, bob.
Waiting for 1 more.
[cat types] join flat cat
cat moves into flat. Housemates: ann, bob, cat.
> When everyone's in, type start.
[ann types] start
ann starts the week. Round the table: ann, bob, cat.
The chores: bins, cooking, dishes, ironing, laundry, shopping, toilet, vacuuming.
> Rank them in secret, least hated first. Initials will do, as in: rank c s l d v i b t
[ann types] rank c s l d v i b t
Your misery for each chore: cooking 1, shopping 2, laundry 3, dishes 4, vacuuming 5, ironing 6, bins 7, toilet 8.
[bob types] rank v i d c l s b t
bob has ranked the chores.
[cat types] rank i c s l d v b t
cat has ranked the chores.

=== Monday ===
ann writes first. The count will begin at flap 1, for cat, then bob, then ann.
    /---+---+---\
    | 1 | 2 | 3 |
    | 8 |***| 4 |
    | 7 | 6 | 5 |
    \---+---+---/
Left to write, with your misery: cooking 1, shopping 2, laundry 3, dishes 4, vacuuming 5, ironing 6, bins 7, toilet 8.
> Your turn: write CHORE FLAP. The blank flaps are 1 2 3 4 5 6 7 8.
[ann types] write cooking 1
You write cooking under flap 1.
[bob types] write toilet 2
bob writes something under flap 2.
[cat types] write ironing 4
cat writes something under flap 4.
    /-----------+-----------+-----------\
    | 1 cooking | 2 (bob)   | 3         |
    | 8         |***********| 4 (cat)   |
    | 7         | 6         | 5         |
    \-----------+-----------+-----------/
Left to write, with your misery: shopping 2, laundry 3, dishes 4, vacuuming 5, bins 7.
> Your turn: write CHORE FLAP. The blank flaps are 3 5 6 7 8.
[ann types] write bins 3
You write bins under flap 3.
[bob types] write vacuuming 8
bob writes something under flap 8.
[cat types] write dishes 5
cat writes something under flap 5.
    /-----------+-----------+-----------\
    | 1 cooking | 2 (bob)   | 3 bins    |
    | 8 (bob)   |***********| 4 (cat)   |
    | 7         | 6         | 5 (cat)   |
    \-----------+-----------+-----------/
Left to write, with your misery: shopping 2, laundry 3.
> Your turn: write CHORE FLAP. The blank flaps are 6 7.
[ann types] write laundry 6
You write laundry under flap 6.
bob writes something under flap 7.
    /-----------+-----------+-----------\
    | 1 cooking | 2 (bob)   | 3 bins    |
    | 8 (bob)   |***********| 4 (cat)   |
    | 7 (bob)   | 6 laundry | 5 (cat)   |
    \-----------+-----------+-----------/
The count will begin at flap 1, for cat, then bob, then ann.
Each count steps once per letter, then NUMBER more, going on from where the last one ended.
> In secret: pick WORD NUMBER, with a number from 1 to 8. To check a count, try WORD NUMBER.
[cat types] try red 1
[cat types] pick red 1
cat has picked.
[ann types] pick blue 2
You pick blue and 2.
That's 6 steps, from wherever the count before yours ends.
[bob types] pick pink 1
bob has picked.
cat counts round 1 2 3 4 5 6 7 8: R-E-D and 1 more opens flap 4.
    "A pressing matter awaits you." cat gets ironing.
bob counts round 5 6 7 8 1 2 3: P-I-N-K and 1 more opens flap 1.
    "You will meet a tall, dark saucepan." bob gets cooking.
ann counts round 2 3 5 6 7 8: B-L-U-E and 2 more opens flap 8.
    "You will sweep all before you, even the earring." ann gets vacuuming.
You have vacuuming, for 5 misery. You'd rather have: cooking 1.
> In secret: point CHORE. You may give several, best first. To keep yours, point vacuuming.
[bob types] point vacuuming
bob is ready to point.
[cat types] point ironing
cat is ready to point.
[ann types] point cooking
You point at cooking.
Everyone points!
    ann points at bob's cooking
    bob points at ann's vacuuming
    cat keeps ironing
A circle closes: ann -> bob -> ann.
Today ann does cooking, bob does vacuuming, cat does ironing.
Your misery is 1 today, and 1 for the week.

=== Tuesday ===
bob writes first. The count will begin at flap 2, for ann, then cat, then bob.
```

Cat was counted first, so her `try` told her `That's 4 steps, to flap 4, where you wrote ironing.` She got her favorite chore that way, and ann and bob got theirs by swapping.

## What's secret
The others see each time that you move. Beyond that, they're only shown this:

| Your secret | What they're shown |
|-|-|
| Your ranking | What you point at in each round, which can't be a chore that you ranked worse than your own, and your total on Sunday night. A stand-in points at your best chore in play, so that's shown too. |
| What you or your stand-in write | The flap at once, and its chore when it's opened. Each writer, including the eighth, also learns which chores are left on their own turn. So the second writer can always tell what the first wrote, and later ones can narrow it down. |
| Your pick | Your last one, once everyone's is in. One that you replaced is never shown, and nobody learns of a `try`. |
| Your list of chores to point at | The one that you point at in each round, and whether you're asked again. The rest is never shown, even after the day ends. |

## Limits
- A house in the middle of a week is kept for ten minutes after its last connection ends. Then it's forgotten, and its name is free.
- The server keeps 1,000 empty houses at most. If one more empties, the one that has been empty longest is forgotten.
- Nothing is saved to disk, so stopping the server ends its games.
- The connection isn't encrypted, and a house has no password. Between weeks, anyone who can reach the server and knows your house's name can join, fill the house or start the week, and can't be put out.
- Names and words with separate marks are refused, which rules out most Hindi and Thai ones, such as राम.
- Names that look alike are allowed, so "ann" with a Cyrillic а can join and talk beside ann.
- In a house of eight, one housemate is never counted first.
- Strangers can fill the server, or push out its empty houses.
- The first one back from an outage can skip the rest and end the week.
- Someone who's cut off when the week ends isn't sent the standings.
- Leaving a line half sent for five minutes ends the connection.

## What's proved
The three rules in SPEC.md are proved, for every game and every move:

1. **Every chore dealt has exactly one owner,** at the deal and after every round of swaps.
2. **No swap leaves anyone with a chore that they ranked worse** than the one that they were dealt.
3. **The same word, number and starting fold always open the same flap.** It's the one that you'd reach by stepping round the closed flaps.

These are proved too:

- **Moves.** The rules accept a move exactly if it's allowed, and a refused one leaves the game as it was. No move makes the rules panic or loop. An unfinished game is always waiting for somebody, and a stand-in always has a move that's allowed.
- **The deal.** You're dealt the chore under the flap that your last pick opened. If you're counted first, that's the flap that the game foresaw for your pick, whatever the others pick.
- **Swaps.** The rounds go as described above, and no closed circle is missed. If everyone always points at their best chore in play, no group could all have done better by swapping among themselves.
- **The winner.** A week has exactly seven days, your total adds up your own misery for the chores that you did, and the winners are exactly those with the lowest.
- **Secrets.** The game's news, prompts and refusals for your seat, its answers to `look`, `rejoin` and `try`, and your stand-in's moves depend on nothing that's secret from you.
- **Seats.** Within a house, a seat can only be taken with its name and key, and the move that you type is only made for your own. During a week, being cut off, rejoining and `try` change nothing in the game. A skip only works on someone who is awaited, and never before it's due by the house's timer.
- **Empty houses.** If a lost connection empties a house during a week, its time runs out after exactly ten minutes. It never runs out while somebody is connected.
- **Falling behind.** News that's marked as one week's moves is all kept for a client that's still connected, and doesn't count against it, unless an earlier week's is still waiting to be sent.

## What's only tested
The proofs are about what the game works out. These jobs are only tested:

- The server reads what you type as the move that you meant, and its words truly say what came of it.
- It sends each text to the right connection, with nothing secret added. Nothing checks whether timing gives a secret away.
- It finds, keeps and forgets houses when it should, and draws keys, seats and a stand-in's choices at random.
- It prompts you and restarts the two minutes when it should, accepts a skip that's due, and stops your stand-in when you type or the week ends.
- It throws out rude newcomers and clients that stop reading, but nobody can flood you off it. It marks the right news as a week's moves, so you hear all of a week that stand-ins finish.
- It keeps the rules when players act at the same moment.

Outside the rules for a move and a stand-in's choice of one, indexes and other assumptions are checked at run time. If one fails, that command is undone and its connection ends.

`stet prove` checks the proofs, and `stet test --scripts` runs the tests. NOTES.md has the finer rules, and AGENTS.md is a guide to the code.
