# The Chore Fortune Teller

A party game for three to eight housemates. A rigged paper fortune teller deals out the housework, and you escape it through circles of swaps. This is its TCP server.

    stet build
    tmp/main --listen 127.0.0.1:7777

Each player connects with a line-by-line client, as in `nc 127.0.0.1 7777`. To play from other machines, listen on `0.0.0.0:7777`. The connection isn't encrypted, and anyone who can reach it and knows your house's name can join between weeks.

## How to play
A line that begins with `>` tells you what to type next.

| Type | To |
|-|-|
| `join flat ann` | Move into the house "flat" as ann. One server holds many houses. |
| `start` | Begin a week, once everyone's in. |
| `rank c s l d v i b t` | Secretly rank bins, cooking, dishes, ironing, laundry, shopping, toilet and vacuuming, least hated first. A chore's misery is its place, from 1 to 8. |

Then, on each of seven days:

| Type | To |
|-|-|
| `write cooking 3` | Hide a chore under a flap, on your turn. The others see which flap, but not which chore. |
| `pick blue 2` | Secretly choose your count: a step round the closed flaps for each letter, and then that many more. |
| `point dishes` | Secretly ask for a chore that you'd rather have, or keep your own. Everyone in a closed circle gets what they pointed at. |

Each count goes on from where the last one ended. So the first to be counted can aim exactly, and the rest have to guess where those before them will land. That's the rigging: you know what you wrote, and you can see who wrote everything else.

    cat counts round 1 2 3 4 5 6 7 8: R-E-D and 1 more opens flap 4.
        "A pressing matter awaits you." cat gets ironing.

The lowest total misery on Sunday night wins. At any time you can `say` something to strike a deal, `look` at where things stand, get `help` or `quit`. If you're cut off, connect again and paste the `rejoin` line that you were given. If someone else wanders off, `skip bob` has a stand-in play for them.

## What's proved
- The deal gives everyone one chore, and never the same chore to two people. After the swaps, each chore that was dealt still has exactly one owner.
- No swap leaves you with a chore that you ranked worse than the one that you were dealt.
- Everyone in a closed circle gets what they pointed at, and everyone else keeps what they had.
- The flap that opens is the one that you'd reach by stepping round the starting fold, once for each letter and then by the number. Nothing else affects it, and the chore that's found is the one written under it.
- Given the week's totals, the winners are exactly those with the lowest.

These are about the rules in src/teller.stet, src/swaps.stet and src/game.stet.

## What's only tested
- That what you type reaches those rules as your move, that each count starts from the fold that the last one left, and that you're told truly what came of it.
- The order of turns, that a week has seven days, and recording each day's chores and adding up their misery.
- That rankings, hidden chores, picks and pointing stay secret.
- Joining, rejoining, stand-ins, players who act at the same moment, and slow or rude clients.

test/play.py plays whole weeks in 51 houses at once on the built server, and checks the rules from the players' side.
