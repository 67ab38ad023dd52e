# The Chore Fortune Teller

A party game for three to eight housemates. A rigged paper fortune teller deals out the housework, and you escape it through circles of swaps. This is its TCP server.

    stet build
    tmp/main --listen 127.0.0.1:7777

Each player connects with a line-by-line client, as in `nc 127.0.0.1 7777`. To play from other machines, listen on `0.0.0.0:7777`.

## How to play
A line that begins with `>` tells you what to type next.

| Type | To |
|-|-|
| `join flat ann` | Move into the house "flat" as ann. One server holds many houses. |
| `start` | Begin a week, once everyone's in. |
| `rank c s l d v i b t` | Secretly rank bins, cooking, dishes, ironing, laundry, shopping, toilet and vacuuming, least hated first. A chore's misery is its place, from 1 to 8. |

Then, on each of seven days:

| Type | To |
|-|-|
| `write cooking 3` | Hide a chore under a flap, on your turn. The others see which flap, but not which chore. |
| `pick blue 2` | Secretly choose your count: a step round the closed flaps for each letter, and then that many more. |
| `try blue 2` | See where a count would land, without picking it. Only you see the answer. |
| `point dishes bins` | Secretly ask for a chore that you'd rather have, or keep your own. You may give several, best first. Leave out `to` and `at`, which are refused. Everyone in a closed circle gets what they pointed at. |

Each count goes on from where the last one ended. So the first to be counted can aim exactly, and the rest have to guess where those before them will land. That's the rigging: you know what you wrote, and you can see who wrote everything else.

    cat counts round 1 2 3 4 5 6 7 8: R-E-D and 1 more opens flap 4.
        "A pressing matter awaits you." cat gets ironing.

The server counts for you after a `pick` or a `try`, and when `look` repeats your pick. The day's last pick goes straight to the deal. Only the first to be counted is told a flap, since anyone else's would give away the picks before theirs, even once those are in.

    That's 4 steps, to flap 4, where you wrote ironing.
    That's 6 steps, to flap 6, which bob wrote.
    That's 6 steps, from wherever the count before yours ends.

Pointing goes in rounds. If you were in a closed circle or kept your own chore, you're settled for the day. The rest, and their chores, are still in play, and go again while there are two or more. In each round you point at the first chore on your list that's still in play, and you're only asked again if there's none. So a longer list saves waiting. You can replace it whenever a round is waiting for someone.

The lowest total misery on Sunday night wins. At any time you can `say` something to strike a deal, `look` at where things stand, get `help` or `quit`. If someone wanders off, `skip bob` has a stand-in play for them until they type something. They get two minutes to move first, unless they're cut off and everyone has ranked.

If you're cut off during a week, connect again and paste the `rejoin` line that you were given. That works even if you were all cut off together. Like `look`, it shows what you need for your move, such as the teller, who was dealt what or who is still in play, and any move of yours that you may still change.

## Limits
- A house in the middle of a week is kept for ten minutes after its last connection ends. Then it's forgotten, and its name is free.
- The server keeps 1,000 empty houses at most. If one more empties, the one that has been empty longest is forgotten.
- Nothing is saved to disk, so stopping the server ends its games.
- The connection isn't encrypted, and a house has no password. Between weeks, anyone who can reach the server and knows your house's name can join, fill the house or start the week, and can't be put out.
- Names and words with separate marks are refused, which rules out most Hindi and Thai ones, such as राम.
- Names that look alike are allowed, so "ann" with a Cyrillic а can join and talk beside ann.
- In a house of eight, one housemate is never counted first.
- Strangers can fill the server, or push out its empty houses.
- The first one back from an outage can skip the rest and end the week.
- Someone who's cut off when the week ends isn't sent the standings.
- Leaving a line half sent for five minutes ends the connection.

## What's secret
The others see each time that you move. Beyond that, they're only shown this:

| Your secret | What they're shown |
|-|-|
| Your ranking | What you point at in each round, which can't be a chore that you ranked worse than your own, and your total on Sunday night. A stand-in points at your best chore in play, so that's shown too. |
| What you write | The flap at once, and its chore when it's opened. Each writer also learns which chores are left on their own turn. So the second writer can always tell what the first wrote, and later ones can narrow it down. |
| Your pick | Your last one, once everyone's is in. One that you replaced or only tried is never shown. |
| Your list of chores to point at | The one that you point at in each round, and whether you're asked again. The rest is never shown, even after the day ends. |

## What's proved
The proofs are about what the game works out. Reading what you type, and putting the result into the right words, are only tested.

The rules, for every game and every move (src/teller.stet, swaps.stet, rounds.stet, round_rules.stet, game.stet and rulebook.stet):
- The game accepts a move exactly if it's in the right phase and turn and within the rules, and a refused one leaves the game as it was. Your last ranking, pick or list is the one that counts, and only for your seat. The server may ask you to wait a second before you change one.
- The flap that opens is the one that you'd reach by stepping round the closed flaps, once for each letter and then by the number. Nothing else affects it. The day's first count has all eight flaps, and each later one goes on from where the last one ended.
- If you're counted first, the game can work out your flap before the deal. Stay with that pick, and that flap opens for you, whatever the others pick. It works out nobody else's.
- You're dealt the chore that's written under the flap that your own pick opened, and no chore is dealt to two people. After every round, each chore that was dealt still has exactly one owner.
- No round leaves you with a chore that you ranked worse than the one that you were dealt.
- In each round, everyone in play points at the first chore on their list that's still in play, and is asked exactly if there's none. A round is played as soon as nobody needs asking, and the day ends as soon as fewer than two are in play. Each day begins with no lists.
- Everyone in a closed circle gets what they pointed at, and everyone else keeps what they had. Just those in a circle or pointing at their own chore become settled, and every round settles somebody. The list of circles has exactly those whose chore changes, each once and in pointing order.
- If everyone points at their best chore in play in every round, no group could all have done better by swapping what they were dealt among themselves.
- The day that's recorded is the one after the last round. A week ends after exactly seven days, your total adds up your own ranking's places for your recorded chores, and the winners are exactly those with the lowest.
- While you may still change your ranking, pick or list, the game keeps the last one that you or your stand-in gave, for `look` and `rejoin` to repeat. It has none before you've moved, or once you're settled or asked again. What's left of your list after a round is only tested.
- No move makes the game's rules panic or loop. An unfinished game is always waiting for somebody, and a stand-in always has a move that's accepted. When it points, that's at your best chore in play.

Secrecy (src/secrecy.stet, house.stet and stand_in.stet):
- If two games differ only in what's secret from you, you'd get the same text in both for each piece of news, each prompt, the answer to a `try`, and the account of the game that `look` and `rejoin` give. Your move would be refused in both or neither, for the same reason, and with the same luck your stand-in would make the same move.
- The game only announces picks once everyone's is in, and everyone's totals after the seventh day. Of your list, it only announces the chore that you point at in a round that's played.
- This stops at the text for one seat. That you're sent your own seat's text and nobody else's, with nothing secret added, is only tested. Nothing checks whether timing gives a secret away.

Seats (src/house.stet):
- Rejoining takes a seat only with that seat's name and key, and joining never takes one or happens in the middle of a week.
- The move that you type is only made for your own seat. Any others that follow are for seats that have a stand-in.
- A `try` is answered all through picking, and at no other time. Its answer is one message for you alone, and changes nothing in the game or the timer.
- Quitting or a skip only gives that one seat a stand-in. A skip only works on someone who is awaited, and who is cut off or has had two minutes by the house's timer. Until everyone has ranked, it always takes the two minutes.
- Losing your connection during a week and rejoining change nothing in the game, and nobody else's seat. Of those who rejoin, only the first back in an empty house restarts the two minutes.
- If a lost connection empties a house during a week, its time runs out after exactly ten minutes. It never runs out while somebody is connected. The limit of 1,000 empty houses can still end it sooner.
- This stops at one house. Finding and keeping your house, making keys and when else the timer restarts are only tested. So is that any line you type, even a `try`, stops your stand-in and tells the others that you're back.

Falling behind (src/state.stet):
- However long the news of a week's moves is, it's all kept for you, and takes none of the 64 KB that you may fall behind by. That's if you haven't been cut off already, and no earlier week's moves are waiting to be sent to you. Telling that news from the rest, and sending it, are only tested.

## What's only tested
- That what you type reaches the rules as your move, with your word's letters as you typed them, and that the text truly says what came of it.
- That each text goes to the right connection. src/house.tests plays whole weeks twice, with different secrets and unused choices, and compares all that one housemate is told, including refusals, `look`, `try`, rejoining and stand-ins' moves. In houses of seven or eight, it only varies the hidden chores until the first deal.
- That the server keeps and forgets houses when it should, including after a `quit` and past 1,000 empty ones. src/state.tests compares it with a plain model.
- That the two minutes start again with each round, and that a skip is accepted when it's due, so that one housemate can finish a week that the others have left.
- That each week begins with a fresh two minutes and no stand-ins, so that nobody ranks for you early unless you quit.
- That keys, seats, and a stand-in's ranking, chore and number are drawn at random, and that a stand-in leaves your list alone until it runs out.
- That nobody can flood you off the server by talking, changing a move or reconnecting, and that you hear all of a week that stand-ins finish if you're keeping up.
- That a `point` with `to` or `at` is refused, that a newcomer may mistype twice, and that Greek is spelled with its final ς.
- That a `try` takes the same words and numbers as `pick`, and never counts as an interruption.
- Players who act at the same moment, and slow or rude clients.

test/play.py plays whole weeks in 51 houses at once on the built server, and checks the rules from the players' side. test/outage.py empties 1,001 full houses there, and rejoins the last 1,000. slow/listeners.py has stand-ins finish the week around a listener in 300 houses. It takes two minutes, and is run by hand.

Only the rules for a move, and a stand-in's choice of one, are proved never to panic. Elsewhere, indexes and other assumptions are checked at run time. If one fails, that command is undone and its connection ends.
