# Reviews

## 2027-01-07, after "Tell me where my count lands"
One bug, which is rare and minor. None was found in the deal, the swaps, the totals, the secrets or `try`.

### Tried, on the built server
- 150 random weeks of three to eight, with changed moves, bad lists, quits, lost connections, skips and rejoins. A separate checker agreed with every count, round and winner, with the total of everyone whose ranking it saw, and with all 973 flaps that were told.
- `try`, `pick`, `say` and names with odd text: ß, İ, ligatures, combining marks, Hangul, emoji, tabs, commas, CRLF, bad UTF-8, huge numbers, and lines of 1,024 and 1,025 bytes.
- Strangers, wrong keys, half a line, twelve joining one house at once, six rejoining one seat at once, and a restart.
- The real clock: a skip just before and after two minutes, five minutes of silence, and an empty house just before and after ten minutes. A thousand of the fullest houses also ran out together.
- Seven talking as fast as they may for a minute, to a client that reads 8 KB a second. It stayed connected.

### Bug: a skipped housemate who is keeping up can be cut off as stand-ins finish the week
- **Input:** Eight join one house, with names of 20 three-byte letters each (一 twenty times, 丁 twenty times, and so on), and start. Nobody ranks. After two minutes one of them is skipped, and stays connected, reading all that arrives. The other seven then send `quit` at the same moment.
- **Right answer:** The skipped housemate hears the whole week and the standings, and stays in the house. README.md says that "you hear all of a week that stand-ins finish at once".
- **What it did:** In 22 of 300 such houses, they got about 1.1 KB of news, then `You fell too far behind.`, and were disconnected. They saw none of the seven days or the standings, and their `rejoin` got `no seat is being kept`. In 54 of the other houses the week came to more than 66,700 bytes, and all of it arrived. With names of 19 such letters it happened once in 100 houses, and with 17 or 18 it didn't.

### For the owner to decide
All but the last two are gaps that README.md or NOTES.md already names. Each was seen.
- **Only the first to be counted is told a flap.** The second still gets `from wherever the count before yours ends` once the first has picked. So in a house of four, the server counts to a flap for one housemate a day. NOTES.md has this as its open question.
- **A stranger can wipe out every week that's waiting for its players.** Starting and leaving 1,000 houses took 0.4 seconds, three connections at a time. A real house that had just emptied was then forgotten, long before its ten minutes.
- **A stranger who knows a house's name can spoil its week.** Eve joined ann and bob, and typed `start`. Cat was then locked out, and eve couldn't be skipped for two minutes or put out.
- **A restart ends every week,** and its `rejoin` lines stop working.
- **Names:** राम is refused, and "аnn" with a Cyrillic а can join beside ann.
- **Someone who's cut off when the week ends never learns who won.** They're moved out, and their `rejoin` gets `no seat is being kept`.
- **Rule 8 may promise too much.** Seven scripts with the longest names and words played a week in 0.3 seconds, around a skipped housemate who read 8 KB a second through an 8 KB receive buffer. That housemate was disconnected as too far behind. With the usual buffer they weren't. It's only a bug if playing counts as something that "the others repeat".

## 2027-01-07, a second look at the same code
One bug, which is only cosmetic. The bug and the gaps above weren't tried again.

### Tried, on the built server
- 1,000 weeks in 40 houses, one after another on the same connections, with people joining, quitting and rejoining between them. The checker in test/play.py agreed with every week.
- Every Unicode character as the word of a `try`. Every accepted letter in a house's and a player's name, and then the `rejoin` line that it gave, which always worked.
- Lines cut up between packets, even within a letter or a CRLF at the limit. A bare CR, NUL, telnet's codes, HTTP, a line of 9 MB, and a connection that closes in the middle of a `pick`.
- 30,000 houses started and then quit or cut off. Memory stayed at 4.3 MB, and each order of three seats came up about equally often.
- Two housemates sending `look` without pause, one of them reading nothing. Another house's answers took 4 ms at most, and the one who read nothing could still rejoin.
- Seven talking as fast as they may for 100 seconds, and moving out and in to use the eighth seat's allowance too. The eighth read 8 KB a second, through buffers down to 2 KB, and stayed connected.
- A full server, and housemates who were silent for ten minutes.

### Bug: Greek names and words that end in ς are misspelled
- **Input:** `join flat νίκος`, or `join flat Νίκος`. During picking, `pick λόγος 2`.
- **Right answer:** `νίκος moves into flat.` and `You pick λόγος and 2.` NOTES.md only says that names are shown in lower case, which νίκος already is. Greek doesn't end a word with σ, and most Greek men's names end in ς.
- **What it did:** `νίκοσ moves into flat.` and `You pick λόγοσ and 2.` The count and the `rejoin` line still work.

### For the owner to decide
Each was seen. The first three follow from rules in NOTES.md.
- **`point to dishes` points at the toilet,** since "to" is a beginning of "toilet". Cat had ironing, and ranked dishes and then toilet above it. Hers was the last list in, so `You point at toilet, then dishes.` was followed at once by the swap, and she did the toilet. With the same deal, `point dishes` got her the dishes. `point at dishes` is refused.
- **A moment's lost connection can cost you your ranking for the week.** Bob was cut off before ranking, ann skipped him at once, and she and cat ranked. He was back within a second, with a random ranking that he couldn't change.
- **After an outage, the first one back can end the week for everyone.** They skipped the other two and quit, and stand-ins finished the week with nobody listening. The next one back got `no seat is being kept`, within a second of the outage.
- **A stranger can keep a cut-off housemate from coming back.** A connection that has joined a house never times out, so one address filled the server by joining houses of its own. That took about 700 connections, with a limit of 1,024 files. When a real housemate was cut off, the stranger took the free place, and their `rejoin` got `The server is full.`
- **In a house of eight, one housemate is never told a flap all week,** since only seven get to be counted first. It happened in all 110 such weeks. This belongs with the open question in NOTES.md.
- **Half a line and then five minutes of silence cuts off a housemate,** with `You were silent for too long.` NOTES.md only gives that limit before joining. It needs a client that sends a line before it's finished.
- **You can inherit someone else's used-up allowance.** Ann talked eight times and quit before the week began. Bob's first `say` then got `that's too much at once`.
- **Some ordinary text is refused:** the names O'Neil and Mary-Jo, and a `say` in Hebrew with a right-to-left mark, which is told that it isn't plain UTF-8 text.
