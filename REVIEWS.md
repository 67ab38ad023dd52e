# Reviews

## 2027-01-07, after "Tell me where my count lands"
One bug, which is rare and minor. None was found in the deal, the swaps, the totals, the secrets or `try`.

### Tried, on the built server
- 150 random weeks of three to eight, with changed moves, bad lists, quits, lost connections, skips and rejoins. A separate checker agreed with every count, round and winner, with the total of everyone whose ranking it saw, and with all 973 flaps that were told.
- `try`, `pick`, `say` and names with odd text: ß, İ, ligatures, combining marks, Hangul, emoji, tabs, commas, CRLF, bad UTF-8, huge numbers, and lines of 1,024 and 1,025 bytes.
- Strangers, wrong keys, half a line, twelve joining one house at once, six rejoining one seat at once, and a restart.
- The real clock: a skip just before and after two minutes, five minutes of silence, and an empty house just before and after ten minutes. A thousand of the fullest houses also ran out together.
- Seven talking as fast as they may for a minute, to a client that reads 8 KB a second. It stayed connected.

### Bug: a skipped housemate who is keeping up can be cut off as stand-ins finish the week
- **Input:** Eight join one house, with names of 20 three-byte letters each (一 twenty times, 丁 twenty times, and so on), and start. Nobody ranks. After two minutes one of them is skipped, and stays connected, reading all that arrives. The other seven then send `quit` at the same moment.
- **Right answer:** The skipped housemate hears the whole week and the standings, and stays in the house. README.md says that "you hear all of a week that stand-ins finish at once".
- **What it did:** In 22 of 300 such houses, they got about 1.1 KB of news, then `You fell too far behind.`, and were disconnected. They saw none of the seven days or the standings, and their `rejoin` got `no seat is being kept`. In 54 of the other houses the week came to more than 66,700 bytes, and all of it arrived. With names of 19 such letters it happened once in 100 houses, and with 17 or 18 it didn't.

### For the owner to decide
All but the last two are gaps that README.md or NOTES.md already names. Each was seen.
- **Only the first to be counted is told a flap.** The second still gets `from wherever the count before yours ends` once the first has picked. So in a house of four, the server counts to a flap for one housemate a day. NOTES.md has this as its open question.
- **A stranger can wipe out every week that's waiting for its players.** Starting and leaving 1,000 houses took 0.4 seconds, three connections at a time. A real house that had just emptied was then forgotten, long before its ten minutes.
- **A stranger who knows a house's name can spoil its week.** Eve joined ann and bob, and typed `start`. Cat was then locked out, and eve couldn't be skipped for two minutes or put out.
- **A restart ends every week,** and its `rejoin` lines stop working.
- **Names:** राम is refused, and "аnn" with a Cyrillic а can join beside ann.
- **Someone who's cut off when the week ends never learns who won.** They're moved out, and their `rejoin` gets `no seat is being kept`.
- **Rule 8 may promise too much.** Seven scripts with the longest names and words played a week in 0.3 seconds, around a skipped housemate who read 8 KB a second through an 8 KB receive buffer. That housemate was disconnected as too far behind. With the usual buffer they weren't. It's only a bug if playing counts as something that "the others repeat".
