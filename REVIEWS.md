# Reviews

## 2027-01-09, of 4e711da
**No bug was found.** All of this was tried on the built server:
- About 250,000 random commands on small random sites. Every reply, status line and event matched a throwaway model of README.md and NOTES.md. They mixed smoke, dust, presses, faults, waits, silences, reloads and every kind of disablement, often in the same second.
- README.md's two examples, the edges of numbers, times and line length, and site files with CRLF, tabs, accents, a bad line, no last newline or the same site twice. A file that begins with a byte order mark gets `ERR unknown-command`.
- The largest site, with a row for every pair of zones, 500 reloads and two million events. Memory stayed near 25 MB. The slowest `ADVANCE 30d` took 3 s, and another caller waited 0.1 s at most.
- Eight callers at once with 300 watchers, callers that hang up during an ADVANCE or stop in mid-line, a paused process on the real clock, and a restart while busy. The 15-minute idle limit wasn't waited out.

### For the owner to decide
Each of these follows from README.md or NOTES.md, but could hurt a user. They use the sample site unless they say otherwise. "A quiet try" begins by disabling all three sounders for `1h`.

1. **A real fire during a quiet try sounds only the buzzer, wherever it is.** Try `range`, then send `SMOKE stage 6000`, `SMOKE dance-floor 6000`, `ADVANCE 30m`. The ballroom is in fire on two detectors, and every sounder stays quiet. Should a second zone's fire sound disabled sounders?
2. **Sounders can be disabled in a real fire, once it's silenced.** After `PRESS front-door` and `SILENCE`, all three can be disabled. `SMOKE range 6000`, `ADVANCE 5m` then sounds none, though it's a later alarm from another zone. Nor does new smoke in the silenced zone, which is NOTES.md's second open question. Should DISABLE refuse a sounder while any zone is in fire?
3. **A disabled sounder can say `alert` in a zone that's burning.** Take a table that alerts every zone and evacuates only the fire's own. Disable zone b's sounder, press in zone a, and put smoke in b. Five minutes later it still shows `alert`, which tells people to wait. Should a press make it follow the whole table?
4. **A disabled door stays open even for a call point.** After `DISABLE ballroom-doors 1h` and `PRESS garden-exit` it's `held`, and `DISABLE ballroom-doors 24h` is accepted during the fire. Should a press override that, as it does for a sounder?
5. **DISABLE is a way past a wait and a refused reset.** Send `SMOKE stage 6000`, `ADVANCE 119s`, `DISABLE stage 24h`. The ballroom returns to normal a second before its fire, and RESET is `OK` with the smoke still there. `DISABLE stage 1s` starts the two minutes afresh, as often as it's sent. Should a waiting detector be `ERR in-alarm`?
6. **Two faults can leave a press unheard.** After `BREAK OUT front-door` and `BREAK front-door foyer-bell`, `PRESS front-door` shows nothing and RESET is `OK`, until a repair brings the alarm in. If the faults cut off the only sounder in a press's row of the table, the others stay quiet. Should they stand in?
7. **Slow smoke passes for dust.** Raise `stage` by 5 an hour to 500, and then to 799. It shows `clear dirty` and RESET is `OK`, though its threshold is 300. Is an allowance of 500 too much?
8. **A monitor may not notice a restart.** Event numbers begin again at 1, and an old number is refused only while it's higher than the latest. A monitor that had read up to 25 sent `HISTORY 25` to a restarted server. It got the new run's events from 26, and missed the press before them. Should STATUS name the run?

Call points can't be tried quietly, since a press sounds disabled sounders. That's NOTES.md's first open question, and it works as described there.
