# Reviews

## 2027-01-09, of 4e711da
**No bug was found.** All of this was tried on the built server:
- About 250,000 random commands on small random sites. Every reply, status line and event matched a throwaway model of README.md and NOTES.md. They mixed smoke, dust, presses, faults, waits, silences, reloads and every kind of disablement, often in the same second.
- README.md's two examples, the edges of numbers, times and line length, and site files with CRLF, tabs, accents, a bad line, no last newline or the same site twice. A file that begins with a byte order mark gets `ERR unknown-command`.
- The largest site, with a row for every pair of zones, 500 reloads and two million events. Memory stayed near 25 MB. The slowest `ADVANCE 30d` took 3 s, and another caller waited 0.1 s at most.
- Eight callers at once with 300 watchers, callers that hang up during an ADVANCE or stop in mid-line, a paused process on the real clock, and a restart while busy. The 15-minute idle limit wasn't waited out.

### For the owner to decide
Each of these follows from README.md or NOTES.md, but could hurt a user. They use the sample site unless they say otherwise. "A quiet try" begins by disabling all three sounders for `1h`.

1. **A real fire during a quiet try sounds only the buzzer, wherever it is.** Try `range`, then send `SMOKE stage 6000`, `SMOKE dance-floor 6000`, `ADVANCE 30m`. The ballroom is in fire on two detectors, and every sounder stays quiet. Should a second zone's fire sound disabled sounders?
2. **Sounders can be disabled in a real fire, once it's silenced.** After `PRESS front-door` and `SILENCE`, all three can be disabled. `SMOKE range 6000`, `ADVANCE 5m` then sounds none, though it's a later alarm from another zone. Nor does new smoke in the silenced zone, which is NOTES.md's second open question. Should DISABLE refuse a sounder while any zone is in fire?
3. **A disabled sounder can say `alert` in a zone that's burning.** Take a table that alerts every zone and evacuates only the fire's own. Disable zone b's sounder, press in zone a, and put smoke in b. Five minutes later it still shows `alert`, which tells people to wait. Should a press make it follow the whole table?
4. **A disabled door stays open even for a call point.** After `DISABLE ballroom-doors 1h` and `PRESS garden-exit` it's `held`, and `DISABLE ballroom-doors 24h` is accepted during the fire. Should a press override that, as it does for a sounder?
5. **DISABLE is a way past a wait and a refused reset.** Send `SMOKE stage 6000`, `ADVANCE 119s`, `DISABLE stage 24h`. The ballroom returns to normal a second before its fire, and RESET is `OK` with the smoke still there. `DISABLE stage 1s` starts the two minutes afresh, as often as it's sent. Should a waiting detector be `ERR in-alarm`?
6. **Two faults can leave a press unheard.** After `BREAK OUT front-door` and `BREAK front-door foyer-bell`, `PRESS front-door` shows nothing and RESET is `OK`, until a repair brings the alarm in. If the faults cut off the only sounder in a press's row of the table, the others stay quiet. Should they stand in?
7. **Slow smoke passes for dust.** Raise `stage` by 5 an hour to 500, and then to 799. It shows `clear dirty` and RESET is `OK`, though its threshold is 300. Is an allowance of 500 too much?
8. **A monitor may not notice a restart.** Event numbers begin again at 1, and an old number is refused only while it's higher than the latest. A monitor that had read up to 25 sent `HISTORY 25` to a restarted server. It got the new run's events from 26, and missed the press before them. Should STATUS name the run?

Call points can't be tried quietly, since a press sounds disabled sounders. That's NOTES.md's first open question, and it works as described there.

## 2027-01-09, of a7aa574
**One bug was found.** The code hasn't changed since the review above, so this one tried other things on the built server. These behaved as documented:
- The time limits, waited out. Silent callers were closed at 15 minutes and a watcher wasn't. Half a line was closed at a minute, even while events were being sent. A watcher that didn't read for 50 s lost none of 80,000 events, and one that didn't for 90 s was dropped.
- Sixteen minutes on the real clock, in which two disablements, a wait and a delay each ended in its own second.
- The sample site cut short at every byte, alone and with the whole file after it. No part of a site was ever started.
- A loop with no devices, names such as `zone`, `out` and `cut-off`, first lines sent a byte at a time, 86,400 commands in one burst, and a disablement after 70 simulated years.

### Bug: a caller that hangs up without reading loses commands, with no warning
With the manual clock and the sample site running, send a site of 251 devices:

    { printf '%s\n' 'SITE ballroom' 'SOUNDER horn ballroom'
      seq -f 'DETECTOR ballroom-ceiling-%g ballroom' 250
      printf '%s\n' 'EFFECT * evacuate *' START; } > site.txt
    cat site.txt > /dev/tcp/127.0.0.1/9000

**It should load.** The sample site says "Send this file to the panel to load it", and does load this way. NOTES.md says that a line counts at its newline, and only drops a caller for not reading after a minute.

**The old site went on running,** in 10 tries of 10. `cat` exited with 0, and there was no event and nothing in the server's log. With 211 detectors (8,183 bytes) it always loaded, and with 212 (8,222 bytes) never. It does load if the caller reads the replies. The bytes aren't lost on the way: a paused server had all of a 19 KB site in its socket, and still didn't load it when resumed.

Other commands are lost too, so a scenario can stop halfway. Each of these was sent by `> /dev/tcp/…`, to the sample site:
- A file with 3,600 lines of `ADVANCE 1s` and then `PRESS front-door` should end in an alarm at time 3600. It stopped at time 744, with no alarm, in 10 tries of 10.
- `{ echo ACK; sleep .1; echo ACK; echo 'ADVANCE 30d'; echo 'PRESS front-door'; }` left the time at 0, with no alarm, in 20 of 20. So the input needn't be large.
- The `printf` of README.md's first example broke the loop but never advanced, in 4 of 20.

In those last two, the caller's own system may reset the connection over its unread replies, and I didn't check that every byte arrived. If callers have to read their replies, README.md should say so.

### For the owner to decide
These follow on from the eight above, and also use the sample site unless they say otherwise.

9. **A kept trip begins a whole new wait, however long the smoke has lasted.** Send `BREAK dance-floor stage`, `BREAK stage ballroom-horn`, `SMOKE stage 6000`, `ADVANCE 1h`, and let `stage` clear and trip again. `REPAIR dance-floor stage` gives `zone ballroom waiting stage`, and no sounder sounds for two more minutes. Had it been connected, the hour alone would have made a fire. Should that time count, or the second trip?
10. **START accepts a table that leaves the burning zone quiet.** Give zones a and b a sounder each, and make `EFFECT a evacuate b` the only row that sounds one. A press in a evacuates b, while a's own sounder stays `quiet`. `EFFECT a close a` is accepted too where a has a door and no damper, and the door stays `held`. Should START refuse such tables?
11. **A general row silently replaces an earlier exception.** `EFFECT a evacuate a` and then `EFFECT * evacuate * 10m` leave zone a quiet for ten minutes of its own detector's fire. No command reads the table back. Should the named row win, or the shorter delay?
12. **Smoke that wavers at the threshold needn't trip.** Give `stage` 330 for 9 s and then 299 for 10 s, over and over. It stays `clear`, since 299 drains the evidence as fast as clean air does. Should it drain more slowly near the threshold?
13. **START can be `ERR in-alarm` with no alarm shown.** After the press in 6 above and `RESTORE front-door`, every zone is `normal` and RESET is `OK`, but START is refused and names no device. It takes a repair, which evacuates the building, and then a RESET. Should the refusal name the device?

Two things come from the server library, so they aren't counted as bugs. A site file that begins with a comment shaped like an HTTP request, such as `# not HTTP/1.1`, is closed with no reply and isn't loaded. And a shutdown during a long run of ADVANCEs answers one with `ERR stopping`, and drops the commands behind it.
