# Banquet Hall Fire Panel

This is a simulated fire alarm panel. It lets an installer test monitoring software without emptying the building. Over TCP you load a site, inject smoke, dust and wiring faults, work the panel's buttons, and read or watch its history.

A site is divided into *zones*, and its devices are wired in one *loop* of cable. Smoke detectors and manual call points raise a zone's alarm. The site's *table* of causes and effects then says which *outputs* operate, and when. Those are its sounders, doors and dampers. The table can also let a zone *wait* for a second opinion before it believes one detector.

## Running it
Build the server and start it, from this folder:

    stet build
    tmp/main --listen 127.0.0.1:9000 --manual-clock

With `--manual-clock`, time passes only by `ADVANCE`, so a test repeats exactly. Without it, time also passes by itself. Anyone who can connect may do everything, and nothing is saved.

Leave it running, and open bash in the same folder. These lines load the sample site, break its loop and start a fire:

    exec 3<>/dev/tcp/127.0.0.1/9000
    cat banquet-hall.txt >&3
    printf '%s\n' WATCH 'BREAK stage ballroom-horn' 'SMOKE stage 600' 'ADVANCE 3m' RESET >&3
    timeout 1 cat <&3 | grep -v '^OK'

The break is reported, the ballroom waits two minutes and then evacuates, and the reset is refused because the smoke is still there:

    EVENT 18 0 loop break stage ballroom-horn
    EVENT 19 0 buzzer on
    EVENT 20 5 detector stage ballroom smoke
    EVENT 21 5 zone ballroom waiting stage
    EVENT 22 125 zone ballroom fire stage
    EVENT 23 125 sounder foyer-bell foyer alert
    EVENT 24 125 door ballroom-doors ballroom released
    EVENT 25 125 sounder ballroom-horn ballroom evacuate
    EVENT 26 125 door servery kitchen released
    EVENT 27 125 sounder kitchen-bell kitchen alert
    ERR cause-remains stage

## The protocol
A request is one line of words, with spaces or tabs between them. The reply is `OK`, `OK n` followed by n lines, or `ERR` and one of the [refusals](#refusals). A blank line, or one that begins with `#`, gets no reply.

A name is 1 to 32 of `a-z`, `0-9` and `-`. A time is written `90s`, `5m`, `2h` or `3d`. A level is 0 to 10000, in hundredths of a percent of light lost per meter.

### Loading a site
banquet-hall.txt is an example.
- `SITE zone…` begins a draft, with up to 64 zones. Any `ERR` on this connection drops the draft.
- `DETECTOR name zone [threshold]` adds the next of up to 500 devices on the loop. The threshold is 100 to 1000, and 300 by default.
- `CALLPOINT name zone` adds a call point in the same way, and so do `SOUNDER`, `DOOR` and `DAMPER` for the outputs.
- `EFFECT cause action target [delay]` adds a row to the table. A fire in the cause zone makes the target zone's sounders `alert` or `evacuate`, its doors `release` or its dampers `close`, after up to 10m. `*` is every zone.
- `CONFIRM zone wait` lets a lone detector in that zone, or in `*`, wait up to 10m for a second opinion.
- `START` replaces the running site with the draft.

Where EFFECT rows cover the same cause, action and target, the one with fewest `*` wins, wherever it stands and whatever its delay. Among equals, the later wins. CONFIRM follows the same rule.

### Making things happen
- `SMOKE detector level` sets the smoke, until it's set again.
- `DUST detector level [per-hour]` sets the dust, and how much more settles each hour. `DUST detector 0` cleans it.
- `PRESS callpoint` presses a call point, and `RESTORE callpoint` puts it back.
- `BREAK a b`, `SHORT a b` and `REPAIR a b` change the cable between two neighbors, named in either order. The panel's terminals are `OUT` and `RETURN`.
- `ADVANCE time` skips ahead by up to 30d.

### Working the panel
- `ACK` stops the panel's buzzer, which sounds for each new alarm or fault.
- `SILENCE` stops the sounders for the zones that are in fire now.
- `RESET` ends every alarm and puts the outputs back.
- `DISABLE device time` disables a detector or an output for 1s to 24h. Disabling it again replaces its end, whether sooner or later.
- `DISABLE ZONE zone time` does that to each detector in the zone, and to nothing else.
- `ENABLE device` and `ENABLE ZONE zone` end those disablements now, however they were begun. Enabling what isn't disabled changes nothing.

### Reading the panel
- `STATUS` lists `panel time T event N buzzer on|off`, and then the status lines.
- `HISTORY [N]` lists the next 1,000 events after number N, each as `number time text`.
- `WATCH [N]` sends `EVENT number time text` for each event after N, or from now on, between replies.

The status lines are:

    loop intact | loop FAULT | loop FAULT FAULT      A FAULT is `break a b` or `short a b`.
    zone NAME normal
    zone NAME waiting|fire|silenced DEVICE           DEVICE's alarm was heard most recently.
    detector NAME ZONE clear|smoke|unknown [dirty] [disabled-until T] [cut-off]
    callpoint NAME ZONE ready|pressed|unknown [cut-off]
    sounder NAME ZONE quiet|alert|evacuate [disabled-until T] [cut-off]
    door NAME ZONE held|released [disabled-until T] [cut-off]
    damper NAME ZONE open|closed [disabled-until T] [cut-off]

An event is a status line that has changed, or one of `started`, `loaded` (followed by all of the new site's lines), `silence`, `reset`, `buzzer on`, `buzzer off`, `kept callpoint NAME ZONE` and `kept detector NAME ZONE`. Its time is in simulated seconds since the server started. To miss nothing, a monitor sends `STATUS`, and then `WATCH` with the event number from it. The latest 100,000 events are kept, so a jump in the numbers means that it fell further behind than that. The numbers begin again at 1 when the server restarts, so a monitor that reconnects should begin again with `STATUS`.

### Refusals
A refused request doesn't change the panel, apart from an ADVANCE that's cut short. A zone has an *alarm* while it's `waiting`, `fire` or `silenced`.

| The reply | When it's given |
|-|-|
| `ERR unknown-command` | The first word isn't a command, or the line has anything but printable ASCII and tabs. This closes the connection. |
| `ERR bad-arguments` | There are too many words, or too few. A comment can't follow a command. |
| `ERR bad-value WORD` | That word is malformed or out of range. |
| `ERR no-such-device NAME`, `ERR no-such-zone NAME` | The site has nothing of that name. |
| `ERR not-a-callpoint`, `ERR not-a-detector` | The device is of another kind. |
| `ERR not-neighbors` | The two names aren't next to each other on the loop. |
| `ERR no-such-event` | HISTORY or WATCH gave a number that's higher than the latest event's. |
| `ERR not-loading` | This connection has no draft. |
| `ERR duplicate NAME` | Two zones, or two devices, would have that name. A device may have a zone's name. |
| `ERR too-many-zones`, `ERR too-many-devices` | The draft would have over 64 zones, or over 500 devices. |
| `ERR no-fire` | SILENCE found no zone that's `fire` or `silenced`. |
| `ERR stopping` | The server is shutting down, and not all of an ADVANCE has passed. |

RESET is refused with `ERR cause-remains DEVICE…`, which names these devices in the loop's order:
- It names a connected call point that's pressed, and a connected detector that's tripped or sees smoke. A disabled detector only counts if its own zone has an alarm.
- It names any call point or detector that's cut off in a zone with an alarm, since the panel can't tell that it has cleared.

START is refused with the first of these that applies:
1. It's `ERR never-sounds ZONE` if a zone with a detector or call point would evacuate no sounder anywhere.
2. It's `ERR in-alarm` while any zone of the running site has an alarm.
3. It's `ERR cause-remains DEVICE…` while any device is pressed, is tripped, sees smoke or is keeping an alarm, even if it's cut off. They're named in the loop's order, and a disabled detector doesn't count. A kept alarm takes a repair and then a RESET, since the panel has to hear it before it can end it.

After the checks of its words and names, DISABLE is refused whole with the first of these that applies:
1. It's `ERR cannot-disable NAME` for a call point, or a zone with no detector.
2. It's `ERR cut-off DEVICE…` if any of its devices is cut off. Those are named in the loop's order.
3. It's `ERR in-alarm` for an output while any zone has an alarm, even if that output is already disabled. Disablements that began earlier run on.

### Lines and connections
- A line ends with LF or CR LF, and doesn't count until then. It can have 4,096 bytes before that. A longer one gets `ERR line-too-long`, which closes the connection.
- A caller that says nothing for 15 minutes is closed, unless it's watching. Any caller is closed once it has been silent for a minute in mid-line, or has held up the server's sending for a minute by not reading. It isn't told why.
- A watcher that ends its input is sent the events so far, and is then closed.
- The server takes as many connections as its memory and open files allow. Beyond that, it closes a caller with `ERR server-full`. That's the new caller, or else one that has been slow to send a line.
- A connection whose first line looks like an HTTP request is closed with no reply, even if that line is a comment.

Every whole line that reaches the panel is carried out, in order, even if its caller has hung up. An unknown command, an overlong line, a time limit or a shutdown ends that. But if a caller hangs up with replies unread, as with `> /dev/tcp/…`, its own system may discard lines that it hasn't sent yet, however few. **So only a reply tells you that a request was carried out.**

## Wiring faults
One fault loses no device, but two cut off every device between them. **So two faults can leave a press with no sounder.** If they cut off all the sounders that the table gives for its zone, the zone goes to fire and the buzzer sounds, but no other sounder stands in.

A device that's pressed or tripped while it's cut off keeps the alarm, even if it's restored or clears, unless it was disabled at the time. The repair that connects it raises that alarm and adds one `kept` event for the device, however often it was pressed or tripped. These come in the loop's order, after the repair's detector and call point lines and before its zone lines. An alarm that was heard before the device was cut off gets none.

A repair sounds the buzzer only if the loop's line then has a fault that it didn't have just before, or it brings in a kept alarm, or a device comes back showing `pressed`, `dirty`, or `smoke` without being disabled. It never stops the buzzer.

## How a detector decides
A detector *sees smoke* while its reading, less its allowance for dust, is at or over its threshold. Each such second adds what it sees to its evidence, and it trips at ten times the threshold. That takes ten seconds in thin smoke, and one in thick. Each second under the threshold drains a tenth of that, and it clears when none is left.

While it's quiet, it allows for dust by up to 5 more each hour. At 500 it's reported `dirty` and allows for no more, so dust that keeps settling ends in a false alarm. Faster dust can raise one before the detector is `dirty`.

**Slow smoke passes for dust too, up to that limit of 500.** Smoke that creeps up by 5 an hour or less can go unseen until it's 500 over the threshold, which is 800 by default.

## Disablements
To rehearse a first dance with fog, send `DISABLE ZONE ballroom 20m` beforehand. Each disabled device's line then has `disabled-until T`, where T is its end in the history's seconds. Those changed lines are the only events that tell of it.

A disabled detector weighs smoke and dust as ever, and shows `smoke` or `clear`, so staff can see when it's safe to enable. Its `dirty` still sounds the buzzer. Disabling never ends or silences a fire. RESET and wiring faults leave disablements alone, and START clears them all.

**A disablement can leave a real fire unanswered.** It affects that device alone, in these ways:
- A disabled detector's smoke begins no wait or fire, confirms no wait, ends no silence, and isn't kept while it's cut off. It never sounds the buzzer, even at a repair. So a real fire that only disabled detectors see sounds nothing, until a disablement ends or someone presses a call point.
- Disabling the detector that a zone is waiting on returns the zone to normal at once, though the smoke stays.
- A disabled detector holds off RESET only while its own zone has an alarm, and never holds off START.
- A disabled sounder shows `quiet` in place of `alert` or `evacuate`, and no other stands in. So with all of them disabled, a real fire sounds nothing but the buzzer, until a disablement ends or someone presses a call point.
- A disabled door stays held and a disabled damper open, even for a call point. If it's cut off, it's still released or closed.

A disablement ends at ENABLE, or by itself in second T, just after that second's samples, even if the device is cut off. A sounder, door or damper follows the table again at once. A detector that's tripped then counts as tripping anew, so it begins a wait or a fire, gives a second opinion or ends a silence. It sounds the buzzer, even if its zone's line doesn't change. Several are heard in the loop's order, and one that's cut off keeps the alarm for its repair. Nothing else about disabling or enabling sounds the buzzer.

### Trying a detector quietly
Disable the sounders, and leave the detector enabled. To try that, stop the server with Ctrl-C and start it again as above, since the first example left a fire burning. Then run these lines in bash:

    exec 3<>/dev/tcp/127.0.0.1/9000
    cat banquet-hall.txt >&3
    printf '%s\n' 'DISABLE foyer-bell 1h' 'DISABLE ballroom-horn 1h' 'DISABLE kitchen-bell 1h' >&3
    printf '%s\n' WATCH 'SMOKE range 6000' 'ADVANCE 5m' >&3
    timeout 1 cat <&3 | grep -v '^OK'

The zone goes to fire and the doors shut, but only the panel's buzzer sounds:

    EVENT 21 1 detector range kitchen smoke
    EVENT 22 1 zone kitchen fire range
    EVENT 23 1 door ballroom-doors ballroom released
    EVENT 24 1 door servery kitchen released
    EVENT 25 1 damper extract kitchen closed
    EVENT 26 1 buzzer on

Clear the smoke and reset the panel before you go on to the next detector, and enable the sounders when you've finished. Reset first, since a fire that's still there sounds a sounder as soon as its disablement ends.

    printf '%s\n' 'SMOKE range 0' 'ADVANCE 10s' RESET ACK >&3
    printf '%s\n' 'ENABLE foyer-bell' 'ENABLE ballroom-horn' 'ENABLE kitchen-bell' >&3

**A call point still sounds a disabled sounder,** so that a person can always raise the alarm, and so call points can't be tried quietly. If the table gives it `alert` or `evacuate` for the press's zone, it shows just what it would if it were enabled, as in `sounder foyer-bell foyer evacuate disabled-until 3600`. So smoke can then turn its `alert` into `evacuate`. That lasts until SILENCE or RESET, and after that it ignores smoke as before.

## What's proved
These rules hold for every site and state. The proofs begin after a request has been parsed, and end at the status and the events that are added to the history. A *working* device is one that's neither cut off nor disabled.

- **A call point alarms without delay.** Pressing a connected one at once operates every working output that the table gives for its zone, whatever was waiting or silenced. With one wiring fault at most, a press always sounds a sounder. A press that's cut off is kept until a repair raises it.
- **Silencing never suppresses a later alarm from another zone.** SILENCE only affects zones that are already in fire. A working detector's trip reaches its zone in the same second, and a fire that isn't silenced operates each working output once its delay has passed.
- **Reset is refused while the cause remains.** RESET, and the START of a draft, are refused exactly when the lists above say. Nothing but RESET ends a fire.
- **One break loses no device, and is reported between the right two.** A device is only cut off if there's a fault on both of its ways to the panel.
- **Dust doesn't hide sudden or thick smoke, and a wait ends.** A detector sees smoke that jumps by its threshold or reaches 500 over it, and has tripped after ten seconds of seeing it. No wait is longer than the table allows.
- **The history gets every changed status line, in order and with its time,** even during an ADVANCE. It names each device that's cut off, and each whose kept alarm a repair brings in.
- **The buzzer sounds whatever was acknowledged,** when a zone begins a wait or a fire, a silenced fire sounds again, or the loop shows a new fault. Only ACK stops it.
- **A disablement is always shown, and never outlasts its time.** A detector that's tripped then raises the alarm, or keeps it if it's cut off.
- **A disabled detector never begins or confirms an alarm.** Disabling never ends a fire, and no output can be disabled during an alarm.
- **An EFFECT row that names both its zones is never undone by one with `*`.**

`stet prove` checks these, and `stet prove --list-claims` lists all that's proved.

## What's only tested
Take everything else as only tested. Here are the main parts:
- Parsing is only tested, as is all that's to do with connections, hanging up and several callers at once.
- The proofs don't cover carrying SMOKE, DUST, RESTORE and SILENCE to the panel, cutting an ADVANCE into hours, or following the real clock.
- They don't cover storing the history and reading it back, the order of one change's events, or showing the buzzer there and in STATUS.
- They don't cover what CONFIRM and rows with `*` add to the table, that an output waits for its own row and delay, or that SILENCE quiets the sounders.
- They don't say exactly when a detector trips, clears or becomes dirty, or how most status lines and refusals are worded.

`stet test --scripts` runs the tests. They compare random runs with a slow model, and try the largest site and callers that hang up on real sockets.

The server isn't proved never to panic. A request that failed one of its run-time checks would lose its connection, and the change that it was making would be dropped.
