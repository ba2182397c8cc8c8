# Banquet Hall Fire Panel

This is a simulated fire alarm panel. It lets an installer test monitoring software without emptying the building. Over TCP you load a site, inject smoke, dust and wiring faults, work the panel's buttons, and read or watch its history.

A site is divided into *zones*, and its devices are wired in one *loop* of cable. Smoke detectors and manual call points raise a zone's alarm. The site's *table* of causes and effects then says which *outputs* operate, and when. Those are its sounders, doors and dampers. The table can also let a zone *wait* for a second opinion before it believes one detector.

## Running it
Build the server and start it, from this folder:

    stet build
    tmp/main --listen 127.0.0.1:9000 --manual-clock

With `--manual-clock`, time passes only by `ADVANCE`, so a test repeats exactly. Without it, time also passes by itself. Anyone who can connect may do everything, and nothing is saved.

Leave it running, and open bash in the same folder. These lines load the sample site, break its loop and start a fire:

    exec 3<>/dev/tcp/127.0.0.1/9000
    cat banquet-hall.txt >&3
    printf '%s\n' WATCH 'BREAK stage ballroom-horn' 'SMOKE stage 600' 'ADVANCE 3m' RESET >&3
    timeout 1 cat <&3 | grep -v '^OK'

The break is reported, the ballroom waits two minutes and then evacuates, and the reset is refused because the smoke is still there:

    EVENT 18 0 loop break stage ballroom-horn
    EVENT 19 0 buzzer on
    EVENT 20 5 detector stage ballroom smoke
    EVENT 21 5 zone ballroom waiting stage
    EVENT 22 125 zone ballroom fire stage
    EVENT 23 125 sounder foyer-bell foyer alert
    EVENT 24 125 door ballroom-doors ballroom released
    EVENT 25 125 sounder ballroom-horn ballroom evacuate
    EVENT 26 125 door servery kitchen released
    EVENT 27 125 sounder kitchen-bell kitchen alert
    ERR cause-remains stage

## The protocol
A request is one line of words, with spaces or tabs between them. The reply is `OK`, `OK n` followed by n lines, or `ERR` and one of the [refusals](#refusals). A blank line, or one that begins with `#`, gets no reply.

A name is 1 to 32 of `a-z`, `0-9` and `-`. A time is written `90s`, `5m`, `2h` or `3d`. A level is 0 to 10000, in hundredths of a percent of light lost per meter.

### Loading a site
banquet-hall.txt is an example.
- `SITE zone…` begins a draft, with up to 64 zones. Any `ERR` on this connection drops the draft.
- `DETECTOR name zone [threshold]` adds the next of up to 500 devices on the loop. The threshold is 100 to 1000, and 300 by default.
- `CALLPOINT name zone` adds a call point in the same way, and so do `SOUNDER`, `DOOR` and `DAMPER` for the outputs.
- `EFFECT cause action target [delay]` adds a row to the table. A fire in the cause zone makes the target zone's sounders `alert` or `evacuate`, its doors `release` or its dampers `close`, after up to 10m. `*` is every zone.
- `CONFIRM zone wait` lets a lone detector in that zone, or in `*`, wait up to 10m for a second opinion.
- `START` replaces the running site with the draft.

Where EFFECT rows cover the same cause, action and target, the one with fewest `*` wins, wherever it stands and whatever its delay. Among equals, the later wins. CONFIRM follows the same rule.

### Making things happen
- `SMOKE detector level` sets the smoke, until it's set again.
- `DUST detector level [per-hour]` sets the dust, and how much more settles each hour. `DUST detector 0` cleans it.
- `PRESS callpoint` presses a call point, and `RESTORE callpoint` puts it back.
- `BREAK a b`, `SHORT a b` and `REPAIR a b` change the cable between two neighbors, named in either order. The panel's terminals are `OUT` and `RETURN`.
- `ADVANCE time` skips ahead by up to 30d.

### Working the panel
- `ACK` stops the panel's buzzer, which sounds for each new alarm or fault.
- `SILENCE` stops the sounders for the zones that are in fire now.
- `RESET` ends every alarm and puts the outputs back.
- `DISABLE device time` disables a detector or an output for 1s to 24h. Disabling it again replaces its end, whether sooner or later.
- `DISABLE ZONE zone time` does that to each detector in the zone, and to nothing else.
- `ENABLE device` and `ENABLE ZONE zone` end those disablements now, however they were begun. Enabling what isn't disabled changes nothing.

### Reading the panel
- `STATUS` lists `panel time T event N buzzer on|off`, and then the status lines.
- `HISTORY [N]` lists the next 1,000 events after number N, each as `number time text`.
- `WATCH [N]` sends `EVENT number time text` for each event after N, or from now on, between replies.

The status lines are:

    loop intact | loop FAULT | loop FAULT FAULT      A FAULT is `break a b` or `short a b`.
    zone NAME normal
    zone NAME waiting|fire|silenced DEVICE           DEVICE's alarm was heard most recently.
    detector NAME ZONE clear|smoke|unknown [dirty] [disabled-until T] [cut-off]
    callpoint NAME ZONE ready|pressed|unknown [cut-off]
    sounder NAME ZONE quiet|alert|evacuate [disabled-until T] [cut-off]
    door NAME ZONE held|released [disabled-until T] [cut-off]
    damper NAME ZONE open|closed [disabled-until T] [cut-off]

An event is a status line that has changed, or one of `started`, `loaded` (followed by all of the new site's lines), `silence`, `reset`, `buzzer on`, `buzzer off`, `kept callpoint NAME ZONE` and `kept detector NAME ZONE`. Its time is in simulated seconds since the server started. To miss nothing, a monitor sends `STATUS`, and then `WATCH` with the event number from it. The latest 100,000 events are kept, so a jump in the numbers means that it fell further behind than that. The numbers begin again at 1 when the server restarts, so a monitor that reconnects should begin again with `STATUS`.

### Refusals
A refused request doesn't change the panel, apart from an ADVANCE that's cut short. A zone has an *alarm* while it's `waiting`, `fire` or `silenced`.

| The reply | When it's given |
|-|-|
| `ERR unknown-command` | The first word isn't a command, or the line has anything but printable ASCII and tabs. This closes the connection. |
| `ERR bad-arguments` | There are too many words, or too few. A comment can't follow a command. |
| `ERR bad-value WORD` | That word is malformed or out of range. |
| `ERR no-such-device NAME`, `ERR no-such-zone NAME` | The site has nothing of that name. |
| `ERR not-a-callpoint`, `ERR not-a-detector` | The device is of another kind. |
| `ERR not-neighbors` | The two names aren't next to each other on the loop. |
| `ERR no-such-event` | HISTORY or WATCH gave a number that's higher than the latest event's. |
| `ERR not-loading` | This connection has no draft. |
| `ERR duplicate NAME` | Two zones, or two devices, would have that name. A device may have a zone's name. |
| `ERR too-many-zones`, `ERR too-many-devices` | The draft would have over 64 zones, or over 500 devices. |
| `ERR no-fire` | SILENCE found no zone that's `fire` or `silenced`. |
| `ERR stopping` | The server is shutting down, and not all of an ADVANCE has passed. |

RESET is refused with `ERR cause-remains DEVICE…`, which names these devices in the loop's order:
- It names a connected call point that's pressed, and a connected detector that's tripped or sees smoke. A disabled detector only counts if its own zone has an alarm.
- It names any call point or detector that's cut off in a zone with an alarm, since the panel can't tell that it has cleared.

START is refused with the first of these that applies:
1. It's `ERR never-sounds ZONE` if a zone with a detector or call point would evacuate no sounder anywhere.
2. It's `ERR in-alarm` while any zone of the running site has an alarm.
3. It's `ERR cause-remains DEVICE…` while any device is pressed, is tripped, sees smoke or is keeping an alarm, even if it's cut off. They're named in the loop's order, and a disabled detector doesn't count. A kept alarm takes a repair and then a RESET, since the panel has to hear it before it can end it.

After the checks of its words and names, DISABLE is refused whole with the first of these that applies:
1. It's `ERR cannot-disable NAME` for a call point, or a zone with no detector.
2. It's `ERR cut-off DEVICE…` if any of its devices is cut off. Those are named in the loop's order.
3. It's `ERR in-alarm` for an output while any zone has an alarm, even if that output is already disabled. Disablements that began earlier run on.

### Lines and connections
- A line ends with LF or CR LF, and doesn't count until then. It can have 4,096 bytes before that. A longer one gets `ERR line-too-long`, which closes the connection.
- A caller that says nothing for 15 minutes is closed, unless it's watching. Any caller is closed once it has been silent for a minute in mid-line, or has held up the server's sending for a minute by not reading. It isn't told why.
- A watcher that ends its input is sent the events so far, and is then closed.
- The server takes as many connections as its memory and open files allow. Beyond that, it closes a caller with `ERR server-full`. That's the new caller, or else one that has been slow to send a line.
- A connection whose first line looks like an HTTP request is closed with no reply, even if that line is a comment.

Every whole line that reaches the panel is carried out, in order, even if its caller has hung up. An unknown command, an overlong line, a time limit or a shutdown ends that. But if a caller hangs up with replies unread, as with `> /dev/tcp/…`, its own system may discard lines that it hasn't sent yet, however few. **So only a reply tells you that a request was carried out.**

## Wiring faults
One fault loses no device, but two cut off every device between them. **So two faults can leave a press with no sounder.** If they cut off all the sounders that the table gives for its zone, the zone goes to fire and the buzzer sounds, but no other sounder stands in.

A device that's pressed or tripped while it's cut off keeps the alarm, even if it's restored or clears, unless it was disabled at the time. The repair that connects it raises that alarm and adds one `kept` event for the device, however often it was pressed or tripped. These come in the loop's order, after the repair's detector and call point lines and before its zone lines. An alarm that was heard before the device was cut off gets none.

A repair sounds the buzzer only if the loop's line then has a fault that it didn't have just before, or it brings in a kept alarm, or a device comes back showing `pressed`, `dirty`, or `smoke` without being disabled. It never stops the buzzer.

## How a detector decides
A detector *sees smoke* while its reading, less its allowance for dust, is at or over its threshold. Each such second adds what it sees to its evidence, and it trips at ten times the threshold. That takes ten seconds in thin smoke, and one in thick. Each second under the threshold drains a tenth of that, and it clears when none is left.

While it's quiet, it allows for dust by up to 5 more each hour. At 500 it's reported `dirty` and allows for no more, so dust that keeps settling ends in a false alarm. Faster dust can raise one before the detector is `dirty`.

**Slow smoke passes for dust too, up to that limit of 500.** Smoke that creeps up by 5 an hour or less can go unseen until it's 500 over the threshold, which is 800 by default.

## Disablements
To rehearse a first dance with fog, send `DISABLE ZONE ballroom 20m` beforehand. Each disabled device's line then has `disabled-until T`, where T is its end in the history's seconds. Those changed lines are the only events that tell of it.

A disabled detector weighs smoke and dust as ever, and shows `smoke` or `clear`, so staff can see when it's safe to enable. Its `dirty` still sounds the buzzer. Disabling never ends or silences a fire. RESET and wiring faults leave disablements alone, and START clears them all.

**A disablement can leave a real fire unanswered.** It affects that device alone, in these ways:
- A disabled detector's smoke begins no wait or fire, confirms no wait, ends no silence, and isn't kept while it's cut off. It never sounds the buzzer, even at a repair. So a real fire that only disabled detectors see sounds nothing, until a disablement ends or someone presses a call point.
- Disabling the detector that a zone is waiting on returns the zone to normal at once, though the smoke stays.
- A disabled detector holds off RESET only while its own zone has an alarm, and never holds off START.
- A disabled sounder shows `quiet` in place of `alert` or `evacuate`, and no other stands in. So with all of them disabled, a real fire sounds nothing but the buzzer, until a disablement ends or someone presses a call point.
- A disabled door stays held and a disabled damper open, even for a call point. If it's cut off, it's still released or closed.

A disablement ends at ENABLE, or by itself in second T, just after that second's samples, even if the device is cut off. A sounder, door or damper follows the table again at once. A detector that's tripped then counts as tripping anew, so it begins a wait or a fire, gives a second opinion or ends a silence. It sounds the buzzer, even if its zone's line doesn't change. Several are heard in the loop's order, and one that's cut off keeps the alarm for its repair. Nothing else about disabling or enabling sounds the buzzer.

### Trying a detector quietly
Disable the sounders, and leave the detector enabled. To try that, stop the server with Ctrl-C and start it again as above, since the first example left a fire burning. Then run these lines in bash:

    exec 3<>/dev/tcp/127.0.0.1/9000
    cat banquet-hall.txt >&3
    printf '%s\n' 'DISABLE foyer-bell 1h' 'DISABLE ballroom-horn 1h' 'DISABLE kitchen-bell 1h' >&3
    printf '%s\n' WATCH 'SMOKE range 6000' 'ADVANCE 5m' >&3
    timeout 1 cat <&3 | grep -v '^OK'

The zone goes to fire and the doors shut, but only the panel's buzzer sounds:

    EVENT 21 1 detector range kitchen smoke
    EVENT 22 1 zone kitchen fire range
    EVENT 23 1 door ballroom-doors ballroom released
    EVENT 24 1 door servery kitchen released
    EVENT 25 1 damper extract kitchen closed
    EVENT 26 1 buzzer on

Clear the smoke and reset the panel before you go on to the next detector, and enable the sounders when you've finished. Reset first, since a fire that's still there sounds a sounder as soon as its disablement ends.

    printf '%s\n' 'SMOKE range 0' 'ADVANCE 10s' RESET ACK >&3
    printf '%s\n' 'ENABLE foyer-bell' 'ENABLE ballroom-horn' 'ENABLE kitchen-bell' >&3

**A call point still sounds a disabled sounder,** so that a person can always raise the alarm, and so call points can't be tried quietly. If the table gives it `alert` or `evacuate` for the press's zone, it shows just what it would if it were enabled, as in `sounder foyer-bell foyer evacuate disabled-until 3600`. So smoke can then turn its `alert` into `evacuate`. That lasts until SILENCE or RESET, and after that it ignores smoke as before.

## What's proved
These hold for every site and state. The proofs begin after a request has been parsed, and end at the status and at the events that are added to the history. `stet prove --list-claims` lists them.

Below, a device is *connected* unless wiring faults have cut it off, and *working* if it's also enabled. A sounder, door or damper is an *output*. It's *due* once a fire has lasted for the delay that the table gives it, or at once for a press.

**It's proved that working outputs operate when they're due, and never without a fire.** That they wait for their delay, that they ignore a fire for which the table gives them nothing, and that SILENCE quiets an enabled sounder are only tested.

**An EFFECT row that names both its zones is never undone by one with `*`,** whether that comes before or after it. The other overlaps, and CONFIRM's, are only tested.

**A call point alarms without delay.**
- Pressing a connected call point at once operates every working output that the table gives for its zone, whatever was waiting or silenced.
- Each connected sounder that the table evacuates for that zone shows `evacuate`, even if it's disabled, until SILENCE or RESET.
- Every call point and detector of a running site has a sounder to evacuate. So with one wiring fault at most, a press always sounds one. Two faults can cut off the call point, or all of its sounders.
- If a call point is pressed or an enabled detector trips while it's cut off, its alarm is kept, and the repair that connects it raises that alarm. Nothing loses it meanwhile, not even RESTORE or RESET, and START is refused.

**Silencing never suppresses a later alarm from another zone.**
- Only SILENCE silences a zone, and only one that's already in fire. Every fire that isn't silenced operates each working output that's due, and a silenced one sounds again when its next `alert` or `evacuate` comes due.
- A working detector's trip is heard in the same second. While a working device is tripped or pressed, its zone is in fire, or is waiting on that very detector.
- Say that a working detector sees smoke, in a zone that isn't silenced. Each working sounder that the table evacuates for it shows `evacuate` within ten seconds, plus the table's wait and delay. That's proved when the only command meanwhile is SILENCE, at any time before the sounder is due.

**Reset is refused while the cause remains.**
- It's refused exactly when a connected call point is pressed, a connected detector is tripped or sees smoke, or either kind is cut off in a zone with an alarm. A disabled detector only counts in a zone with an alarm. The refusal names each such device, and leaves the panel as it was.
- Only a reset ends a fire. No other command does, and nor does passing time or starting a site.
- A START of a loaded site is refused exactly as listed above, in that order. Its `cause-remains` names just the devices that hold it off, in the loop's order.

**One break loses no device, and is reported between the right two.**
- Any two neighbors are accepted, in either order, and only the cable between them changes.
- After one break in an intact loop, no device is cut off, and the status line is `loop break a b`, with those two names in the loop's order.
- With any faults, a device is cut off exactly when there's a fault on both of its ways to the panel.

**Dust doesn't hide sudden or thick smoke, and a wait ends.**
- However dirty a detector is, it sees smoke that jumps by its threshold, or that reaches 500 over it. Ten samples of smoke that it sees leave it tripped. Thinner smoke that creeps up can pass for dust.
- A wait is no longer than the table allows. A zone that goes on waiting has less time left each second, whatever its detectors do.
- Unless it's reset or its detector is disabled, a wait ends in a fire if that detector hasn't cleared or is cut off, or as soon as a working detector in its zone trips.
- Time alone never begins a fire, unless a working detector in that zone is tripped, or the detector that it was waiting on is cut off.

**The history has every change, in order.**
- Events are only added, with consecutive numbers and times that never go back.
- Each status line that a command or a second changes is added, with that time, and so is each line of a new site. A device that becomes cut off gets a line with its name and `cut-off`.
- A repair adds a `kept` event, with the device's kind, name and zone, for each kept alarm that it brings in.
- Skipping ahead leaves the panel just as living through every second would, and adds each change with the second in which it would have come. This covers each hour-long piece of an ADVANCE.

**The buzzer sounds for new alarms and faults, whatever was acknowledged.**
- It sounds when a zone begins a wait or a fire, a silenced fire sounds again, or the loop shows a fault that it didn't just before.
- It sounds when a connected device becomes pressed or dirty, trips while enabled, or is enabled while tripped.
- A repair sounds it exactly when the loop shows such a fault, or a device comes back that has kept an alarm, or is pressed or dirty, or is tripped and enabled.
- Only ACK stops it.

**Nothing stays disabled past its time, and smoke that's still there then raises the alarm.**
- DISABLE is refused exactly when it names nothing that can be disabled, something that's cut off, or an output while any zone has an alarm. Otherwise it sets the end that was asked for, on just the devices that it names.
- While any zone has an alarm, no output's disablement begins or is given another end.
- Each disablement's end is later than the panel's time. It ends in that very second, or at an ENABLE that names it, even if it's cut off. Nothing else changes it but another DISABLE or a new site.
- A detector that's tripped when its disablement ends raises the alarm and sounds the buzzer, or keeps the alarm if it's cut off.

**A disabled detector never begins or confirms an alarm, and disabling never ends a fire.**
- Only three things begin a wait or a fire, or make a silenced zone sound again: a new alarm from an enabled device, a wait that runs out, and a later `alert` or `evacuate` coming due.
- No zone waits on a disabled detector, and a disabled detector keeps no alarm.
- DISABLE ends the wait of a detector that it disables, and changes no other alarm. Call points are never disabled.
- A disabled door stays `held` and a disabled damper `open`. But any that's cut off, disabled or not, is `released` or `closed`.

**A disabled sounder ignores smoke, until its time is up.**
- It's quiet unless a call point has been pressed, or a repair has brought in a kept press, since the last SILENCE or RESET.
- While such a press calls for a sound in its zone, it shows just what ENABLE would make it show. Otherwise it's quiet.
- The DISABLE or ENABLE of a sounder changes no zone's alarm and no other device's status, and doesn't sound the buzzer. That the rest of the panel then goes on just as it would have is only tested.
- In the second that its time is up, a connected sounder sounds for any fire that calls for it, and shows `evacuate` if the fire calls for that.

**The panel always shows what's disabled, and until when.**
- A disabled device's status line has its name, and `disabled-until` with its end, even if it's cut off.

## What's only tested
Everything else, which includes:
- parsing a line, what a row with `*` adds to the table, and turning CONFIRM lines into waits
- carrying SMOKE, DUST, RESTORE and SILENCE to the panel, and the refusals for a wrong name or pair
- which refusal a DISABLE gets, that START clears disablements, and that an enabled device's line has no `disabled-until`
- the order in which several endings are heard
- that a sounder's disablement makes no later difference to a zone, another device or the buzzer, even when its time is up
- exactly how little smoke a detector sees, when it clears, and when it becomes dirty
- that an output doesn't operate before its delay or outside its row of the table, and that SILENCE quiets the sounders
- what inputs and zones show, and the rest of the status lines' wording
- showing the buzzer in STATUS and the history, that ACK does stop it, and that anything but a repair sounds it only for a reason, which a disabled detector's smoke isn't
- that pressing a call point that's still pressed sounds the buzzer if its zone was naming another device
- the order of the events within one change, and that the history has no extra ones, such as a second `kept` event for a device
- storing the latest 100,000 events, and reading them back by HISTORY and WATCH
- cutting an ADVANCE into hours, and following the real clock
- that a refused command leaves no event, and all that's to do with connections and several callers at once

Random runs are compared with a slow model that lives through every second, and with a twin panel on which one sounder is never disabled. test/largest.py runs the largest site on real sockets, and test/hang_up.py compares callers that hang up with one that reads its replies.

## What's checked at run time
The server isn't proved never to panic. Its indexes, sums and `require` lines are checked as it runs, such as that a device isn't pressed or tripped when it's loaded. A request that failed one would lose its connection, and the change that it was making would be dropped.
