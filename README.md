# Banquet Hall Fire Panel

A simulated fire alarm panel, for testing monitoring software without emptying the building. Over TCP you load a site, inject smoke, dust and wiring faults, work the panel's buttons, and read or watch its history.

    stet build
    tmp/main --listen 127.0.0.1:9000 --manual-clock

With `--manual-clock`, time passes only by `ADVANCE`, so a test repeats exactly. Without it, time also passes by itself. There's no sign-in, and nothing is saved.

Then, in bash, load the sample site, break its loop and start a fire:

    exec 3<>/dev/tcp/127.0.0.1/9000
    cat banquet-hall.txt >&3
    printf '%s\n' WATCH 'BREAK stage ballroom-horn' 'SMOKE stage 600' 'ADVANCE 3m' RESET >&3
    timeout 1 cat <&3 | grep -v '^OK'

That prints:

    EVENT 18 0 loop break stage ballroom-horn
    EVENT 19 0 buzzer on
    EVENT 20 5 detector stage ballroom smoke
    EVENT 21 5 zone ballroom waiting stage
    EVENT 22 125 zone ballroom fire stage
    EVENT 23 125 sounder foyer-bell foyer alert
    EVENT 24 125 door ballroom-doors ballroom released
    EVENT 25 125 sounder ballroom-horn ballroom evacuate
    EVENT 26 125 door servery kitchen released
    EVENT 27 125 sounder kitchen-bell kitchen alert
    ERR cause-remains stage

## The protocol
A request is one line. The reply is `OK`, `ERR reason …` (src/refusal.stet lists them), or `OK n` followed by n lines. A refused request doesn't change the panel. Blank lines and lines that begin with `#` get no reply, and an unknown command closes the connection.

A name is 1 to 32 of `a-z`, `0-9` and `-`. A time is written `90s`, `5m`, `2h` or `3d`. A level is 0 to 10000, in hundredths of a percent of light lost per meter.

| To load a site | |
|-|-|
| `SITE zone…` | Begins a draft, with up to 64 zones. Any `ERR` on this connection drops the draft. |
| `DETECTOR name zone [threshold]` | Adds the next of up to 500 devices on the loop. The threshold is 100 to 1000, and 300 by default. |
| `CALLPOINT`, `SOUNDER`, `DOOR` or `DAMPER` `name zone` | The same, for the other devices. |
| `EFFECT cause action target [delay]` | A fire in the cause zone makes the target zone's sounders `alert` or `evacuate`, its doors `release` or its dampers `close`, after up to 10m. `*` is every zone. A later row replaces one with the same cause, action and target. |
| `CONFIRM zone wait` | Lets a lone detector in that zone, or in `*`, wait up to 10m for a second opinion. |
| `START` | Replaces the running site. It's refused while that has an alarm or a cause for one, or if a zone with a detector or call point would evacuate no sounder. |

| To make things happen | |
|-|-|
| `SMOKE detector level` | Sets the smoke, until it's set again. |
| `DUST detector level [per-hour]` | Sets the dust, and how much more settles each hour. `DUST detector 0` cleans it. |
| `PRESS callpoint`, `RESTORE callpoint` | Presses it, or puts it back. |
| `BREAK a b`, `SHORT a b`, `REPAIR a b` | Changes the cable between two neighbors. The panel's terminals are `OUT` and `RETURN`. |
| `ADVANCE time` | Skips ahead by up to 30d. |

| At the panel | |
|-|-|
| `ACK` | Stops the panel's buzzer, which sounds for each new alarm or fault. |
| `SILENCE` | Stops the sounders for the zones that are in fire now. |
| `RESET` | Ends every alarm and puts the outputs back, or names the devices that prevent it. |
| `STATUS` | Lists `panel time T event N buzzer on\|off`, and then the status lines below. |
| `HISTORY [N]` | Lists the next 1,000 events after number N, each as `number time text`. |
| `WATCH [N]` | Sends `EVENT number time text` for each event after N, or from now on, between replies. |

The status lines are:

    loop intact | loop FAULT | loop FAULT FAULT      A FAULT is `break a b` or `short a b`.
    zone NAME normal
    zone NAME waiting|fire|silenced DEVICE           DEVICE raised the alarm most recently.
    detector NAME ZONE clear|smoke|unknown [dirty] [cut-off]
    callpoint NAME ZONE ready|pressed|unknown [cut-off]
    sounder NAME ZONE quiet|alert|evacuate [cut-off]
    door NAME ZONE held|released [cut-off]
    damper NAME ZONE open|closed [cut-off]

An event is a status line that has changed, or one of `started`, `loaded` (followed by all of the new site's lines), `silence`, `reset`, `buzzer on` and `buzzer off`. Its time is in simulated seconds since the server started. To miss nothing, a monitor sends `STATUS`, and then `WATCH` with the event number from it. The latest 100,000 events are kept, so a jump in the numbers means that it fell further behind than that.

## How a detector decides
Each second that its reading is at or over the threshold adds that reading to its evidence, and it trips at ten times the threshold. That takes ten seconds in thin smoke, and one in thick. Each second under the threshold drains a tenth of that, and it clears when none is left.

While it's quiet, it allows for dust by up to 5 more each hour. At 500 it's reported `dirty` and allows for no more, so dust that keeps settling ends in a false alarm.

## What's proved
These are about the panel's own functions, for every site and state.
- Pressing a connected call point at once orders every effect that the table gives its zone. A press that's cut off is noted, and a noted press puts its zone in full alarm when a repair connects it.
- Silencing leaves alone each zone that isn't in fire, and no press, cable change or passing second silences one. A fire that isn't silenced orders each effect that's due, whatever other zones were silenced.
- Reset is refused while a zone with an alarm has a pressed call point or a detector that sees smoke, even one that's cut off. It works once there are no causes and every device is connected.
- One break loses no device, and is traced to its own stretch of cable. With any faults, a device is cut off exactly when it has no sound cable to either terminal.
- However dirty a detector is, it sees smoke that jumps by its threshold, or that reaches 500 over it. Ten samples of smoke that it sees leave it tripped.
- A zone's wait for a second opinion gets shorter each second, and ends in a fire unless the zone is told that its detector has cleared.

## What's only tested
Everything else, which includes parsing, loading the table, carrying a detector's trip or its all-clear to its zone, keeping a noted press until the repair, skipping ahead in time, turning orders and faults into named status lines, the history and the connections. Random runs are compared with a slow model that lives through every second, and test/largest.py runs the largest site on real sockets.
