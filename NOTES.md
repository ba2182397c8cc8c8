# Notes

## Rules that must always hold
1. When I press a call point, the alarm sounds at once, whatever the panel was waiting for or had silenced.
2. Silencing one alarm never keeps a later alarm from another zone quiet.
3. I can't reset the panel while the cause is still there. A disabled detector only counts as a cause while its own zone has an alarm.
4. One break in the loop loses no device, and is reported between the right two.
5. Allowing for dust never hides smoke that jumps by the threshold or reaches 500 over it, and a wait for a second opinion always ends.
6. The history tells me every change, in order. It names each device that's cut off, and each whose kept alarm a repair brings in.
7. Every new alarm, and every fault that's newly shown, sounds the buzzer, whatever I acknowledged before.
8. Nothing stays disabled past its time. Smoke that's still there then raises the alarm, and a fire that still calls for a sounder then sounds it.
9. Disabling never ends a fire. A disabled detector never begins or confirms an alarm, and disabling a sounder never changes what a zone, a door, a damper or another sounder does.
10. The panel always shows what's disabled, and until when.
11. No sounder, door or damper can be disabled while any zone has an alarm.
12. A row that names its zones is never undone by one with `*`.
13. Hanging up never loses a whole command that has reached the panel.

## Other rules
These are for devices that aren't disabled, unless they say otherwise.

### Alarms
- A call point skips the second opinion and every delay of its zone, so a phased evacuation only happens for detectors.
- Pressing a connected call point that's still pressed is only a new alarm if it changes its zone's line, as it does when the zone was silenced. Otherwise it adds no event and doesn't sound the buzzer.
- A second opinion is any other trip in the same zone during the wait, including the first detector clearing and tripping again. No output operates during a wait. The wait's last second counts too.
- If no second opinion comes, the zone goes to fire if the first detector still shows smoke or is cut off, and otherwise back to normal. Smoke that hasn't tripped it again doesn't count, and begins a new wait if it does so later.
- A zone's delays count from when it went to fire. Later detectors don't restart them.
- A new trip or press in a silenced zone sounds it again. Silencing doesn't move doors or dampers.
- Silencing doesn't cancel the stages that are still to come. A later alert or evacuate stage sounds the zone's alarm again.
- The buzzer sounds when a zone begins a wait or a fire, a silenced fire sounds again, or the loop shows a fault that it didn't just before. It also sounds when a connected device becomes pressed, tripped or dirty.
- Neither silence nor reset needs an ACK first.

### Wiring
- A kept trip counts as one trip at its repair, so it begins a whole wait however long the smoke has lasted.
- Every device has an isolator, so a short loses no more than a break. With several faults, only the nearest to each terminal is reported.
- A sounder that's cut off is quiet, a door is released and a damper is closed, until it's connected again.

### Dust
- Dust settles and is allowed for at the top of each simulated hour. A sudden cloud of dust counts as smoke, and smoke that has passed for dust doesn't hold off a reset.
- SMOKE cuts a detector's allowance at once to no more than its smoke and dust together, and DUST to no more than its dust. So DUST can reveal smoke that had passed for dust.

### Disablements
- An alarm that a cut-off device is keeping doesn't stop an output from being disabled, since no zone has it yet.
- A kept press sounds a disabled sounder at its repair, as any other press does.
- Once a press is silenced, smoke doesn't sound a disabled sounder again, even if it sounds the press's zone again. Another press does.
- A trip and the end of a disablement in the same second are heard in the loop's order, like any two trips. That only decides which of them the zone's line names.
- A detector that trips in the very second that its disablement ends is heard once, so it isn't its own second opinion. One that clears in that second isn't heard.
- `DISABLE ZONE` and `ENABLE ZONE` with a word missing are `ERR bad-arguments`, since `ZONE` is never a device's name.

### The server
- A long ADVANCE goes an hour at a time, and other callers' commands can land between those hours.
- Loading a site keeps the history, the time and the buzzer, and clears the smoke, dust and wiring faults.
