# Notes

## Open questions
None.

## Rules that must always hold
1. When I press a call point, the alarm sounds at once, whatever the panel was waiting for or had silenced.
2. Silencing one alarm never keeps a later alarm from another zone quiet.
3. I can't reset the panel while the cause is still there. A disabled detector only counts as a cause while its own zone has an alarm.
4. One break in the loop loses no device, and is reported between the right two.
5. Allowing for dust never hides smoke that jumps by the threshold or reaches 500 over it, and a wait for a second opinion always ends.
6. The history tells me every change, in order, and names each device that's cut off.
7. When a repair brings in an alarm, the history names the device that raised it.
8. Every new alarm, and every fault that's newly shown, sounds the buzzer, whatever I acknowledged before.
9. Nothing stays disabled past its time, and smoke that's still there then raises the alarm.
10. A disabled detector never begins or confirms an alarm, and disabling never ends a fire.
11. The panel always shows what's disabled, and until when.
12. Disabling a sounder never changes what a zone, a door, a damper or another sounder does.
13. No sounder stays disabled past its time, and a fire that still calls for it then sounds it.
14. Hanging up never loses a whole command that has reached the panel.
15. A row that names its zones is never undone by one with `*`.
16. No sounder, door or damper can be disabled while any zone has an alarm.

## Other rules
- A call point that two faults have cut off is reported so. It keeps a press, and alarms the moment that it's connected again, even if it was restored meanwhile. A detector does the same.
- If two faults have cut off all of a call point's sounders, a press sounds no others. Its zone goes to fire and the buzzer sounds, but only the table's outputs operate.
- A call point skips the second opinion and every delay of its zone, so a phased evacuation only happens for detectors.
- Pressing a connected call point that's still pressed is only a new alarm if it changes its zone's line, as it does when the zone was silenced. Otherwise it adds no event and doesn't sound the buzzer.
- A second opinion is any other trip in the same zone during the wait, including the first detector clearing and tripping again, or a disablement ending in smoke. No output operates during a wait. The wait's last second counts too.
- If no second opinion comes, the zone goes to fire if the first detector still shows smoke or is cut off, and otherwise back to normal. Smoke that hasn't tripped it again doesn't count, and begins a new wait if it does so later.
- A zone's delays count from when it went to fire. Later detectors don't restart them.
- A new trip or press in a silenced zone sounds it again. Silencing doesn't move doors or dampers, and is refused if no zone is in fire.
- Silencing doesn't cancel the stages that are still to come. A later alert or evacuate stage sounds the zone's alarm again.
- Reset is also refused for a detector that's over its threshold but hasn't tripped yet, and for any detector or call point that's cut off in a zone with an alarm. A wait counts as an alarm here, for a disabled detector too.
- Only ACK stops the buzzer. Neither silence nor reset needs an ACK first.
- Every device has an isolator, so a short loses no more than a break. With several faults, only the nearest to each terminal is reported.
- A sounder that's cut off is quiet, a door is released and a damper is closed, until it's connected again.
- Dust settles and is allowed for at the top of each simulated hour. Smoke that lingers under the threshold is allowed for as if it were dust, and a sudden cloud of dust counts as smoke.
- Up to 500 of slow smoke may pass for dust, whatever the threshold. So smoke that creeps up by 5 an hour isn't seen until 800 at the default threshold, and doesn't hold off a reset below that.
- SMOKE cuts a detector's allowance at once to no more than its smoke and dust together, and DUST to no more than its dust. So DUST can reveal smoke that had passed for dust.
- Dust that settles faster than it's allowed for can raise a false alarm before the detector is reported dirty.
- The rules above on trips, waits and outputs are for devices that aren't disabled. README.md lists what a disablement suspends.
- A call point sounds a disabled sounder, even by a kept press, so call points can't be tried quietly.
- Once that press is silenced, smoke doesn't sound the disabled sounder again, even if it sounds the press's zone again. Another press does.
- An alarm that a cut-off device is keeping doesn't stop an output from being disabled, since no zone has it yet.
- The end of a sounder's disablement neither sounds the buzzer nor ends a silence.
- `DISABLE ZONE` and `ENABLE ZONE` cover only the zone's detectors, and never its sounders, doors or dampers.
- A trip and an ending in the same second are heard in the loop's order, like any two trips. That only decides which of them the zone's line names.
- A detector that trips in the very second that its disablement ends is heard once, so it isn't its own second opinion. One that clears in that second isn't heard.
- `DISABLE ZONE` and `ENABLE ZONE` with a word missing are `ERR bad-arguments`, since `ZONE` is never a device's name.
- A long ADVANCE goes an hour at a time, and other callers' commands can land between those hours.
- Loading a site keeps the history, the time and the buzzer, and clears the smoke, dust, wiring faults and disablements.
- Nothing survives a restart, and anyone who can connect may do everything.
- A line can have 4,096 bytes, and doesn't count until its newline. A connection that isn't watching is closed after 15 idle minutes, and any is after a minute stuck in a line or not reading what it's sent.
- A watcher that ends its input is sent the events so far, and then its connection is closed.
