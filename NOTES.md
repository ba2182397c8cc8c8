# Notes

## Open questions
- **Can a call point "always" alarm when two wiring faults have cut it off?** No panel could hear it. Here it's reported as cut off, and it keeps the press and alarms the moment that it's connected again, even if it was restored meanwhile. A detector does the same.
- **Does "without delay" cover the table's staged outputs too?** Taken as yes: a call point skips the second opinion and every delay of its zone. So a phased evacuation only happens for detectors.
- **What if the second opinion never comes?** The wait has an end. The zone then goes to fire if the first detector still shows smoke or is cut off, and otherwise back to normal.
- **Does silencing cancel the stages that are still to come?** Taken as no, which is the safer reading: a later alert or evacuate stage sounds the zone's alarm again.
- **Should anything survive a restart, or need a sign-in?** The spec asks for neither, so the site and the history are in memory, and anyone who can connect may do everything.

## Rules that must always hold
1. When I press a call point, the alarm sounds at once, whatever the panel was waiting for or had silenced.
2. Silencing one alarm never keeps a later alarm from another zone quiet.
3. I can't reset the panel while the cause is still there.
4. One break in the loop loses no device, and is reported between the right two.
5. Allowing for dust never hides a fire, and a wait for a second opinion always ends.
6. The history tells me every change, in order, and names each device that's cut off.
