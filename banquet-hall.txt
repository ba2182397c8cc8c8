# A sample site. Send this file to the panel to load it.
SITE ballroom kitchen foyer

# The devices, in the order that the loop passes through them.
CALLPOINT front-door foyer
SOUNDER foyer-bell foyer
DOOR ballroom-doors ballroom
DETECTOR dance-floor ballroom
DETECTOR stage ballroom
SOUNDER ballroom-horn ballroom
CALLPOINT garden-exit ballroom
DOOR servery kitchen
DETECTOR range kitchen 600
DAMPER extract kitchen
SOUNDER kitchen-bell kitchen

# Any fire shuts the doors and warns everyone, and empties the building three minutes later.
EFFECT * release *
EFFECT * alert *
EFFECT * evacuate * 3m

# The zone that's on fire leaves at once.
EFFECT ballroom evacuate ballroom
EFFECT kitchen evacuate kitchen
EFFECT foyer evacuate foyer
EFFECT kitchen close kitchen

# The band has a fog machine, so one detector in the ballroom isn't believed at once.
CONFIRM ballroom 2m
START
