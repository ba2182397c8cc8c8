# Banquet Hall Fire Panel

A simulated fire alarm panel, for testing monitoring software over TCP. SPEC.md describes it.
