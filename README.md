# airdelay
A broadcast safety delay, as a Stet package. SPEC.md says what it's for.
