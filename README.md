# crosspoint

A driver for a three-stage video switch, as a Stet package. SPEC.md says what it has to do.
