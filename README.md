# resistors

A Stet package that treats a network's edges as conductors. SPEC.md says what it's to do.
