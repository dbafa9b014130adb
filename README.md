# Tie, Dye and Shift

A pattern game based on ikat cloth, for two to five players, served over TCP. SPEC.md describes it.
