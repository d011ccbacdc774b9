# The Tape Runs Late

A trading card game for the terminal. SPEC.md describes it.
