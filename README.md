# Stadium elevator dispatcher

A library that a crowd simulator in C calls, to run a bank of elevators. SPEC.md says what it's for.
