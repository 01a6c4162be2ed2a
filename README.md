# loadpath

Draws what rests on what in a bridge. SPEC.md says what it is for.
