# lookfirst
Builds branching plans for a world whose starting state is uncertain. SPEC.md describes it.
