// Builds branching plans for a world whose starting state is uncertain.

pub module

part world, plan, check, trap, solve
