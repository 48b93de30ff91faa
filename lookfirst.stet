// Builds branching plans for a world whose starting state is uncertain.

pub module

part world, cost, plan, check, price, setback, trap, floor, points
part numbering, solve, solve_cheapest, last_resorts
part visits, trim, proofs/trim
