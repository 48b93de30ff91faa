// Builds branching plans for a world whose starting state is uncertain.

pub module

part world, cost, plan, check, price, trap, floor, points, solve, solve_cheapest, visits, trim
part proofs/trim
