// Plans of any shape, as a user might write them, compared with a plain walk down every path.

import lookfirst { Plan, Step }
import random

// Steps may be shared, never reached or without branches, and branches are listed in any order.
fn random_plan(edit rng: random.Rng) -> Plan<Int, Int> {
  size = 1 + rng.below(10)
  var steps = List.filled(size, Step<Int, Int>.done)
  for at in 0..size - 1 {
    if rng.below(5) == 0 { continue }
    var branches = Map<Int, Size>()
    for _ in 0..rng.below(8) { branches[rng.below(3)] = at + 1 + rng.below(size - at - 1) }
    steps[at] = :act(rng.below(2), branches)
  }

  Plan.of(steps) else panic("the steps lead forward")
}

// Returns the number of actions on each path from a step.
fn path_lengths(plan: Plan<Int, Int>, at: Size) -> List<Int> {
  :act(_, branches) = plan.steps[at] else return [0]
  if branches.is_empty() { return [1] }
  branches.values().flat_map(next => path_lengths(plan, next).map(length => length + 1))
}

test "a plan's depth is the longest of all its paths" {
  var rng = random.new(4)
  for _ in 0..2000 {
    plan = random_plan(edit rng)
    expect plan.depth() == path_lengths(plan, 0).max()
  }
}
