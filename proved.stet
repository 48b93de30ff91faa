// This file is only here for its proofs, which say what the package's definitions mean for a
// script.

import json
import ./lookfirst { Plan, Step, World }

// Plays a script that follows a plan against a device whose state it can't see. `luck` chooses the
// outcome at each step, so it covers all that the device could do. Returns whether every action was
// allowed, every observation had a branch, and the device ended at a goal, within as many actions
// as the plan's depth.
pub fn script_recovers(
  world: World<Text, Text, Text>,
  plan: Plan<Text, Text>,
  start: Text,
  luck: [Size],
) -> Bool {
  require luck.size == plan.steps.size

  claim if world.works_from(plan, 0, start) { result }
  claim terminates
  claim never panics

  var state = start, run = plan.start(), actions_left = plan.depth()
  while run.action() is some(action) {
    invariant if world.works_from(plan, 0, start) { world.works_from(plan, run.step, state) }
    invariant actions_left >= 0 and not plan.may_take(run.step, actions_left + 1)
    decreases plan.steps.size - run.step

    if actions_left == 0 { return false }
    actions_left -= 1
    outcomes = world.outcomes(state, action)
    if outcomes.is_empty() { return false }
    outcome = outcomes[luck[run.step] % outcomes.size]
    state = outcome.state
    run.observe(outcome.seen) catch _ { return false }
  }

  world.is_goal(state)
}

// The whole journey: whatever plan `solve` returns, a script that follows it recovers from any of
// the starts. This also has `solve`'s own claims proved for Text.
pub fn solved_world_recovers(
  world: World<Text, Text, Text>,
  starts: [Text],
  start: Text,
  luck: [Size],
) -> Bool {
  claim if starts.has(start) { succeeds and result }

  :plan(plan) = world.solve(starts) else return true
  luck.size != plan.steps.size or script_recovers(world, plan, start, luck)
}

// Plays the same script, and pays for each action out of a budget. Returns whether it came to the
// plan's end without overspending.
pub fn script_keeps_budget(
  world: World<Text, Text, Text>,
  plan: Plan<Text, Text>,
  start: Text,
  luck: [Size],
  budget: Int,
) -> Bool {
  require luck.size == plan.steps.size

  claim if world.stays_within(plan, 0, start, budget) { result }
  claim terminates

  var state = start, run = plan.start(), left = budget
  while run.action() is some(action) {
    invariant if world.stays_within(plan, 0, start, budget) {
      world.stays_within(plan, run.step, state, left)
    }

    decreases plan.steps.size - run.step

    outcomes = world.outcomes(state, action)
    if outcomes.is_empty() { return false }
    outcome = outcomes[luck[run.step] % outcomes.size]
    state = outcome.state
    left -= world.cost(action, outcome.seen)
    run.observe(outcome.seen) catch _ { return false }
  }

  left >= 0
}

// Whatever plan `solve_cheapest` returns, a script never pays more than the price that it was told.
pub fn quoted_price_is_enough(
  world: World<Text, Text, Text>,
  starts: [Text],
  max_sets: Size?,
  start: Text,
  luck: [Size],
) -> Bool {
  claim if starts.has(start) and succeeds { result }

  :cheapest(plan, price) | :best_so_far(plan, price) =
    world.solve_cheapest(starts, max_sets) else return true
  luck.size != plan.steps.size or script_keeps_budget(world, plan, start, luck, price)
}

// Nobody can write a plan that has a lower price than one that's marked as cheapest.
pub fn cheapest_is_not_undercut(
  world: World<Text, Text, Text>,
  starts: [Text],
  rival: Plan<Text, Text>,
) -> Bool {
  claim if not starts.is_empty() { succeeds and result }

  :cheapest(_, price) = world.solve_cheapest(starts) else return true
  :price(rival_price) = world.price(starts, rival) else return true
  price <= rival_price
}

// A trimmed plan can be trimmed again to the same starts, and that changes nothing.
pub fn trimming_again_changes_nothing(
  world: World<Text, Text, Text>,
  starts: [Text],
  plan: Plan<Text, Text>,
) -> Bool {
  claim if not starts.is_empty() { succeeds and result }

  :plan(once) = world.trim(starts, plan) else return true
  world.trim(starts, once) is :plan(twice) and twice.steps == once.steps
}

// A trimmed plan's price is no higher than the original's, from the same starts.
pub fn trimming_never_raises_the_price(
  world: World<Text, Text, Text>,
  starts: [Text],
  plan: Plan<Text, Text>,
) -> Bool {
  claim if not starts.is_empty() { succeeds and result }

  :price(before) = world.price(starts, plan) else return true
  :plan(trimmed) = world.trim(starts, plan) else return false
  world.price(starts, trimmed) is :price(after) and after <= before
}

// Saves a plan's steps as JSON, and makes a plan from what's read back.
pub fn saved_and_read_back(plan: Plan<Text, Text>) -> Plan<Text, Text>? {
  claim result is some(again) and identical(again.steps, plan.steps)

  proof maps_go_by_entries()
  Plan.of(try json.try_decode<List<Step<Text, Text>>>(json.encode(plan.steps)))
}
