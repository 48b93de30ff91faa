// The best so far, in worlds that list a dear action which mends everything.

import lookfirst { Plan, World }
import random
import ./helpers/answers { cheapest_text }
import ./helpers/puzzles {
  Charge, Puzzle, Rule, cost_of, random_puzzle_with_costs, random_starts, world_of,
}
import ./helpers/samples { TextWorld, numbers, text_world }

// States are numbers, actions have names, and each shows only yes or no.
type YesNoWorld = World<Int, Text, Bool>

const ok = -1

fn add_last_resort(edit world: YesNoWorld, action: Text, cost: Int, states: [Int], goal: Int) {
  for from in states { world.add(action, from, to: goal, seen: false) }
  world.set_cost(action, cost)
}

fn bisection(faults: [Int], can_replace: Bool) -> YesNoWorld {
  var world = YesNoWorld.new([ok])
  if can_replace { add_last_resort(edit world, "replace", 500, faults, ok) }
  for fault in faults {
    for point in faults[1..] {
      world.add("test {point}", from: fault, to: fault, seen: fault < point)
    }

    world.add("revert {fault}", from: fault, to: ok, seen: false)
  }

  add_last_resort(edit world, "reimage", 240, faults, ok)
  world
}

test "a reimage doesn't keep the best so far from bisecting" {
  faults = numbers(200)
  world = bisection(faults, can_replace: false)
  for max_sets in [1000, 5000] {
    expect world.solve_cheapest(faults, max_sets) is :best_so_far(_, 9)
  }

  expect world.solve(faults) is :plan(plan) and "{plan}" == "0: reimage (false -> 1)\n1: done"
}

test "nor do two last resorts, and a small limit still gets the cheaper of them" {
  faults = numbers(200)
  world = bisection(faults, can_replace: true)
  expect world.solve_cheapest(faults, max_sets: 1000) is :best_so_far(_, 9)
  expect world.solve_cheapest(faults, max_sets: 100) is :best_so_far(plan, 240)
    and world.find_flaw(faults, plan) is none
}

test "a reimage doesn't keep the best so far from swapping just the broken parts" {
  states = numbers(1 << 12)
  var world = YesNoWorld.new([0])
  for broken in states {
    for part in 0..12 {
      is_broken = ((broken >> part) & 1) == 1
      world.add("test {part}", from: broken, to: broken, seen: is_broken)
      if is_broken {
        world.add("swap {part}", from: broken, to: broken - (1 << part), seen: false)
      }
    }
  }

  add_last_resort(edit world, "reimage", 240, states, goal: 0)
  expect world.solve_cheapest(states, max_sets: each(10_000, 100_000)) is :best_so_far(_, 24)
}

test "the searches without last resorts share one allowance, as large as the limit" {
  // A long way that looks cheaper takes up the first allowance. Doing without the replacement
  // takes 2 sets, and then doing without the reimage takes 3.
  var world = text_world([
    "replace c0 ok -", "replace 500", "reimage c0 ok -", "reimage 240",
    "step c0 c1 -", "step 0", "drain c0 idle -", "restart idle ok -",
  ])
  for n in 1..=20 {
    world.add("step", from: "c0", to: "c{n}", seen: "{n}")
    world.add("step", from: "c{n}", to: if n == 20 { "ok" } else { "c{n + 1}" }, seen: "-")
  }

  expect world.solve_cheapest(["c0"], max_sets: 4) is :best_so_far(_, 240)
  expect world.solve_cheapest(["c0"], max_sets: 5) is :best_so_far(_, 2)
}

// From c0 there's a reimage, two swaps, three cheap actions, and a free walk that's too long for a
// small limit.
fn four_ways(swap_cost: Int) -> TextWorld {
  var world = text_world([
    "reimage c0 ok -", "reimage 240", "swap c0 half -", "swap half ok -",
    "drain c0 idle -", "stop idle off -", "boot off ok -",
  ])
  for n in 0..100 {
    world.add("walk", from: "c{n}", to: if n == 99 { "ok" } else { "c{n + 1}" }, seen: "-")
  }

  world.set_cost("swap", swap_cost)
  world.set_cost("walk", 0)
  world
}

const by_draining =
  "best so far at 3\n0: drain (- -> 1)\n1: stop (- -> 2)\n2: boot (- -> 3)\n3: done"

const by_swapping = "best so far at 238\n0: swap (- -> 1)\n1: swap (- -> 2)\n2: done"

test "the further searches go on while the allowance lasts, however often a start is listed" {
  world = four_ways(swap_cost: 119)
  starts = List<Text>.filled(each(1, 3), "c0")
  for max_sets in [7, 10] { expect cheapest_text(world, starts, max_sets) == by_draining }
  expect cheapest_text(world, starts, max_sets: 6) == by_swapping
}

test "the further searches stop at a plan that only ties with the one before" {
  expect cheapest_text(four_ways(swap_cost: 120), ["c0"], max_sets: 10)
    == "best so far at 240\n0: reimage (- -> 1)\n1: done"
}

test "an action is left out for its dearest outcome, even in a state that nothing leads to" {
  var world = four_ways(swap_cost: 119)
  world.add("boot", from: "attic", to: "ok", seen: "smoke")
  world.set_cost_when_seen("boot", "smoke", 118)
  expect cheapest_text(world, ["c0"], max_sets: 10) == by_draining
  world.set_cost_when_seen("boot", "smoke", 119)
  expect cheapest_text(world, ["c0"], max_sets: 10) == by_swapping
}

// Each last resort is listed anywhere among the other actions, and may be dearer still in a state
// that nothing leads to.
fn puzzle_with_last_resorts(edit rng: random.Rng) -> Puzzle {
  var puzzle = random_puzzle_with_costs(edit rng)
  for action in 10..11 + rng.below(3) {
    for from in 0..puzzle.state_count {
      puzzle.rules.insert(rng.below(puzzle.rules.size + 1), Rule { action, from, to: 0, seen: 0 })
    }

    puzzle.charges.push(Charge { action, seen: none, cost: [5, 20, 30, 240][rng.below(4)] })
    if rng.below(3) == 0 {
      puzzle.rules.push(Rule { action, from: puzzle.state_count, to: 0, seen: 9 })
      puzzle.charges.push(Charge { action, seen: 9, cost: 500 })
    }
  }

  puzzle
}

fn dearest_outcome(puzzle: Puzzle, action: Int) -> Int {
  outcomes = puzzle.rules.filter(rule => rule.action == action)
  outcomes.map(rule => cost_of(puzzle, action, rule.seen)).max() else panic("it's listed")
}

// Returns the ordinary search's plan, and how many sets that takes.
fn ordinary_plan(puzzle: Puzzle, starts: [Int]) -> (Plan<Int, Int>, Int)? {
  world = world_of(puzzle)
  for max_sets in 0..1 << puzzle.state_count {
    answer = world.solve(starts, max_sets) catch :too_many_sets(_) { continue }
    :plan(plan) = answer else return none
    return (plan, max_sets)
  }

  panic("the last limit has room for every set")
}

// Follows the rule's words. Returns the price of each plan that it names, and how many sets the
// further searches have met by then.
fn promised_prices(take puzzle: Puzzle, starts: [Int]) -> List<(Int, Int)> {
  var promises = List<(Int, Int)>(), sets_met = 0
  while ordinary_plan(puzzle, starts) is some((plan, sets)) {
    :price(price) = world_of(puzzle).price(starts, plan) else panic("the plan works")
    if promises.last() is some((before, _)) {
      if price >= before { break }
      sets_met += sets
    }

    promises.push((price, sets_met))
    var dearest = 0
    for step in plan.steps {
      if step is :act(action, _) { dearest = max(dearest, dearest_outcome(puzzle, action)) }
    }

    puzzle = Puzzle {
      ..puzzle,
      rules: puzzle.rules.filter(rule => dearest_outcome(puzzle, rule.action) < dearest),
      charges: puzzle.charges.filter(charge => dearest_outcome(puzzle, charge.action) < dearest),
    }
  }

  promises
}

test "at each limit, the best so far is no dearer than what's found without the dearest actions" {
  set_time_limit(120s)
  var rng = random.new(26), savings = 0, later_savings = 0
  for _ in 0..4000 {
    puzzle = puzzle_with_last_resorts(edit rng)
    world = world_of(puzzle)
    starts = random_starts(puzzle, edit rng)
    promises = promised_prices(puzzle, starts)
    var last_price = promises[0].0
    for max_sets in 0..1 << puzzle.state_count {
      answer = world.solve_cheapest(starts, max_sets) catch :too_many_sets(_) { continue }
      :best_so_far(plan, price) = answer else continue
      expect world.price(starts, plan) == :price(price) and price <= last_price
      last_price = price
      due = promises.filter(((_, sets)) => sets <= max_sets)
      expect due.all(((promised, _)) => price <= promised)
      savings += Int(due.size > 1)
      later_savings += Int(due.size > 2)
    }
  }

  expect savings >= 1000 and later_savings >= 200
}
