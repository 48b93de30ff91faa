// The best so far, in worlds that list a dear action which mends everything.

import lookfirst { World }

type Named = World<Int, Text, Bool>

const ok = -1

fn numbers(count: Size) -> List<Int> { List.filled_by(count, n => n) }

fn add_last_resort(edit world: Named, action: Text, cost: Int, states: [Int], goal: Int) {
  for from in states { world.add(action, from, to: goal, seen: false) }
  world.set_cost(action, cost)
}

fn bisection(faults: [Int], can_replace: Bool) -> Named {
  var world = Named.new([ok])
  if can_replace { add_last_resort(edit world, "replace", 500, faults, ok) }
  for fault in faults {
    for point in faults[1..] {
      world.add("test {point}", from: fault, to: fault, seen: fault < point)
    }

    world.add("revert {fault}", from: fault, to: ok, seen: false)
  }

  add_last_resort(edit world, "reimage", 240, faults, ok)
  world
}

test "a reimage doesn't keep the best so far from bisecting" {
  faults = numbers(200)
  world = bisection(faults, can_replace: false)
  for max_sets in [1000, 5000] {
    expect world.solve_cheapest(faults, max_sets) is :best_so_far(_, 9)
  }

  expect world.solve(faults) is :plan(plan) and "{plan}" == "0: reimage (false -> 1)\n1: done"
}

test "nor do two last resorts, and a small limit still gets the cheaper of them" {
  faults = numbers(200)
  world = bisection(faults, can_replace: true)
  expect world.solve_cheapest(faults, max_sets: 1000) is :best_so_far(_, 9)
  expect world.solve_cheapest(faults, max_sets: 100) is :best_so_far(plan, 240)
    and world.find_flaw(faults, plan) is none
}

test "a reimage doesn't keep the best so far from swapping just the broken parts" {
  states = numbers(1 << 12)
  var world = Named.new([0])
  for broken in states {
    for part in 0..12 {
      is_broken = ((broken >> part) & 1) == 1
      world.add("test {part}", from: broken, to: broken, seen: is_broken)
      if is_broken {
        world.add("swap {part}", from: broken, to: broken - (1 << part), seen: false)
      }
    }
  }

  add_last_resort(edit world, "reimage", 240, states, goal: 0)
  expect world.solve_cheapest(states, max_sets: each(10_000, 100_000)) is :best_so_far(_, 24)
}
