// Worlds that are too large for the models. `solve` panics if its answer fails its check, so these
// need only look at what that check leaves out.

import lookfirst { World }
import random

data Place { row: Int, column: Int }

fn random_place(edit rng: random.Rng) -> Place { Place { row: rng.below(5), column: rng.below(6) } }

fn random_world(edit rng: random.Rng) -> World<Place, Int, Bool> {
  var world = World<Place, Int, Bool>.new(List.filled_by(4, _ => random_place(edit rng)))
  for cell in 0..30 {
    from = Place { row: cell / 6, column: cell % 6 }
    for action in 0..4 {
      for _ in 0..[0, 1, 1, 1, 1, 2][rng.below(6)] {
        world.add(action, from, to: random_place(edit rng), seen: rng.below(4) == 0)
      }
    }
  }

  world
}

test "unresolved states have a plan once any one of them is left out" {
  set_time_limit(120s)
  var rng = random.new(3), plans = 0, groups = 0
  for _ in 0..200 {
    world = random_world(edit rng)
    :unresolved(states) = world.solve(List.filled_by(6, _ => random_place(edit rng))) else {
      plans += 1
      continue
    }

    if states.size == 1 { continue }
    groups += 1
    for left_out in states {
      expect world.solve(states.filter(state => state != left_out)) is :plan(_)
    }
  }

  expect plans >= 10 and groups >= 10
}

test "a large group that's to blame is found exactly, in the order of the starts" {
  var rng = random.new(8), starts = List.filled_by(50, state => state)
  for size in 1..=starts.size {
    // Each action mends every state but one of the group, so only the whole group has no plan.
    group = copy starts[..size]
    var world = World<Int, Int, Bool>.new([-1])
    for member in group {
      for state in starts {
        if state != member { world.add(member, from: state, to: -1, seen: true) }
      }
    }

    rng.shuffle(edit starts)
    expect world.solve(starts) is :unresolved(states)
      and states == starts.filter(state => group.has(state))
  }
}

test "the one action that helps is found among thousands that don't" {
  helpful = each(0, 2500, 4999)
  var world = World<Int, Int, Bool>.new([-1])
  for action in 0..5000 { world.add(action, from: -2, to: action, seen: true) }
  world.add(0, from: helpful, to: -1, seen: true)
  expect world.solve([-2]) is :plan(plan) and plan.start().action() == helpful
}

test "as the limit grows, the price only falls, until a plan passes the check that it's cheapest" {
  set_time_limit(120s)
  var rng = random.new(16), falls = 0
  for _ in 0..300 {
    var world = random_world(edit rng)
    for action in 0..4 { world.set_cost(action, [0, 1, 4, 25][rng.below(4)]) }
    world.set_cost_when_seen(rng.below(4), false, rng.below(10))
    starts = List.filled_by(6, _ => random_place(edit rng))
    :plan(ordinary) = world.solve(starts) else continue
    :price(first_price) = world.price(starts, ordinary) else panic("the plan works")
    var last_price = first_price, max_sets = 0
    loop {
      max_sets += 1 + max_sets / 8
      match world.solve_cheapest(starts, max_sets) catch :too_many_sets(_) { continue } {
        :best_so_far(_, price) => {
          expect price <= last_price
          if price < last_price { falls += 1 }
          last_price = price
        }
        :cheapest(_, price) => {
          expect price <= last_price
          break
        }
        else => panic("there's a plan")
      }
    }
  }

  expect falls >= 100
}
