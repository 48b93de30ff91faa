// If one look tells two devices apart, a plan for both should cost what their two plans do.

import lookfirst { World }
import random
import ./helpers/samples { IntWorld }

const recovered = -1
const read_label = -1

// Adds a device whose only plan gets worse before it gets better. A reboot leaves it in any of
// `count` states that look alike, and then a reset mends it.
fn add_rebooting_device(edit world: IntWorld, start: Int, count: Int) {
  (reboot, reset) = (start, start + 1)
  for state in start + 1..=start + count {
    world.add(reboot, from: start, to: state, seen: 0)
    world.add(reset, from: state, to: recovered, seen: 0)
  }
}

test "a wrong turn that was tried for one device isn't followed up while solving another" {
  var world = IntWorld.new([recovered])
  (first, second) = (100, 200)
  add_rebooting_device(edit world, first, count: 3)
  add_rebooting_device(edit world, second, count: 12)

  // The first has a tempting action too. It leads on to 10 states out of 30, which can be shuffled
  // into millions of other sets, and never told apart.
  for tempting in [30, 31] {
    world.add(40, from: first, to: tempting, seen: 0)
    for state in 0..10 { world.add(41, from: tempting, to: state, seen: 0) }
  }

  for state in 0..32 { world.add(state, from: state, to: recovered, seen: 0) }
  for state in 0..30 {
    world.add(42, from: state, to: (state + 1) % 30, seen: 0)
    world.add(43, from: state, to: if state < 2 { 1 - state } else { state }, seen: 0)
  }

  label = each(0, 1)
  world.add(read_label, from: first, to: first, seen: label)
  world.add(read_label, from: second, to: second, seen: 1 - label)

  expect world.solve([first], max_sets: 4) is :plan(_)
  expect world.solve([second], max_sets: 3) is :plan(_)
  expect world.solve([first, second], max_sets: 4 + 3 + 1) is :plan(plan) and plan.depth() == 3
}

// Returns the smallest `max_sets` that finds a plan, or none if 200 doesn't.
fn sets_needed(world: IntWorld, starts: [Int]) -> Size? {
  limits = List.filled_by(201, limit => limit)
  least = limits.partition_point(limit => {
    (world.solve(starts, limit) catch :too_many_sets(_) { return true }) is not :plan(_)
  })

  limits.get(least)
}

test "random devices need no more sets together than they do apart" {
  set_time_limit(120s)
  var rng = random.new(10), compared = 0
  for _ in 0..200 {
    var world = IntWorld.new([0, recovered])
    for state in 0..40 {
      for action in 0..3 {
        for _ in 0..[0, 1, 1, 1, 1, 1, 1, 2][rng.below(8)] {
          world.add(action, from: state, to: rng.below(40), seen: Int(rng.below(6) == 0))
        }
      }
    }

    starts = List.filled_by(4, _ => rng.below(40))
    apart = sets_needed(world, starts) else continue

    // The second device needs 3 sets, and its way looks worse than any wrong turn of the first's.
    second = 100
    add_rebooting_device(edit world, second, count: 50)
    for state in starts { world.add(read_label, from: state, to: state, seen: 0) }
    world.add(read_label, from: second, to: second, seen: 1)
    expect world.solve(starts + [second], max_sets: apart + 3 + 1) is :plan(_)
    compared += 1
  }

  expect compared >= 50
}
