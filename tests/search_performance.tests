// Large worlds that are easy, and so mustn't take long to solve. A test fails if its work goes over
// the limit that it's given.

import lookfirst { World }
import tasks { Limits }

// A test measures this in steps, so it's the same on any machine. The worlds below need a small
// part of it, or many times as much if the work is quadratic.
const time_limit = Limits { cpu: :total(500ms) }

const healthy = 0
const recovered = -1

test "a start that allows every repair doesn't slow the search by being listed first" {
  // Each probe reads one bit of a fault's code. A healthy device may show either, and no repair
  // does it harm.
  bits = 12
  var world = World<Int, Int, Int>.new([recovered])
  for bit in 0..bits {
    for seen in 0..2 { world.add(-1 - bit, from: healthy, to: healthy, seen) }
  }

  for fault in 1..1 << bits {
    for bit in 0..bits {
      world.add(-1 - bit, from: fault, to: fault, seen: (fault >> bit) & 1)
    }

    for state in [healthy, fault] { world.add(fault, from: state, to: recovered, seen: 0) }
  }

  starts = List.filled_by(1 << bits, state => state)
  answer = tasks.isolated(limits: time_limit, () => world.solve(starts))
  expect answer is :plan(plan) and plan.depth() == bits + 1
}

test "one state with many actions costs little, wherever it's listed and whatever the answer is" {
  // The busy state stays put while the others walk, so it's in every set that the search meets.
  busy = each(0, 1, 2)
  has_plan = each(true, false)
  length = 10_000
  var world = World<(Int, Int), Int, Int>.new([(recovered, 0)])
  for lane in 0..3 {
    for at in 0..length {
      if lane == busy {
        world.add(1 + at, from: (lane, 0), to: (recovered, 0), seen: 0)
      } else {
        world.add(0, from: (lane, at), to: (lane, at + 1), seen: 0)
      }
    }

    if lane == busy {
      world.add(0, from: (lane, 0), to: (lane, 0), seen: 0)
    } else {
      world.add(if has_plan { 1 } else { -1 }, from: (lane, length), to: (recovered, 0), seen: 0)
    }
  }

  answer = tasks.isolated(limits: time_limit, () => world.solve([(0, 0), (1, 0), (2, 0)]))
  match answer {
    :plan(plan) => expect has_plan and plan.depth() == length + 1
    :unresolved(states) => expect not has_plan and states.size == 2 and states.has((busy, 0))
    :unresolved_among(_) => panic("there's no limit")
  }
}

test "a wrong turn costs little even if thousands of branches take it" {
  // Each fault has two repairs. The one that looks better leaves the same two states for them all,
  // and those need a reboot, which makes things worse.
  (read_code, reboot, reset) = (-1, -2, -3)
  count = 10_000
  var world = World<Int, Int, Int>.new([recovered])
  for state in [-2, -3] {
    world.add(state - 10, from: state, to: recovered, seen: 0)
    for to in [-7, -8, -9, -10] { world.add(reboot, from: state, to, seen: 0) }
  }

  for state in -10..=-4 { world.add(reset, from: state, to: recovered, seen: 0) }
  for fault in 0..count {
    world.add(read_code, from: fault, to: fault, seen: fault)
    for to in [-2, -3] { world.add(count + fault, from: fault, to, seen: 0) }
    for to in [-4, -5, -6] { world.add(fault, from: fault, to, seen: 0) }
  }

  starts = List.filled_by(count, fault => fault)
  answer = tasks.isolated(limits: time_limit, () => world.solve(starts))
  expect answer is :plan(plan) and plan.depth() == 3
  cheapest = tasks.isolated(limits: time_limit, () => world.solve_cheapest(starts))
  expect cheapest is :cheapest(_, 3)
}

test "a long cheapest plan costs little, even if each step is dearer than it looked" {
  // At each stage the script has to look which of two lanes it's in.
  look = -1
  length = 5000
  var world = World<(Int, Int), Int, Int>.new([(length, 0), (length, 1)])
  for at in 0..length {
    for lane in 0..2 {
      world.add(look, from: (at, lane), to: (at, lane), seen: lane)
      for next in 0..2 {
        world.add(lane, from: (at, lane), to: (at + 1, next), seen: 0)
      }
    }
  }

  world.set_cost(look, 7)
  answer = tasks.isolated(limits: time_limit, () => world.solve_cheapest([(0, 0), (0, 1)]))
  expect answer is :cheapest(_, price) and price == 8 * length
}
