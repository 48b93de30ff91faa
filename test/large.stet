// Solves worlds of several kinds at a large size, and prints how long each took.

import lookfirst { Answer, World }
import random
import /tests/helpers/samples { IntWorld, numbers }

type Problem { world: IntWorld, starts: List<Int> }

const solved = -1

// One of `count` changes is at fault. A test says whether it's before some point, and only the
// faulty change may be reverted. No test can be made at `blind_spot`.
fn bisection(count: Size, blind_spot: Int? = none) -> Problem {
  var world = IntWorld.new([solved])
  for fault in 0..count {
    world.add(-1 - fault, fault, solved, 0)
    for point in 1..count {
      if blind_spot != point { world.add(point, fault, fault, Int(fault < point)) }
    }
  }

  Problem { world, starts: numbers(count) }
}

// Any of `count` parts may be broken, and only a broken one may be replaced. All but the first
// `hidden` can be probed.
fn parts(count: Size, hidden: Size = 0) -> Problem {
  var world = IntWorld.new([0])
  for broken in 0..1 << count {
    for part in 0..count {
      is_broken = (broken >> part) & 1
      if part >= hidden { world.add(part, broken, broken, is_broken) }
      if is_broken == 1 { world.add(count + part, broken, broken - (1 << part), 0) }
    }
  }

  Problem { world, starts: numbers(1 << count) }
}

// A robot that sees nothing has to get to the middle of a square room, and is stopped by its walls.
fn dark_room(width: Size) -> Problem {
  var world = IntWorld.new([width / 2 * width + width / 2])
  for cell in 0..width * width {
    for action, (right, down) in [(1, 0), (-1, 0), (0, 1), (0, -1)] {
      x = (cell % width + right).clamp(0, width - 1)
      y = (cell / width + down).clamp(0, width - 1)
      world.add(action, cell, y * width + x, 0)
    }
  }

  Problem { world, starts: numbers(width * width) }
}

// The same room, but its edges wrap around, so nothing ever brings two states together.
fn endless_room(width: Size) -> Problem {
  var world = IntWorld.new([0])
  for cell in 0..width * width {
    (x, y) = (cell % width, cell / width)
    world.add(0, cell, y * width + (x + 1) % width, 0)
    world.add(1, cell, (y + 1) % width * width + x, 0)
  }

  Problem { world, starts: numbers(width * width / 2 + 1) }
}

// A robot is lost among random pillars. It only feels whether a move was blocked.
fn pillars(width: Size) -> Problem {
  var rng = random.new(7), world = IntWorld.new([0]), free = Set.of([0])
  for cell in 1..width * width {
    if cell % 2 == 0 or cell / width % 2 == 0 or rng.below(2) == 0 { free.add(cell) }
  }

  for cell in free {
    for action, (right, down) in [(1, 0), (-1, 0), (0, 1), (0, -1)] {
      (x, y) = (cell % width + right, cell / width + down)
      can_move = 0 <= x < width and free.has(y * width + x)
      world.add(action, cell, if can_move { y * width + x } else { cell }, Int(can_move))
    }
  }

  Problem { world, starts: free.keys() }
}

// Sorts `count` unseen bits by comparing and swapping pairs of them.
fn sorting_network(count: Size) -> Problem {
  var world = IntWorld.new(List.filled_by(count + 1, ones => (1 << ones) - 1))
  for bits in 0..1 << count {
    for high in 0..count {
      for low in 0..high {
        is_swapped = ((bits >> high) & 1) > ((bits >> low) & 1)
        after = if is_swapped { bits - (1 << high) + (1 << low) } else { bits }
        world.add(high * count + low, bits, after, 0)
      }
    }
  }

  Problem { world, starts: numbers(1 << count) }
}

// Each state leads only to the next, so the plan is as long as the world is large.
fn corridor(length: Size) -> Problem {
  var world = IntWorld.new([length])
  for at in 0..length { world.add(0, at, at + 1, 0) }
  Problem { world, starts: [0] }
}

// One action reads a code that names the fault, and each fault has an action of its own.
fn fault_codes(count: Size) -> Problem {
  var world = IntWorld.new([solved])
  for fault in 0..count {
    world.add(-1, fault, fault, fault)
    world.add(fault, fault, solved, 0)
  }

  Problem { world, starts: numbers(count) }
}

fn bisection_with_costs(count: Size) -> Problem {
  var problem = bisection(count)
  for point in 1..count { problem.world.set_cost(point, 1 + point % 7) }
  for fault in 0..count { problem.world.set_cost(-1 - fault, fault) }
  problem
}

fn parts_with_costs(count: Size) -> Problem {
  var problem = parts(count)
  for part in 0..count { problem.world.set_cost(count + part, 10 * (part + 1)) }
  problem
}

fn fault_codes_with_costs(count: Size) -> Problem {
  var problem = fault_codes(count)
  for fault in 0..count { problem.world.set_cost(fault, fault) }
  problem
}

// A corridor with a dear way out of each state. Either each step can be paused for free, or else
// steps are free and can be taken back.
fn corridor_with_circles(length: Size, can_pause: Bool) -> Problem {
  (step, pause, resume, jump, back) = (0, 1, 2, 3, 4)
  var problem = corridor(length)
  edit world = problem.world
  for at in 0..length {
    if can_pause {
      world.add(pause, at, -1 - at, 0)
      world.add(resume, -1 - at, at, 0)
    }

    world.add(jump, at, length, 0)
    if not can_pause and at > 0 { world.add(back, at, at - 1, 0) }
  }

  world.set_cost(jump, 1_000_000)
  for action in if can_pause { [pause, resume] } else { [step, back] } { world.set_cost(action, 0) }
  problem
}

fn timed_answer(name: Str, problem: Problem) -> Answer<Int, Int, Int> {
  began = Clock.monotonic()
  answer = problem.world.solve(problem.starts)
  Console.print("{name}: {(Clock.monotonic() - began).ms()} ms")
  answer
}

fn expect_plan(name: Str, problem: Problem, max_depth: Int) {
  :plan(plan) = timed_answer(name, problem) else panic("there should be a plan")
  if plan.depth() > max_depth { panic("the plan's depth is {plan.depth()}") }
}

fn expect_unresolved(name: Str, problem: Problem, count: Int) {
  :unresolved(states) = timed_answer(name, problem) else panic("there should be no plan")
  if states.size != count { panic("{states.size} states are unresolved") }
}

fn expect_cheapest(name: Str, problem: Problem, least_price: Int) {
  began = Clock.monotonic()
  :cheapest(_, price) =
    problem.world.solve_cheapest(problem.starts) else panic("the plan should be the cheapest")
  Console.print("cheapest {name}: {(Clock.monotonic() - began).ms()} ms")
  if price != least_price { panic("the plan's price is {price}") }
}

fn expect_just_steps(name: Str, problem: Problem, length: Size, least_price: Int) {
  began = Clock.monotonic()
  :cheapest(plan, price) = problem.world.solve_cheapest(problem.starts, max_sets: 100_000)
    else panic("the plan should be the cheapest")
  taken = Clock.monotonic() - began
  Console.print("cheapest {name}: {taken.ms()} ms")
  steps = List.filled_by(length, at => "{at}: 0 (0 -> {at + 1})\n").join("")
  if "{plan}" != "{steps}{length}: done" or price != least_price { panic("the plan is wrong") }
  if taken > 10s { panic("the search took over 10 seconds") }
}

fn expect_sets_needed(problem: Problem, count: Size) {
  if problem.world.solve(problem.starts, count) is not :plan(_) { panic("there should be a plan") }
  _ = problem.world.solve(problem.starts, count - 1) catch :too_many_sets(_) { return }
  panic("the search met more sets than its limit")
}

fn main() {
  // A change to the search's guesses shouldn't make these plans any longer.
  expect_plan("bisection", bisection(1000), 11)
  expect_plan("parts", parts(16), 32)
  expect_plan("dark room", dark_room(100), 296)
  expect_plan("corridor", corridor(200_000), 200_000)
  expect_plan("fault codes", fault_codes(200_000), 2)
  expect_plan("sorting network", sorting_network(12), 45)
  expect_plan("pillars", pillars(60), 130)

  expect_unresolved("blind spot", bisection(1000, blind_spot: 700), 2)
  expect_unresolved("hidden part", parts(16, hidden: 1), 2)
  expect_unresolved("endless room", endless_room(40), 2)

  expect_sets_needed(corridor(200_000), 200_001)

  expect_cheapest("bisection", bisection_with_costs(100), 111)
  expect_cheapest("parts", parts_with_costs(10), 560)
  expect_cheapest("dark room", dark_room(20), 56)
  expect_cheapest("corridor", corridor(200_000), 200_000)
  expect_cheapest("fault codes", fault_codes_with_costs(200_000), 200_000)

  expect_just_steps("free steps", corridor_with_circles(40_000, can_pause: false), 40_000, 0)
  expect_just_steps("free pause", corridor_with_circles(40_000, can_pause: true), 40_000, 40_000)
}
