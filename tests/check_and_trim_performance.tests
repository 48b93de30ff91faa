// The time and memory that checking, pricing and trimming a plan take.

import lookfirst { Plan, Step, World }
import random
import tasks { Limits }
import ./helpers/work { time_needed }

const look = 0
const shift = 1
const reset = 2

// Every state is a goal. An action shows 0, or in a telling world whether the state is odd.
fn busy_world(states: [Int], is_telling: Bool) -> World<Int, Int, Int> {
  var world = World<Int, Int, Int>.new(states)
  for from in states {
    world.add(look, from, to: from, seen: if is_telling { from % 2 } else { 0 })
    world.add(shift, from, to: (from + 1) % states.size, seen: 0)
    world.add(reset, from, to: from % 2, seen: 0)
  }

  world
}

test "trimming takes little more work than checking, for plans of many shapes" {
  var rng = random.new(26)
  for _ in 0..40 {
    states = List.filled_by([2, 50, 2000][rng.below(3)], state => state)
    world = busy_world(states, is_telling: rng.below(2) == 0)
    (length, width) = [(3000, 2), (200, 200), (3, 20_000)][rng.below(3)]
    var steps = List.filled(length + 1, Step<Int, Int>.done)
    for at in 0..length {
      var branches = Map<Int, Size>()
      for seen in reverse 0..width { branches[seen] = min(at + 1 + rng.below(2), length) }
      steps[at] = :act([look, shift, reset][rng.below(3)], branches)
    }

    plan = try Plan.of(steps)
    checking = time_needed(() => (world.find_flaw(states, plan) catch _ { return false }) is none)
    trimming = time_needed(() => (world.trim(states, plan) catch _ { return false }) is :plan(_))
    expect trimming <= checking * 8
  }
}

test "checking, pricing or trimming a long plan from many starts takes little memory" {
  // Counting down far enough gets to 0 from anywhere.
  count = 1500
  var world = World<Int, Int, Int>.new([0])
  for state in 0..count { world.add(0, from: state, to: max(state - 1, 0), seen: 0) }
  var steps = List.filled_by(count, at => Step<Int, Int>.act(0, Map.of_pairs([(0, Size(at + 1))])))
  steps.push(:done)
  plan = try Plan.of(steps)
  starts = List.filled_by(count, state => state)

  flaw = tasks.isolated(limits: Limits { memory: 4 << 20 }, () => world.find_flaw(starts, plan))
  expect flaw is none
  pricing = tasks.isolated(limits: Limits { memory: 4 << 20 }, () => world.price(starts, plan))
  expect pricing == :price(count)
  trimming = tasks.isolated(limits: Limits { memory: 4 << 20 }, () => world.trim(starts, plan))
  expect trimming is :plan(trimmed) and trimmed.steps == plan.steps
}

test "a check's memory doesn't grow with the plan's length, whatever its branches and its verdict" {
  // Each action may shuffle the states in two ways, so most of them are possible at every step.
  var rng = random.new(each(1, 2, 3))
  works = each(true, false)
  states = List.filled_by(500, state => state)
  var world = World<Int, Int, Int>.new(if works { states } else { states[1..] })
  for action in [0, 0, 1, 1, 2, 2] {
    var shuffled = copy states
    rng.shuffle(edit shuffled)
    for from, to in shuffled { world.add(action, from, to, seen: rng.below(3)) }
  }

  length = 1000
  var steps = List.filled(length + 1, Step<Int, Int>.done)
  for at in 0..length {
    branches = Map.of([0, 1, 2], seen => (seen, Size(min(at + 1 + rng.below(3), length))))
    steps[at] = :act(rng.below(3), branches)
  }

  plan = try Plan.of(steps)
  flaw = tasks.isolated(limits: Limits { memory: 1 << 20 }, () => world.find_flaw(states, plan))
  expect (flaw is none) == works
}
