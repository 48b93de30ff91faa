// Trimming takes about as long as checking, whatever the shape of the plan.

import lookfirst { Plan, Step, World }
import random
import ./helpers/work { time_needed }

const look = 0
const shift = 1
const reset = 2

// Every state is a goal. An action shows 0, or in a telling world whether the state is odd.
fn busy_world(states: [Int], is_telling: Bool) -> World<Int, Int, Int> {
  var world = World<Int, Int, Int>.new(states)
  for from in states {
    world.add(look, from, to: from, seen: if is_telling { from % 2 } else { 0 })
    world.add(shift, from, to: (from + 1) % states.size, seen: 0)
    world.add(reset, from, to: from % 2, seen: 0)
  }

  world
}

test "trimming takes little more work than checking, for plans of many shapes" {
  var rng = random.new(26)
  for _ in 0..40 {
    states = List.filled_by([2, 50, 2000][rng.below(3)], state => state)
    world = busy_world(states, is_telling: rng.below(2) == 0)
    (length, width) = [(3000, 2), (200, 200), (3, 20_000)][rng.below(3)]
    var steps = List.filled(length + 1, Step<Int, Int>.done)
    for at in 0..length {
      var branches = Map<Int, Size>()
      for seen in reverse 0..width { branches[seen] = min(at + 1 + rng.below(2), length) }
      steps[at] = :act([look, shift, reset][rng.below(3)], branches)
    }

    plan = try Plan.of(steps)
    checking = time_needed(() => (world.find_flaw(states, plan) catch _ { return false }) is none)
    trimming = time_needed(() => (world.trim(states, plan) catch _ { return false }) is :plan(_))
    expect trimming <= checking * 8
  }
}
