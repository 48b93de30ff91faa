// Large worlds that are easy, and so mustn't take much time or memory. A test fails if its work
// goes over the limits that it's given.

import lookfirst { Plan, Step, World }
import tasks { Limits }

test "checking a long plan from many starts takes little memory" {
  // Counting down far enough gets to 0 from anywhere.
  count = 1500
  var world = World<Int, Int, Int>.new([0])
  for state in 0..count { world.add(0, from: state, to: max(state - 1, 0), seen: 0) }
  var steps = List.filled_by(count, at => Step<Int, Int>.act(0, Map.of_pairs([(0, Size(at + 1))])))
  steps.push(:done)
  plan = try Plan.of(steps)
  starts = List.filled_by(count, state => state)

  flaw = tasks.isolated(limits: Limits { memory: 4 << 20 }, () => world.find_flaw(starts, plan))
  expect flaw is none
}
