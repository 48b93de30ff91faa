// Free actions that lead round in a circle mustn't make the cheapest plan much harder to find.

import lookfirst { World }
import random
import ./helpers/work { time_needed }

// A stage, a lane that the script can't see without looking, and how far round a pause it is.
type Place = (Int, Int, Int)

const ok = (-1, 0, 0)
const aside = (-2, 0, 0)

type Circle = pause | long_pause | pause_with_two_outcomes | step_back

data Corridor {
  length: Int,
  circle: Circle,
  lanes: Int,  // With two, the last step is dearer than it looks, since it needs a look.
  has_side_branches: Bool,
  can_jump_while_paused: Bool,
  seed: u64,  // This orders each state's actions.
}

fn random_corridor(edit rng: random.Rng, length: Int) -> Corridor {
  Corridor {
    length,
    circle: Circle.all[rng.below(4)],
    lanes: 1 + rng.below(2),
    has_side_branches: rng.below(2) == 0,
    can_jump_while_paused: rng.below(2) == 0,
    seed: u64(rng.below(1000)),
  }
}

// Returns each outcome at one stage of one lane, as the arguments of `World.add`.
fn Corridor.outcomes(self, at: Int, lane: Int) -> List<(Text, Place, Place, Int)> {
  here = (at, lane, 0)
  paused = (at, lane, 1)
  other = (at, lane, 2)
  var outcomes: List<(Text, Place, Place, Int)> = match @circle {
    :pause => [("pause", here, paused, 0), ("resume", paused, here, 0)]
    :long_pause => [
      ("pause", here, paused, 0),
      ("pause", paused, other, 0),
      ("resume", other, here, 0),
    ]
    :pause_with_two_outcomes => [
      ("pause", here, paused, 0),
      ("resume", paused, here, 0),
      ("pause", here, other, 1),
      ("resume", other, here, 0),
    ]
    :step_back => [("back", here, (max(at - 1, 0), lane, 0), 0)]
  }

  outcomes.push(("jump", here, ok, 0))
  if @can_jump_while_paused {
    for from in [paused, other] { outcomes.push(("jump", from, ok, 0)) }
  }

  if at == @length {
    outcomes.push(("look", here, here, lane))
    outcomes.push(("leave {lane}", here, ok, 0))
  } else {
    outcomes.push(("step", here, (at + 1, lane, 0), 0))
    if @has_side_branches { outcomes.push(("step", here, aside, 1)) }
  }

  var rng = random.new(@seed)
  rng.shuffle(edit outcomes)
  outcomes
}

fn Corridor.time_to_solve(self, circle_cost: Int) -> Duration {
  var world = World<Place, Text, Int>.new([ok])
  world.add("leave 0", from: aside, to: ok, seen: 0)
  for at in 0..=@length {
    for lane in 0..@lanes {
      for (action, from, to, seen) in @outcomes(at, lane) { world.add(action, from, to, seen) }
    }
  }

  world.set_cost("jump", 1_000_000)
  for action in if @circle is :step_back { ["step", "back"] } else { ["pause", "resume"] } {
    world.set_cost(action, circle_cost)
  }

  starts = List.filled_by(@lanes, lane => (0, lane, 0))
  time_needed(() => {
    :cheapest(plan, price) =
      (world.solve_cheapest(starts) catch _ { return false }) else return false
    price == @length * world.cost("step", 0) + @lanes and plan.depth() == @length + @lanes
  })
}

test "circles of many kinds take little more work when they're free than when they cost 1" {
  set_time_limit(120s)
  var rng = random.new(26)
  for _ in 0..20 {
    corridor = random_corridor(edit rng, length: 2000)
    expect corridor.time_to_solve(circle_cost: 0) <= corridor.time_to_solve(circle_cost: 1) * 8
  }
}

test "free pauses don't lead the search down dear side roads, or make a larger limit worse" {
  length = 2000
  var world = World<Place, Text, Int>.new([ok])
  for at in 0..length {
    here = (at, 0, 0)
    world.add("step", from: here, to: if at + 1 < length { (at + 1, 0, 0) } else { ok }, seen: 0)
    world.add("pause", from: here, to: (at, 0, 1), seen: 0)
    world.add("resume", from: (at, 0, 1), to: here, seen: 0)
    world.add("jump", from: here, to: ok, seen: 0)
    for lane in 0..4 {
      world.add("stray", from: (at, lane, 0), to: (at, (lane + 1) % 4, 0), seen: 0)
    }
  }

  world.set_cost("jump", 1_000_000)
  for action in ["pause", "resume"] { world.set_cost(action, 0) }

  // It has to meet the goal, each stage, its pause, and the beginning of its side road.
  needed = 1 + 3 * length
  for max_sets in [needed / 2, needed - 10] {
    expect world.solve_cheapest([(0, 0, 0)], max_sets) is :best_so_far(_, 2000)
  }

  expect world.solve_cheapest([(0, 0, 0)], max_sets: needed) is :cheapest(_, 2000)
}
