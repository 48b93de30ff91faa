// A short plan is found within 1,000 sets, and 100 more for each that's within its depth of the
// starts, however tempting the wrong turns are.

import lookfirst { World }
import random
import ./helpers/puzzles { Puzzle, members, random_puzzle, random_starts, world_of }
import ./helpers/samples { TextWorld }

// A tweak leaves any of 10 states out of 30, which can be shuffled into millions of other sets and
// never told apart. Each is one action from the goal, so all of those sets look easy.
fn tempting_world(tweakable: [Text]) -> TextWorld {
  var world = TextWorld.new(["ok"])
  for from in tweakable {
    for n in 0..10 { world.add("tweak", from, to: "m{n}", seen: "-") }
  }

  for n in 0..30 {
    world.add("fix{n}", from: "m{n}", to: "ok", seen: "-")
    world.add("rotate", from: "m{n}", to: "m{(n + 1) % 30}", seen: "-")
    world.add("swap", from: "m{n}", to: "m{if n < 2 { 1 - n } else { n }}", seen: "-")
  }

  world
}

// Adds an action that leaves any of 12 states, each of which is `count` resets from the goal.
fn add_way_out(
  edit world: TextWorld,
  from: Str,
  action: Str,
  prefix: Str,
  reset: Str,
  count: Int = 1,
) {
  for n in 0..12 {
    var state = "{prefix}{n}"
    world.add(action, from, to: state, seen: "-")
    for done in 1..=count {
      next: Text = if done == count { "ok" } else { "{prefix}{n}.{done}" }
      world.add(reset, from: state, to: next, seen: "-")
      state = next
    }
  }
}

test "a two-step plan is found though a useless action looks better" {
  var world = tempting_world(["s"])
  add_way_out(edit world, "s", "reboot", "r", "reset")
  for max_sets in [some(Size(1500)), none] {
    expect world.solve(["s"], max_sets) is :plan(plan)
      and "{plan}" == "0: reboot (- -> 1)\n1: reset (- -> 2)\n2: done"
  }
}

test "a plan is found though it looks worse for several steps" {
  var world = tempting_world(["s"])
  add_way_out(edit world, "s", "reboot", "r", "reset", count: 4)
  expect world.solve(["s"], max_sets: 2500) is :plan(plan) and "{plan}" == """
    0: reboot (- -> 1)
    1: reset (- -> 2)
    2: reset (- -> 3)
    3: reset (- -> 4)
    4: reset (- -> 5)
    5: done
    """
}

test "a plan is found though each of its branches has a wrong turn" {
  var world = tempting_world(["s", "red", "blue"])
  for color in ["red", "blue"] {
    world.add("reboot", from: "s", to: color, seen: color)
    add_way_out(edit world, color, "flash", color, "reset_{color}")
  }

  expect world.solve(["s"], max_sets: 2000) is :plan(plan) and plan.depth() == 3
}

test "the cheapest plan is found beside the wrong turn, even if shuffling is free" {
  var world = tempting_world(["s"])
  add_way_out(edit world, "s", "reboot", "r", "reset")
  if each(false, true) {
    for action in ["rotate", "swap"] { world.set_cost(action, 0) }
  }

  for max_sets in [some(Size(1500)), none] {
    expect world.solve_cheapest(["s"], max_sets) is :cheapest(plan, 2)
      and "{plan}" == "0: reboot (- -> 1)\n1: reset (- -> 2)\n2: done"
  }
}

test "a mild fault's wrong turn isn't followed just because a severe fault leaves time for it" {
  var world = tempting_world(["mild"])
  for fault in ["mild", "severe"] {
    world.add("look", from: fault, to: fault, seen: fault)
    add_way_out(edit world, fault, "mend_{fault}", fault, "reset")
  }

  world.set_cost("mend_severe", 1_000_000)
  expect world.solve_cheapest(["mild", "severe"], max_sets: 2500) is :cheapest(_, 1_000_002)
}

test "a free wrong turn is given up once another outcome of its action proves dear" {
  // The other outcome looks cheap for 50 steps, and then needs a costly look.
  var world = tempting_world(["s"])
  add_way_out(edit world, "s", "reboot", "r", "reset")
  for lane in ["a", "b"] {
    world.add("tweak", from: "s", to: "{lane}0", seen: "smoke")
    for at in 0..50 { world.add("walk", "{lane}{at}", "{lane}{at + 1}", seen: "-") }
    world.add("look", from: "{lane}50", to: "{lane}50", seen: lane)
    world.add("leave_{lane}", from: "{lane}50", to: "ok", seen: "-")
  }

  for action in ["tweak", "rotate", "swap", "walk"] { world.set_cost(action, 0) }
  world.set_cost("look", 5)
  expect world.solve_cheapest(["s"], max_sets: 2500) is :cheapest(_, 2)
}

// Returns the sets that may follow each action that's allowed in all of these states. This and the
// next two are a slow model of the rule, and use nothing of the search's.
fn choices(world: TextWorld, states: [Text]) -> List<List<List<Text>>> {
  moves = world.moves.get(states[0]) else return []
  var found = List<List<List<Text>>>()
  for action, _ in moves {
    if states.any(state => world.outcomes(state, action).is_empty()) { continue }
    var after = Map<Text, Set<Text>>()
    for state in states {
      for outcome in world.outcomes(state, action) {
        after.get_or_insert(outcome.seen, Set()).add(outcome.state)
      }
    }

    found.push(after.map((_, set) => set.keys().sorted()))
  }

  found
}

fn has_plan_within(world: TextWorld, states: [Text], depth: Int) -> Bool {
  if states.all(state => world.is_goal(state)) { return true }
  depth > 0
    and choices(world, states)
      .any(sets => sets.all(next => has_plan_within(world, next, depth - 1)))
}

fn count_sets_within(world: TextWorld, start: Text, depth: Int) -> Size {
  var sets = Set<List<Text>>.of([[start]])
  for _ in 0..depth {
    for states in sets.keys() {
      for after in choices(world, states) { sets.extend(after) }
    }
  }

  sets.size
}

// Adds a way from "s" to the goal through a puzzle, whose every state has 12 copies that look
// alike.
fn add_puzzle(edit world: TextWorld, puzzle: Puzzle, starts: [Int]) {
  for n in 0..12 {
    for start in starts {
      world.add("reboot", from: "s", to: "p{start}.{n}", seen: "-")
    }

    for rule in puzzle.rules {
      world.add("{rule.action}", "p{rule.from}.{n}", "p{rule.to}.{n}", "{rule.seen}")
    }

    for goal in members(puzzle.goals) { world.add("reset", "p{goal}.{n}", to: "ok", seen: "-") }
  }
}

// Adds a wrong turn from "s" through `length` sets of `width` states. One more action then leads to
// any of 11,175 pairs, which look easy and have no plan.
fn add_wide_turn(edit world: TextWorld, length: Int, width: Int) {
  for lane in 0..width {
    var state: Text = "s"
    for at in 0..length {
      world.add("walk", from: state, to: "w{lane}.{at}", seen: "-")
      state = "w{lane}.{at}"
    }

    world.add("scatter", from: state, to: "x0", seen: "0 1")
  }

  for high in 0..150 {
    world.add("mend{high}", from: "x{high}", to: "ok", seen: "-")
    for low in 0..high {
      for n in [low, high] {
        world.add("scatter", "w0.{length - 1}", "x{n}", "{low} {high}")
      }
    }
  }
}

test "a random plan among wrong turns is found within the sets that its depth allows" {
  set_time_limit(120s)
  var rng = random.new(12), long_searches = 0, deep_plans = 0
  for _ in 0..300 {
    puzzle = random_puzzle(edit rng)
    starts = random_starts(puzzle, edit rng)
    if world_of(puzzle).solve(starts) is not :plan(_) { continue }
    tweakable = members(rng.below(1 << puzzle.state_count))
      .flat_map(state => List.filled_by(12, n => "p{state}.{n}"))
    var world = tempting_world(if rng.below(4) == 0 { tweakable } else { tweakable + ["s"] })
    add_puzzle(edit world, puzzle, starts)
    var depth = 0
    while not has_plan_within(world, ["s"], depth) { depth += 1 }

    // The pairs are just too far away to count. The way to them looks either best or worst of all.
    if rng.below(2) == 0 {
      add_wide_turn(edit world, length: depth, width: [1, 100][rng.below(2)])
    }

    max_sets = 1000 + 100 * count_sets_within(world, "s", depth)
    :plan(plan) = world.solve(["s"], max_sets) else panic("the model found a plan")
    expect world.solve(["s"]) is :plan(unlimited) and "{unlimited}" == "{plan}"

    if depth >= 5 { deep_plans += 1 }
    _ = world.solve(["s"], max_sets: 1000) catch :too_many_sets(_) { long_searches += 1 }
  }

  expect long_searches >= 100 and deep_plans >= 20
}

test "narrowing isn't held up by a wrong turn either" {
  var world = tempting_world(["s"])
  add_way_out(edit world, "s", "reboot", "r", "reset")
  for from in ["t", "u"] { world.add("plug in", from, to: "ok", seen: "-") }

  // It searches from s alone twice, and its other searches are small.
  expect world.solve(["t", "u", "s"], max_sets: 2 * 1500 + 10) is :unresolved(states)
    and states == ["u", "s"]
}
