// A short plan is found within 1,000 sets, and 100 more for each that's within its depth of the
// starts, however tempting the wrong turns are.

import lookfirst { World }

type Named = World<Text, Text, Text>

// A tweak leaves any of 10 states out of 30, which can be shuffled into millions of other sets and
// never told apart. Each is one action from the goal, so all of those sets look easy.
fn tempting_world(tweakable: [Text]) -> Named {
  var world = Named.new(["ok"])
  for from in tweakable {
    for n in 0..10 { world.add("tweak", from, to: "m{n}", seen: "-") }
  }

  for n in 0..30 {
    world.add("fix{n}", from: "m{n}", to: "ok", seen: "-")
    world.add("rotate", from: "m{n}", to: "m{(n + 1) % 30}", seen: "-")
    world.add("swap", from: "m{n}", to: "m{if n < 2 { 1 - n } else { n }}", seen: "-")
  }

  world
}

// Adds an action that leaves any of 12 states, each of which is `count` resets from the goal.
fn add_way_out(edit world: Named, from: Str, action: Str, prefix: Str, reset: Str, count: Int = 1) {
  for n in 0..12 {
    var state = "{prefix}{n}"
    world.add(action, from, to: state, seen: "-")
    for done in 1..=count {
      next: Text = if done == count { "ok" } else { "{prefix}{n}.{done}" }
      world.add(reset, from: state, to: next, seen: "-")
      state = next
    }
  }
}

test "a two-step plan is found though a useless action looks better" {
  var world = tempting_world(["s"])
  add_way_out(edit world, "s", "reboot", "r", "reset")
  for max_sets in [some(Size(1500)), none] {
    expect world.solve(["s"], max_sets) is :plan(plan)
      and "{plan}" == "0: reboot (- -> 1)\n1: reset (- -> 2)\n2: done"
  }
}

test "a plan is found though it looks worse for several steps" {
  var world = tempting_world(["s"])
  add_way_out(edit world, "s", "reboot", "r", "reset", count: 4)
  expect world.solve(["s"], max_sets: 2500) is :plan(plan) and "{plan}" == """
    0: reboot (- -> 1)
    1: reset (- -> 2)
    2: reset (- -> 3)
    3: reset (- -> 4)
    4: reset (- -> 5)
    5: done
    """
}

test "a plan is found though each of its branches has a wrong turn" {
  var world = tempting_world(["s", "red", "blue"])
  for color in ["red", "blue"] {
    world.add("reboot", from: "s", to: color, seen: color)
    add_way_out(edit world, color, "flash", color, "reset_{color}")
  }

  expect world.solve(["s"], max_sets: 2000) is :plan(plan) and plan.depth() == 3
}
