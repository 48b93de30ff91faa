import ./tests/helpers/answers { answer_text, cheapest_text }
import ./tests/helpers/samples { TextWorld, text_world }

test "the cheapest plan looks first, unless one action is just as cheap" {
  var world = text_world([
    "look hung hung amber",
    "look unplugged unplugged dark",
    "reboot hung ok -",
    "reboot 5",
    "plug_in unplugged ok green",
    "plug_in unplugged hung amber",
    "plug_in 3",
    "replace hung ok -",
    "replace unplugged ok -",
    "replace 240",
  ])
  starts: List<Text> = ["hung", "unplugged"]
  expect cheapest_text(world, starts) == """
    cheapest at 9
    0: look (dark -> 1, amber -> 2)
    1: plug_in (amber -> 2, green -> 3)
    2: reboot (- -> 3)
    3: done
    """
  expect world.solve(starts) is :plan(plan)
    and "{plan}" == "0: replace (- -> 1)\n1: done"
    and world.price(starts, plan) == :price(240)

  world.set_cost("replace", 9)
  expect cheapest_text(world, starts) == "cheapest at 9\n0: replace (- -> 1)\n1: done"
}

test "a mild fault doesn't get a slow repair because another is slower still" {
  world = text_world([
    "look a a a", "look b b b", "rebuild a ok -", "rebuild 100", "swap b ok -", "swap 50",
    "drain b c -", "drain 2", "restart c ok -", "restart 3",
  ])
  expect cheapest_text(world, ["a", "b"]) == """
    cheapest at 101
    0: look (b -> 1, a -> 3)
    1: drain (- -> 2)
    2: restart (- -> 4)
    3: rebuild (- -> 4)
    4: done
    """
  expect world.solve_cheapest(["a", "b"]) is :cheapest(plan, _)
    and world.price(["b"], plan) == :price(6)
}

fn pinged_server() -> TextWorld {
  var world = text_world([
    "ping up up reply",
    "ping down down timeout",
    "console up up reply",
    "console down down timeout",
    "console 10",
    "repair up ok -",
    "repair 25",
    "boot down ok -",
    "boot 2",
  ])
  world.set_cost_when_seen("ping", "timeout", 30)
  world.set_cost("ping", 2)
  world
}

test "what an observation costs counts only on its own branch" {
  var world = pinged_server()
  starts: List<Text> = ["up", "down"]
  :cheapest(pinging, price) = world.solve_cheapest(starts) else panic("there's a plan")
  expect pinging.start().action() == "ping" and price == 32

  world.set_cost("boot", 8)
  expect world.price(starts, pinging) == :price(38)
  expect world.solve_cheapest(starts) is :cheapest(plan, 35) and plan.start().action() == "console"
}

test "refused costs leave the price alone, and the largest ones add up exactly" {
  var world = pinged_server()
  expect world.set_cost("pnig", 1) fails :unlisted_action
  expect world.set_cost_when_seen("ping", "-", 1) fails :unlisted_observation
  expect world.set_cost("boot", 1_000_000_001) fails :out_of_range(_)
  expect world.solve_cheapest(["up", "down"]) is :cheapest(_, 32)

  for action in ["ping", "console", "repair", "boot"] { world.set_cost(action, 1_000_000_000) }
  world.set_cost_when_seen("ping", "timeout", 1_000_000_000)
  expect world.solve_cheapest(["up", "down"]) is :cheapest(_, 2_000_000_000)
}

test "free actions don't make a plan go round in a circle" {
  world = text_world([
    "flip a b -", "flip b a -", "flip 0", "retry a ok good", "retry a a bad", "retry 0",
    "fix a ok -", "fix b ok -", "fix 4",
  ])
  expect cheapest_text(world, ["a"]) == "cheapest at 4\n0: fix (- -> 1)\n1: done"
  expect cheapest_text(world, ["ok"]) == "cheapest at 0\n0: done"
  expect cheapest_text(world, ["ok"], max_sets: 1) == "cheapest at 0\n0: done"
}

test "a long free way is found, and a limit that hides it is owned up to" {
  var world = text_world(["jump c0 ok -", "jump 10"])
  for n in 0..5000 {
    world.add("step", from: "c{n}", to: if n == 4999 { "ok" } else { "c{n + 1}" }, seen: "-")
  }

  world.set_cost("step", 0)
  :cheapest(plan, price) = world.solve_cheapest(["c0"]) else panic("there's a plan")
  expect plan.depth() == 5000 and price == 0
  for max_sets in [100, 5000] {
    expect cheapest_text(world, ["c0"], max_sets) == "best so far at 10\n0: jump (- -> 1)\n1: done"
  }

  expect world.solve_cheapest(["c0"], max_sets: 5001) is :cheapest(_, 0)
  expect world.solve_cheapest(["c0"], max_sets: 0) fails :too_many_sets(0)

  world.set_cost("step", 1_000_000_000)
  expect world.price(["c0"], plan) == :price(5_000_000_000_000)
}

test "starts that have no plan get the ordinary search's answer" {
  world = text_world(["x a ok -", "x b ok -", "y c ok -"])
  expect cheapest_text(world, ["a", "b", "c"]) == "unresolved: b c"
  expect cheapest_text(world, ["a", "b", "c"], max_sets: 1) == "among: a b c"
  expect world.solve_cheapest([]) fails :no_starts
}

test "the best so far is the ordinary plan if that drops a look which the sets met would need" {
  world = text_world([
    "look a a red", "look b b blue", "stop a c -", "stop b d -", "boot c ok -", "boot d ok -",
  ])
  expect cheapest_text(world, ["a", "b"], max_sets: 6)
    == "best so far at 2\n0: stop (- -> 1)\n1: boot (- -> 2)\n2: done"
}

test "both searches give the same answers in a world with no goals" {
  var world = TextWorld.new([])
  world.add("step", from: "a", to: "b", seen: "-")
  world.add("step", from: "b", to: "a", seen: "-")
  cases: List<(List<Text>, Size?, Text)> = [
    (["a"], none, "unresolved: a"),
    (["a"], some(1), "unresolved: a"),
    (["a"], some(0), "no answer was found within max_sets, which is 0"),
    ([], some(0), "there are no starting states"),
  ]
  for (starts, max_sets, expected) in cases {
    expect answer_text(world, starts, max_sets) == expected
    expect cheapest_text(world, starts, max_sets) == expected
  }
}
