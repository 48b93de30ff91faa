import ./tests/helpers/samples { act, plan_of, text_world }

fn two_faults() -> World<Text, Text, Text> {
  var world = World<Text, Text, Text>.new(["ok"])
  for state in ["a", "b"] { world.add("look", from: state, to: state, seen: state) }
  for (action, from, to, cost) in [
    ("rebuild", "a", "ok", 100),
    ("drain", "b", "c", 2),
    ("restart", "c", "ok", 3),
  ] {
    world.add(action, from, to, seen: "-")
    world.set_cost(action, cost)
  }

  world
}

fn look_first() -> Plan<Text, Text> {
  plan_of([
    act("look", [("a", 1), ("b", 2)]),
    act("rebuild", [("-", 4)]),
    act("drain", [("-", 3)]),
    act("restart", [("-", 4)]),
    :done,
  ])
}

test "a price counts only the branches that the starts can reach" {
  expect two_faults().price(["a", "b"], look_first()) == :price(101)
  expect two_faults().price(["b"], look_first()) == :price(6)
}

test "a price doesn't add up two costs that no one run pays" {
  var world = text_world(["try s a x", "try s b y", "fix a ok quick", "fix b ok slow"])
  world.set_cost_when_seen("try", "x", 50)
  world.set_cost_when_seen("fix", "slow", 30)
  plan = plan_of([act("try", [("x", 1), ("y", 1)]), act("fix", [("quick", 2), ("slow", 2)]), :done])
  expect world.price(["s"], plan) == :price(51)
}

test "a plan with a flaw has no price" {
  expect two_faults().price(["c"], look_first())
    == :flaw(Flaw { step: 0, state: "c", reason: :not_allowed })
}

test "pricing from no starts is refused" {
  expect two_faults().price([], look_first()) fails :no_starts
  _ = two_faults().price([], look_first()) catch e {
    expect "{e}" == "there are no starting states"
  }
}
