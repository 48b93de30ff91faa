fn server() -> World<Text, Text, Text> {
  var world = World<Text, Text, Text>.new(["ok"])
  for action in ["ping", "console"] {
    world.add(action, from: "up", to: "up", seen: "reply")
    world.add(action, from: "down", to: "down", seen: "timeout")
  }

  world.add("boot", from: "down", to: "ok", seen: "-")
  world
}

test "an action costs 1 until it's given a cost, and then the last that it was given" {
  var world = server()
  expect world.cost("boot", "-") == 1
  for cost in [7, 0, 1_000_000_000] {
    world.set_cost("boot", cost)
    expect world.cost("boot", "-") == cost and world.cost("ping", "reply") == 1
  }
}

test "a cost for an observation applies instead of the action's, whichever came first" {
  var world = server()
  is_action_first = each(true, false)
  if is_action_first { world.set_cost("ping", 2) }
  world.set_cost_when_seen("ping", "timeout", 30)
  if not is_action_first { world.set_cost("ping", 2) }
  expect world.cost("ping", "timeout") == 30 and world.cost("ping", "reply") == 2
  expect world.cost("console", "timeout") == 1

  world.set_cost_when_seen("ping", "timeout", 0)
  expect world.cost("ping", "timeout") == 0
}

test "costs apply to outcomes that are listed later" {
  var world = server()
  world.set_cost("ping", 2)
  world.set_cost_when_seen("ping", "timeout", 30)
  world.add("ping", from: "busy", to: "busy", seen: "timeout")
  world.add("ping", from: "busy", to: "busy", seen: "late")
  expect world.cost("ping", "timeout") == 30 and world.cost("ping", "late") == 2
}

test "a cost that's out of range, or for what hasn't been listed, changes nothing" {
  var world = server()
  cost = each(-1, 1_000_000_001, Int.min_value(), Int.max_value())
  expect world.set_cost("boot", cost) fails :out_of_range(given) and given == cost
  expect world.set_cost_when_seen("boot", "-", cost) fails :out_of_range(_)
  expect world.set_cost("pnig", cost) fails :out_of_range(_)
  expect world.set_cost("pnig", 2) fails :unlisted_action
  expect world.set_cost_when_seen("pnig", "reply", 2) fails :unlisted_action
  expect world.set_cost_when_seen("ping", "-", 2) fails :unlisted_observation
  expect world == server()
}

test "a refusal says why" {
  expect "{CostError.out_of_range(-1)}" == "a cost has to be from 0 to 1000000000, and -1 isn't"
  expect "{CostError.unlisted_action}" == "no outcome listed so far has that action"
  expect "{CostError.unlisted_observation}"
    == "no outcome listed so far has that action with that observation"
}
