import ./tests/helpers/samples { act, plan_of }

// A reset mends a hung device. A lamp shows whether it's hung, and may be dim if it isn't.
fn device() -> World<Text, Text, Text> {
  var world = World<Text, Text, Text>.new(["ready"])
  world.add("look", from: "hung", to: "hung", seen: "dark")
  world.add("look", from: "ready", to: "ready", seen: "bright")
  world.add("look", from: "ready", to: "ready", seen: "dim")
  world.add("reset", from: "hung", to: "ready", seen: "beep")
  world
}

fn flaw_in(take steps: List<Step<Text, Text>>) -> Flaw<Text, Text>? {
  device().find_flaw(["ready", "hung"], plan_of(steps))
}

test "a plan that looks first has no flaw" {
  look = act("look", [("dark", 1), ("bright", 2), ("dim", 2)])
  expect flaw_in([look, act("reset", [("beep", 2)]), :done]) is none
}

test "a plan can't stop while it may be short of a goal" {
  expect flaw_in([:done]) == Flaw { step: 0, state: "hung", reason: :not_a_goal }
}

test "a plan can't take an action that only some of the possible states allow" {
  expect flaw_in([act("reset", [("beep", 1)]), :done])
    == Flaw { step: 0, state: "ready", reason: :not_allowed }
}

test "a plan needs a branch for every outcome" {
  expect flaw_in([act("look", [("dark", 1), ("bright", 2)]), act("reset", [("beep", 2)]), :done])
    == Flaw { step: 0, state: "ready", reason: :no_branch("dim") }
}

test "the observation that's named is the one with no branch, wherever it was listed" {
  expect flaw_in([act("look", [("dark", 1), ("dim", 2)]), act("reset", [("beep", 2)]), :done])
    == Flaw { step: 0, state: "ready", reason: :no_branch("bright") }
}

test "a step that two branches share has to work for both" {
  look = act("look", [("dark", 1), ("bright", 2), ("dim", 1)])
  expect flaw_in([look, act("reset", [("beep", 2)]), :done])
    == Flaw { step: 1, state: "ready", reason: :not_allowed }
}

test "a check with no starts is refused, whatever the plan" {
  world = World<Text, Text, Text>.new(["ok"])
  steps: List<Step<Text, Text>> = if each(true, false) {
    [:done]
  } else {
    [act("wipe", [("-", 1)]), :done]
  }

  plan = try Plan.of(steps)
  expect world.find_flaw([], plan) fails :no_starts
  _ = world.find_flaw([], plan) catch e { expect "{e}" == "there are no starting states" }
}

test "one start is enough for a check" {
  world = World<Text, Text, Text>.new(["ok"])
  plan = try Plan<Text, Text>.of([:done])
  expect world.find_flaw(["ok"], plan) is none
  expect world.find_flaw(["a"], plan) == Flaw { step: 0, state: "a", reason: :not_a_goal }
}
