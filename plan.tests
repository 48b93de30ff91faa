import ./tests/helpers/samples { act }

fn look_then_fix() -> Plan<Text, Text>? {
  Plan.of([act("look", [("red", 1), ("green", 2)]), act("fix", [("ok", 2)]), :done])
}

test "a run takes the branch for what it sees" {
  plan = try look_then_fix()
  var red = plan.start(), green = plan.start()
  expect red.action() == "look"
  red.observe("red")
  expect red.action() == "fix"
  red.observe("ok")
  expect red.action() is none

  green.observe("green")
  expect green.action() is none
}

test "an observation with no branch is refused, and the run stays where it was" {
  plan = try look_then_fix()
  var run = plan.start()
  expect run.observe("smoke") fails Unexpected { step: 0 }
  expect run.action() == "look"
  run.observe("green")
  expect run.observe("green") fails Unexpected { step: 2 }
  expect "{Unexpected { step: 2 }}" == "step 2 of the plan has no branch for what was observed"
}

test "a refusal partway through names that step, and the run can go on from it" {
  plan = try look_then_fix()
  var run = plan.start()
  run.observe("red")
  expect run.observe("green") fails Unexpected { step: 1 }
  expect run.action() == "fix"
  run.observe("ok")
  expect run.action() is none
}

test "steps that are missing, or that could repeat, aren't a plan" {
  expect Plan<Text, Text>.of([]) is none
  expect Plan.of([act("retry", [("ok", 1), ("no", 0)]), :done]) is none
  expect Plan.of([act("a", [("ok", 1)]), act("b", [("ok", 0)])]) is none
  expect Plan.of([act("a", [("ok", 2)]), :done]) is none
}

test "a plan's depth is its longest path" {
  expect (try look_then_fix()).depth() == 2
  expect (try Plan<Text, Text>.of([:done])).depth() == 0
}

test "a plan's depth counts a long branch that comes after a short one" {
  look = act("look", each([("green", 1), ("red", 2)], [("red", 2), ("green", 1)]))
  plan = try Plan.of([look, :done, act("stop", [("ok", 3)]), act("boot", [("ok", 4)]), :done])
  expect plan.depth() == 3
}

test "a plan prints a line for each step" {
  expect "{try look_then_fix()}" == "0: look (red -> 1, green -> 2)\n1: fix (ok -> 2)\n2: done"
}

test "a long plan prints every step, and every branch in the order that it was listed" {
  look = act("look", [("red", 30), ("amber", 1), ("green", 12), ("dark", 1)])
  var steps = [look, act("wait", [])].list()
  steps.grow_to(31, :done)
  var expected = "0: look (red -> 30, amber -> 1, green -> 12, dark -> 1)\n1: wait ()"
  for at in 2..=30 { expected.add("\n{at}: done") }
  expect "{try Plan.of(steps)}" == expected
}
