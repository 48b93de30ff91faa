import ./tests/helpers/answers { answer_text }
import ./tests/helpers/samples { text_world }

fn answer(lines: [Str], starts: [Text]) -> Text { answer_text(text_world(lines), starts) }

test "a plan looks before it takes an action that only some states allow" {
  expect answer(["look a a red", "look b b blue", "fix_a a ok -", "fix_b b ok -"], ["a", "b"])
    == "0: look (red -> 1, blue -> 2)\n1: fix_a (- -> 3)\n2: fix_b (- -> 3)\n3: done"
}

test "a plan doesn't look if one action mends everything" {
  expect answer(["look a a red", "look b b blue", "reset a ok -", "reset b ok -"], ["a", "b"])
    == "0: reset (- -> 1)\n1: done"
}

test "a plan doesn't look if it would do the same whatever it saw" {
  lines = [
    "look a a red", "look b b blue", "stop a c -", "stop b d -", "boot c ok -", "boot d ok -",
  ]
  expect answer(lines, ["a", "b"]) == "0: stop (- -> 1)\n1: boot (- -> 2)\n2: done"
}

test "a plan covers every outcome of an action" {
  expect answer(["boot off ok green", "boot off hung dark", "reset hung ok -"], ["off"])
    == "0: boot (dark -> 1, green -> 2)\n1: reset (- -> 2)\n2: done"
}

test "a plan that starts at the goal does nothing" { expect answer([], ["ok"]) == "0: done" }

test "a plan may leave the goal in order to learn where it is" {
  expect answer(["flip ok off -", "flip off off -", "boot off ok -"], ["ok", "off"])
    == "0: flip (- -> 1)\n1: boot (- -> 2)\n2: done"
}

test "states that look alike and need different actions are unresolved" {
  expect answer(["look a a red", "look b b red", "fix_a a ok -", "fix_b b ok -"], ["a", "b"])
    == "unresolved: a b"
}

test "only the starts that are to blame are reported" {
  lines = [
    "look a a red", "look b b blue", "look c c red", "fix_a a ok -", "fix_b b ok -", "fix_c c ok -",
  ]
  expect answer(lines, ["c", "b", "a"]) == "unresolved: c a"
  expect answer(lines, ["a", "brick", "b"]) == "unresolved: brick"
}

test "three states may be unresolved though any two have a plan" {
  lines = ["x a ok -", "x b ok -", "y b ok -", "y c ok -", "z c ok -", "z a ok -"]
  expect answer(lines, ["a", "b", "c"]) == "unresolved: a b c"
}

test "trying until it works isn't a plan" {
  expect answer(["retry a ok yes", "retry a a no"], ["a"]) == "unresolved: a"
}

test "passing through the goal without knowing it isn't a plan" {
  expect answer(["flip ok off -", "flip off ok -"], ["ok", "off"]) == "unresolved: ok off"
}

test "an action that may do lasting harm is avoided" {
  expect answer(["flash a ok -", "flash a brick smoke", "drain a b -", "boot b ok -"], ["a"])
    == "0: drain (- -> 1)\n1: boot (- -> 2)\n2: done"
}

test "a start or an outcome that's listed twice counts once" {
  expect answer(["fix a ok -", "fix a ok -"], ["a", "a"]) == "0: fix (- -> 1)\n1: done"
  expect answer([], ["a", "a"]) == "unresolved: a"
}

test "an empty list of starts is refused" {
  expect text_world([]).solve([]) fails :no_starts
  expect "{SolveError.no_starts}" == "there are no starting states"
}

test "a search that needs more than max_sets fails, and doesn't say that there's no plan" {
  world = text_world(["step a b -", "step b ok -"])
  expect world.solve(["a"], max_sets: 3) is :plan(_)
  expect world.solve(["a"], max_sets: 2) fails :too_many_sets(2)
  expect world.solve(["a"], max_sets: 0) fails :too_many_sets(0)
  expect "{SolveError.too_many_sets(2)}" == "no answer was found within max_sets, which is 2"
}

test "reaching max_sets while narrowing gives states that have no plan, and doesn't blame them all" {
  world = text_world(["x a ok -", "x b ok -", "y c ok -"])
  starts: List<Text> = ["a", "b", "c"]
  expect world.solve(starts, max_sets: 0) fails :too_many_sets(0)
  expect world.solve(starts, max_sets: 1) is :unresolved_among(states) and states == starts
  expect world.solve(starts, max_sets: 100) is :unresolved(states) and states == ["b", "c"]
  expect world.solve(starts) is :unresolved(states) and states == ["b", "c"]

  var limit = 1
  while world.solve(starts, limit) is :unresolved_among(_) { limit += 1 }
  for larger in limit..=100 { expect world.solve(starts, larger) is :unresolved(_) }
}

test "a group of one is fully narrowed, even with no sets to spare" {
  world = text_world(["x a ok -", "x b ok -", "y c ok -"])
  expect world.solve(["a", "brick", "b"], max_sets: 1) is :unresolved(states)
    and states == ["brick"]
}
