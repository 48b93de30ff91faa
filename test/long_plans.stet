// Trims very long and very wide plans, and prints how long each took beside checking it.

import lookfirst { Plan, Step, World }
import /tests/helpers/samples { TextWorld, act, plan_of, router }

// The router's plan, after taking this action many times.
fn long_plan(action: Text, count: Size = 100_000) -> Plan<Text, Text> {
  var steps = List.filled_by(count, at => act(action, [("dark", at + 1), ("amber", at + 1)]))
  steps.push(act("look", [("dark", count + 1), ("amber", count + 2)]))
  steps.push(act("plug in", [("amber", count + 2), ("green", count + 3)]))
  steps.push(act("reboot", [("green", count + 3)]))
  steps.push(:done)
  plan_of(steps)
}

fn expect_trimmed(
  name: Str,
  world: TextWorld,
  starts: [Text],
  plan: Plan<Text, Text>,
  expected: Str,
) {
  began = Clock.monotonic()
  if world.find_flaw(starts, plan) is not none { panic("the plan should work") }
  checked = Clock.monotonic()
  :plan(trimmed) = world.trim(starts, plan) else panic("the plan should be trimmed")
  taken = Clock.monotonic() - checked
  Console.print("{name}: {taken.ms()} ms, and {(checked - began).ms()} ms to check")
  if "{trimmed}" != expected { panic("the trimmed plan is wrong") }
  if taken > 10s { panic("trimming took over 10 seconds") }
}

// One step reads a code that names the fault, and each fault has a repair of its own.
fn trim_fault_codes(count: Size) {
  faults = List.filled_by(count, fault => "{fault}")
  var world = TextWorld.new(["ok"])
  var steps = [act("read", List.filled_by(count, at => (copy faults[at], Size(at + 1))))].list()
  for fault in faults {
    world.add("read", from: fault, to: fault, seen: fault)
    world.add("fix {fault}", from: fault, to: "ok", seen: "-")
    steps.push(act("fix {fault}", [("-", count + 1)]))
  }

  steps.push(:done)
  plan = plan_of(steps)
  expect_trimmed("every code", world, faults, plan, "{plan}")
  expect_trimmed("one code", world, ["7"], plan, "0: fix 7 (- -> 1)\n1: done")
}

// A reset brings 10,000 faults down to the router's two, ahead of 100,000 looks.
fn trim_after_reset() {
  faults = List.filled_by(10_000, fault => "f{fault}")
  var world = router()
  world.add("reset", from: "glitch", to: "ok", seen: "green")
  for at, fault in faults {
    world.add("look", from: fault, to: fault, seen: "amber")
    world.add(
      "reset",
      from: fault,
      to: if at % 2 == 0 { "hung" } else { "unplugged" },
      seen: "beep",
    )
  }

  var steps = copy long_plan("look", 100_001).steps
  steps[0] = act("reset", [("beep", 1), ("green", 100_004)])
  plan = plan_of(steps)
  expect_trimmed("after a reset", world, faults, plan, "{plan}".replace("1, green -> 100004", "1"))
}

fn main() {
  just_reboot = "0: reboot (green -> 1)\n1: done"
  looks = long_plan("look")
  expect_trimmed("known looks", router(), ["hung"], looks, just_reboot)
  expect_trimmed("needed looks", router(), ["hung", "unplugged"], looks, "{looks}")

  var world = router()
  world.add("toggle", from: "hung", to: "unplugged", seen: "dark")
  world.add("toggle", from: "unplugged", to: "hung", seen: "amber")
  var toggles = ""
  for at in 0..100_000 {
    toggles.add("{at}: toggle ({["dark", "amber"][at % 2]} -> {at + 1})\n")
  }

  toggles.add("100000: reboot (green -> 100001)\n100001: done")
  expect_trimmed("known changes", world, ["hung"], long_plan("toggle"), toggles)

  trim_fault_codes(200_000)
  trim_after_reset()
}
