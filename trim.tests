import ./tests/helpers/samples {
  TextWorld, act, plan_of, router, runbook, runbook_world, text_world,
}

fn trimmed(world: TextWorld, starts: [Text], plan: Plan<Text, Text>) -> Plan<Text, Text> {
  :plan(shorter) = world.trim(starts, plan) else panic("the plan has no flaw")
  shorter
}

fn router_plan() -> Plan<Text, Text> {
  plan_of([
    act("look", [("dark", 1), ("amber", 2)]),
    act("plug in", [("amber", 2), ("green", 3)]),
    act("reboot", [("green", 3)]),
    :done,
  ])
}

test "a plan is unchanged if the starts need all of it" {
  expect "{trimmed(router(), ["hung", "unplugged"], router_plan())}" == "{router_plan()}"
}

test "a branch that no run takes goes, and so does a step that none reaches" {
  plan = plan_of([
    act("plug in", [("green", 4), ("smoke", 1), ("amber", 3)]),
    act("run away", [("-", 2)]),
    :done,
    act("reboot", [("green", 4)]),
    :done,
    act("wait", []),
  ])

  expect "{trimmed(router(), ["unplugged"], plan)}"
    == "0: plug in (green -> 2, amber -> 1)\n1: reboot (green -> 2)\n2: done"
}

test "a look goes if the starts say what it will show" {
  expect "{trimmed(router(), ["hung"], router_plan())}" == "0: reboot (green -> 1)\n1: done"
}

test "a trimmed plan doesn't pay for the look, and the original is unchanged" {
  original = router_plan()
  plan = trimmed(router(), ["unplugged"], original)
  expect "{plan}" == "0: plug in (amber -> 1, green -> 2)\n1: reboot (green -> 2)\n2: done"
  expect router().price(["unplugged"], plan) == :price(8)
  expect router().price(["unplugged"], original) == :price(9)
}

test "a plan with a flaw isn't trimmed" {
  expect router().trim(["ok"], router_plan())
    == :flaw(Flaw { step: 0, state: "ok", reason: :not_allowed })
}

test "trimming to no starts is refused" {
  expect router().trim([], router_plan()) fails :no_starts
  _ = router().trim([], router_plan()) catch e { expect "{e}" == "there are no starting states" }
}

test "nothing is left to do from a goal, and a look that only ever had one branch stays" {
  var world = router()
  world.add("look", from: "ok", to: "ok", seen: "green")
  reboot = act("reboot", [("green", 2)])
  plan = plan_of([act("look", [("amber", 1), ("green", 2)]), reboot, :done])
  expect "{trimmed(world, ["ok"], plan)}" == "0: done"

  one_branch = plan_of([act("look", [("amber", 1)]), reboot, :done])
  expect "{trimmed(world, ["hung"], one_branch)}" == "{one_branch}"
}

fn three_faults_trimmed(starts: [Text]) -> Text {
  var world = TextWorld.new(["ok"])
  for fault in ["a", "b", "c"] {
    world.add("light", from: fault, to: fault, seen: if fault == "a" { "red" } else { "blue" })
    world.add("read", from: fault, to: fault, seen: fault)
    world.add("fix {fault}", from: fault, to: "ok", seen: "-")
  }

  plan = plan_of([
    act("light", [("red", 1), ("blue", 1)]),
    act("read", [("c", 4), ("a", 2), ("b", 3)]),
    act("fix a", [("-", 5)]),
    act("fix b", [("-", 5)]),
    act("fix c", [("-", 5)]),
    :done,
  ])

  "{trimmed(world, starts, plan)}"
}

test "two branches to one place stay, and the step there keeps what either can take" {
  expect three_faults_trimmed(["a", "c"]) == """
    0: light (red -> 1, blue -> 1)
    1: read (c -> 3, a -> 2)
    2: fix a (- -> 4)
    3: fix c (- -> 4)
    4: done
    """
}

test "a plan whose first step goes begins where that led" {
  expect three_faults_trimmed(["b", "c"])
    == "0: read (c -> 2, b -> 1)\n1: fix b (- -> 3)\n2: fix c (- -> 3)\n3: done"
}

test "several steps in a row can go, and a start that's listed twice counts once" {
  expect three_faults_trimmed(["c", "c"]) == "0: fix c (- -> 1)\n1: done"
}

test "a branch to a step that goes leads where that did, even past a step that stays" {
  var world = router()
  world.add("log", from: "ok", to: "ok", seen: "-")
  plan = plan_of([
    act("plug in", [("amber", 1), ("green", 2)]),
    act("look", [("dark", 2), ("amber", 3)]),
    act("log", [("-", 4)]),
    act("reboot", [("green", 4)]),
    :done,
  ])

  expect "{trimmed(world, ["unplugged"], plan)}"
    == "0: plug in (amber -> 2, green -> 1)\n1: log (- -> 3)\n2: reboot (green -> 3)\n3: done"
}

test "a repair stays even if it's known what it will show" {
  var world = router()
  world.add("look", from: "corrupt", to: "corrupt", seen: "amber")
  world.add("reboot", from: "corrupt", to: "corrupt", seen: "amber")
  world.add("reflash", from: "corrupt", to: "ok", seen: "green")
  plan = plan_of([
    act("look", [("amber", 1), ("green", 3)]),
    act("reboot", [("amber", 2), ("green", 3)]),
    act("reflash", [("green", 3)]),
    :done,
  ])

  expect "{trimmed(world, ["hung"], plan)}" == "0: reboot (green -> 1)\n1: done"

  // From here the same reboot changes nothing, so it's only a look.
  expect "{trimmed(world, ["corrupt"], plan)}" == "0: reflash (green -> 1)\n1: done"
}

test "a step that changes the state stays, with just the branch that's taken" {
  var world = TextWorld.new(["ok"])
  world.add("drain", from: "busy", to: "idle", seen: "drained")
  world.add("restart", from: "idle", to: "ok", seen: "clean")
  if each(true, false) {
    world.add("restart", from: "busy", to: "ok", seen: "lost work")
  }

  plan =
    plan_of([act("drain", [("drained", 1), ("down", 2)]), act("restart", [("clean", 2)]), :done])
  expect "{trimmed(world, ["busy"], plan)}"
    == "0: drain (drained -> 1)\n1: restart (clean -> 2)\n2: done"
}

test "such a step stays even if the plan would work without it" {
  var world = router()
  world.add("dump", from: "hung", to: "dumped", seen: "deadlock")
  world.add("reboot", from: "dumped", to: "ok", seen: "green")
  plan =
    plan_of([act("dump", [("deadlock", 1), ("fine", 2)]), act("reboot", [("green", 2)]), :done])
  expect "{trimmed(world, ["hung"], plan)}"
    == "0: dump (deadlock -> 1)\n1: reboot (green -> 2)\n2: done"
}

test "so does what's only there to deal with such a step's effects" {
  var world = router()
  for to in ["hung", "unplugged"] { world.add("tug cable", from: "hung", to, seen: "loose") }
  plan = plan_of([
    act("tug cable", [("loose", 1), ("firm", 4)]),
    act("look", [("dark", 2), ("amber", 3)]),
    act("plug in", [("amber", 3), ("green", 4)]),
    act("reboot", [("green", 4)]),
    :done,
  ])

  expect "{trimmed(world, ["hung"], plan)}" == "{plan}".replace(", firm -> 4", "")
}

test "a quick repair stays, though the last resort would do without it" {
  world = runbook_world()
  plan = runbook()
  expect "{trimmed(world, ["hung"], plan)}" == """
    0: reboot (sent -> 1)
    1: ping (reply -> 3, timeout -> 2)
    2: reimage (- -> 3)
    3: done
    """
  expect "{trimmed(world, ["off"], plan)}" == "0: power (- -> 1)\n1: done"
}

test "a reset that spares one of two swaps stays, so the price doesn't rise" {
  var world = TextWorld.new(["ok"])
  world.add("reset", from: "ok", to: "ok", seen: "idle")
  for (disk, other) in [("a", "b"), ("b", "a")] {
    world.add("reset", from: "both", to: disk, seen: "sent")
    for state in ["both", "a", "b", "ok"] {
      seen = if state == "both" or state == disk { "bad" } else { "good" }
      world.add("test {disk}", from: state, to: state, seen)
    }

    world.add("swap {disk}", from: "both", to: other, seen: "-")
    world.add("swap {disk}", from: disk, to: "ok", seen: "-")
    world.set_cost("swap {disk}", 60)
  }

  plan = plan_of([
    act("reset", [("sent", 1), ("idle", 5)]),
    act("test a", [("bad", 2), ("good", 3)]),
    act("swap a", [("-", 3)]),
    act("test b", [("bad", 4), ("good", 5)]),
    act("swap b", [("-", 5)]),
    :done,
  ])

  shorter = trimmed(world, ["both"], plan)
  expect world.price(["both"], shorter) == :price(63)
  expect "{shorter}" == "{plan}".replace(", idle -> 5", "")
}

test "a busy server is still drained before it's restarted" {
  var world = TextWorld.new(["ok"])
  world.add("drain", from: "busy", to: "idle", seen: "drained")
  for from in ["busy", "idle"] { world.add("restart", from, to: "ok", seen: "-") }
  restart = each(act("restart", [("-", 2)]), act("restart", [("-", 2), ("amber", 2)]))
  plan = plan_of([act("drain", [("drained", 1), ("green", 2)]), restart, :done])
  expect "{trimmed(world, ["busy"], plan)}"
    == "0: drain (drained -> 1)\n1: restart (- -> 2)\n2: done"
}

test "a step that exchanges two states stays, though the same two are possible after it" {
  world = text_world(["flip a b click", "flip b a click", "reset a ok -", "reset b ok -"])
  plan = plan_of([act("flip", [("click", 1), ("jam", 2)]), act("reset", [("-", 2)]), :done])
  expect "{trimmed(world, ["a", "b"], plan)}" == "0: flip (click -> 1)\n1: reset (- -> 2)\n2: done"
}
