type Named = World<Text, Text, Text>

fn act(action: Text, branches: List<(Text, Size)>) -> Step<Text, Text> {
  :act(action, Map.of_pairs(branches))
}

fn plan_of(take steps: List<Step<Text, Text>>) -> Plan<Text, Text> {
  Plan.of(steps) else panic("the steps lead forward")
}

fn trimmed(world: Named, starts: [Text], plan: Plan<Text, Text>) -> Plan<Text, Text> {
  :plan(shorter) = world.trim(starts, plan) else panic("the plan has no flaw")
  shorter
}

fn router() -> Named {
  var world = Named.new(["ok"])
  world.add("look", from: "hung", to: "hung", seen: "amber")
  world.add("look", from: "unplugged", to: "unplugged", seen: "dark")
  world.add("reboot", from: "hung", to: "ok", seen: "green")
  world.add("plug in", from: "unplugged", to: "ok", seen: "green")
  world.add("plug in", from: "unplugged", to: "hung", seen: "amber")
  world.set_cost("reboot", 5)
  world.set_cost("plug in", 3)
  world
}

fn router_plan() -> Plan<Text, Text> {
  plan_of([
    act("look", [("dark", 1), ("amber", 2)]),
    act("plug in", [("amber", 2), ("green", 3)]),
    act("reboot", [("green", 3)]),
    :done,
  ])
}

test "a plan is unchanged if the starts need all of it" {
  expect "{trimmed(router(), ["hung", "unplugged"], router_plan())}" == "{router_plan()}"
}

test "a branch that no run takes goes, and so does a step that none reaches" {
  plan = plan_of([
    act("plug in", [("green", 4), ("smoke", 1), ("amber", 3)]),
    act("run away", [("-", 2)]),
    :done,
    act("reboot", [("green", 4)]),
    :done,
    act("wait", []),
  ])

  expect "{trimmed(router(), ["unplugged"], plan)}"
    == "0: plug in (green -> 2, amber -> 1)\n1: reboot (green -> 2)\n2: done"
}

test "a plan with a flaw isn't trimmed" {
  expect router().trim(["ok"], router_plan())
    == :flaw(Flaw { step: 0, state: "ok", reason: :not_allowed })
}

test "trimming to no starts is refused" {
  expect router().trim([], router_plan()) fails :no_starts
  _ = router().trim([], router_plan()) catch e { expect "{e}" == "there are no starting states" }
}
