test "an action has the outcomes that were listed for it, in that state alone" {
  var world = World<Text, Text, Text>.new(["ready"])
  world.add("reboot", from: "hung", to: "ready", seen: "green")
  world.add("reboot", from: "hung", to: "hung", seen: "dark")

  expect world.outcomes("hung", "reboot").map(outcome => outcome.state) == ["ready", "hung"]
  expect world.outcomes("hung", "reboot").map(outcome => outcome.seen) == ["green", "dark"]
  expect world.outcomes("hung", "wipe").is_empty()
  expect world.outcomes("ready", "reboot").is_empty()
  expect world.is_goal("ready") and not world.is_goal("hung")
}
