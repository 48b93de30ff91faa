// The claims here would hold of a script that always said it had recovered. These show that it
// notices each way of failing.

import ./tests/helpers/samples { plan_of }

// A reboot may mend a hung device, or leave it hung.
fn device() -> World<Text, Text, Text> {
  var world = World<Text, Text, Text>.new(["ready"])
  world.add("reboot", from: "hung", to: "ready", seen: "green")
  world.add("reboot", from: "hung", to: "hung", seen: "dark")
  world
}

fn reboot_once(expected: [Text]) -> Plan<Text, Text> {
  plan_of([:act("reboot", Map.of(expected, seen => (copy seen, Size(1)))), :done])
}

test "a script recovers with good luck, and stops short of the goal with bad" {
  plan = reboot_once(["green", "dark"])
  expect script_recovers(device(), plan, "hung", luck: [0, 0])
  expect not script_recovers(device(), plan, "hung", luck: [1, 0])
}

test "a script doesn't recover if it takes an action that isn't allowed" {
  expect not script_recovers(device(), reboot_once(["green", "dark"]), "ready", luck: [0, 0])
}

test "a script doesn't recover if it has no branch for what it sees, even at the goal" {
  expect not script_recovers(device(), reboot_once(["dark"]), "hung", luck: [0, 0])
}

test "a script overspends if what it sees costs more than its budget" {
  var world = device()
  world.set_cost_when_seen("reboot", "dark", 30)
  plan = reboot_once(["green", "dark"])
  expect script_keeps_budget(world, plan, "hung", luck: [0, 0], budget: 1)
  expect script_keeps_budget(world, plan, "hung", luck: [1, 0], budget: 30)
  expect not script_keeps_budget(world, plan, "hung", luck: [1, 0], budget: 29)
}
