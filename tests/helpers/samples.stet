// Worlds and plans that are written by hand. This isn't a .tests file, because the scripts in test/
// use it too.

import lookfirst { Plan, Step, World }

pub type TextWorld = World<Text, Text, Text>
pub type IntWorld = World<Int, Int, Int>

pub fn numbers(count: Size) -> List<Int> { List.filled_by(count, n => n) }

// Makes a world whose goal is "ok", from lines of the form "action from to seen" or "action cost".
pub fn text_world(lines: [Str]) -> TextWorld {
  var world = TextWorld.new(["ok"])
  for line in lines {
    match line.words().list() {
      [action, from, to, seen] => world.add(action, from, to, seen)
      [action, cost] => world.set_cost(action, cost.to_int() else panic("a cost is a number"))
      else => panic("a line has two or four words")
    }
  }

  world
}

pub fn act(action: Text, branches: List<(Text, Size)>) -> Step<Text, Text> {
  :act(action, Map.of_pairs(branches))
}

pub fn plan_of<Action: Key + Copy + Owned, Observation: Key + Copy + Owned>(
  take steps: List<Step<Action, Observation>>,
) -> Plan<Action, Observation> {
  Plan.of(steps) else panic("the steps lead forward")
}

// A router is hung or unplugged, and may hang when it's plugged in.
pub fn router() -> TextWorld {
  var world = TextWorld.new(["ok"])
  world.add("look", from: "hung", to: "hung", seen: "amber")
  world.add("look", from: "unplugged", to: "unplugged", seen: "dark")
  world.add("reboot", from: "hung", to: "ok", seen: "green")
  world.add("plug in", from: "unplugged", to: "ok", seen: "green")
  world.add("plug in", from: "unplugged", to: "hung", seen: "amber")
  world.set_cost("reboot", 5)
  world.set_cost("plug in", 3)
  world
}

// A server is hung or off. A reboot may mend a hang, and a reimage is sure to.
pub fn runbook_world() -> TextWorld {
  var world = TextWorld.new(["ok"])
  for to in ["ok", "hung"] { world.add("reboot", from: "hung", to, seen: "sent") }
  world.add("reboot", from: "off", to: "off", seen: "refused")
  world.add("ping", from: "ok", to: "ok", seen: "reply")
  world.add("ping", from: "hung", to: "hung", seen: "timeout")
  world.add("reimage", from: "hung", to: "ok", seen: "-")
  world.add("power", from: "off", to: "ok", seen: "-")
  world.set_cost("reboot", 5)
  world.set_cost("reimage", 240)
  world
}

pub fn runbook() -> Plan<Text, Text> {
  plan_of([
    act("reboot", [("sent", 1), ("refused", 3)]),
    act("ping", [("reply", 4), ("timeout", 2)]),
    act("reimage", [("-", 4)]),
    act("power", [("-", 4)]),
    :done,
  ])
}
