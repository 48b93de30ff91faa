// Swapping exchanges a and b, and shows nothing. Only a can be fixed.
fn twins() -> World<Text, Text, Text> {
  var world = World<Text, Text, Text>.new(["ok"])
  world.add("swap", from: "a", to: "b", seen: "-")
  world.add("swap", from: "b", to: "a", seen: "-")
  world.add("fix", from: "a", to: "ok", seen: "-")
  world
}

fn dead_end(take states: List<Text>, setbacks: [(Text, Text, Size)]) -> DeadEnd<Text, Text, Text> {
  DeadEnd {
    states,
    setbacks: Map.of(setbacks, ((action, seen, next)) => (action, Setback { seen, next })),
  }
}

test "states that every allowed action leads back to are a trap" {
  expect twins().traps_starts([dead_end(["a", "b"], [("swap", "-", 0)])], ["b", "ok", "a"])
}

test "a trap has to begin among the starts" {
  expect not twins().traps_starts([dead_end(["a", "b"], [("swap", "-", 0)])], ["a"])
  expect not twins().traps_starts([], ["a"])
}

test "a dead end needs a state that isn't a goal" {
  expect not twins().is_trap([dead_end(["ok"], [])])
  expect not twins().is_trap([dead_end([], [])])
}

test "each allowed action needs a setback that can really happen" {
  expect not twins().is_trap([dead_end(["a", "b"], [])])
  expect not twins().is_trap([dead_end(["a", "b"], [("swap", "beep", 0)])])
  expect not twins().is_trap([dead_end(["a", "b"], [("swap", "-", 1)])])
  expect not twins().is_trap([dead_end(["b"], [("swap", "-", 0)])])
}
