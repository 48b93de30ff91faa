// A hung device can be replaced for 9, or drained for 2 and then restarted for 3.
fn drainable() -> World<Text, Text, Text> {
  var world = World<Text, Text, Text>.new(["ok"])
  for (action, from, to, cost) in [
    ("replace", "hung", "ok", 9),
    ("drain", "hung", "idle", 2),
    ("restart", "idle", "ok", 3),
  ] {
    world.add(action, from, to, seen: "-")
    world.set_cost(action, cost)
  }

  world
}

fn floor_at(state: Text, price: Int, setbacks: [(Text, Size)]) -> Floor<Text, Text, Text> {
  Floor {
    states: [state],
    price,
    setbacks: Map.of(
      setbacks,
      ((action, next)) => (copy action, Setback<Text> { seen: "-", next }),
    ),
  }
}

fn true_floors() -> List<Floor<Text, Text, Text>> {
  [
    floor_at("hung", 5, [("replace", 2), ("drain", 1)]),
    floor_at("idle", 3, [("restart", 2)]),
    floor_at("ok", 0, []),
  ]
}

test "the least prices are floors, and none of them can be raised" {
  var floors = true_floors()
  expect drainable().are_floors(floors)
  floors[each(0, 1, 2)].price += 1
  expect not drainable().are_floors(floors)
}

test "a floor needs a setback that can happen for each action that it allows" {
  var floors = true_floors()
  floors[0] = floor_at("hung", 5, [("drain", 1)])
  expect not drainable().are_floors(floors)
  floors[0] = floor_at("hung", 5, [("replace", each(0, 1, 3)), ("drain", 1)])
  expect not drainable().are_floors(floors)
}
