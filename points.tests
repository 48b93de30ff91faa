// A look shows the fault. Rebuilding a costs 100, and b can be swapped for 50 or restarted for 3.
fn mild_and_severe() -> World<Text, Text, Text> {
  var world = World<Text, Text, Text>.new(["ok"])
  for state in ["a", "b"] { world.add("look", from: state, to: state, seen: state) }
  for (action, from, cost) in [("rebuild", "a", 100), ("swap", "b", 50), ("restart", "b", 3)] {
    world.add(action, from, to: "ok", seen: "-")
    world.set_cost(action, cost)
  }

  world
}

type Case {
  steps: List<Step<Text, Text>>,
  floors: List<Floor<Text, Text, Text>>,
  points: List<Point<Text>>,
}

// Makes the case for a plan that looks, and gives b this repair at this price.
fn case_for(repair: Text, price: Int) -> Case {
  looked = Map<Text, Size>.of_pairs([("a", 1), ("b", 2)])
  mended = Map<Text, Size>.of_pairs([("-", 3)])
  looks = Map<Text, Setback<Text>>.of_pairs([("look", Setback { seen: "a", next: 1 })])
  var setbacks = looks
  for action in ["rebuild", "swap", "restart"] { setbacks[action] = Setback { seen: "-", next: 3 } }
  var floors: List<Floor<Text, Text, Text>> = [
    Floor { states: ["a", "b"], price: 101, setbacks: looks },
    Floor { states: ["a"], price: 100, setbacks },
    Floor { states: ["b"], price, setbacks },
    Floor { states: ["ok"], price: 0, setbacks },
  ]
  floors[2].setbacks["look"] = Setback { seen: "b", next: 2 }
  Case {
    steps: [:act("look", looked), :act("rebuild", mended), :act(repair, mended), :done],
    floors,
    points: List.filled_by(4, step => Point {
      step,
      next: if step == 0 { looked } else { mended },
    }),
  }
}

fn Case.passes(self, starts: [Text] = ["b", "a"]) -> Bool {
  plan = Plan.of(@steps) else panic("the steps lead forward")
  mild_and_severe().shows_cheapest(@floors, @points, starts, plan)
}

test "a plan with the least price doesn't pass if it's wasteful further on" {
  expect case_for("restart", 3).passes()
  expect not case_for("swap", each(3, 50)).passes()
}

test "the points have to follow the plan from the starts" {
  var case = case_for("restart", 3)
  expect not case.passes(["b"]) and not case.passes(["a", "b", "ok"])
  match each(0..4) {
    0 => case.points[2].step = 1
    1 => case.points[0].next["b"] = 1
    2 => _ = case.points[0].next.swap_remove("b")
    else => case.points.truncate(3)
  }

  expect not case.passes()
}
