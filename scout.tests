import random
import ./state_graph { Arrow }

// State 0 is the goal.
fn random_graph(edit rng: random.Rng) -> StateGraph {
  count = 3 + rng.below(6)
  var arrows = List.filled(count, List<Arrow>())
  for edit row in arrows {
    for action in 0..4 {
      for _ in 0..[0, 1, 1, 1, 1, 1, 1, 2][rng.below(8)] {
        row.push(Arrow { action: u32(action), seen: u32(rng.below(2)), to: u32(rng.below(count)) })
      }
    }
  }

  StateGraph.new(List.filled_by(count, state => state == 0), arrows)
}

test "scouts leave the price and the depth as they were, whenever they're sent" {
  var rng = random.new(26), scouted = 0
  for _ in 0..3000 {
    graph = random_graph(edit rng)
    var costs = Costs(), search = Search.new(graph, max_sets: none)
    for action in 0..4 {
      for seen in 0..2 { costs[(u32(action), u32(seen))] = [0, 0, 1, 5][rng.below(4)] }
    }

    if search.find_plan([0, 1, 2]) is none { continue }
    var plain = CheapestSearch.new(search, costs)
    var hurried = copy plain
    _ = plain.find_plan()
    hurried.estimate_new_sets()
    while hurried.bounds.is_estimate(root) {
      is_scouting = rng.below(2) == 0
      expanded = if is_scouting { hurried.scout() } else { hurried.extend_best_plan() }
      _ = hurried.bounds.revise(expanded)
      if is_scouting { scouted += expanded.size }
    }

    expect hurried.bounds.bound(root) == plain.bounds.bound(root)
  }

  expect scouted >= 3000
}

test "a scout is due after a million units of work, and then after 8 for each set and move" {
  var bounds = Bounds.new(), schedule = ScoutSchedule {}
  for _ in 0..2 { bounds.add(at_goal) }
  bounds.expand(1, [Move { action: 0, edges: [Edge { seen: 0, cost: 0, to: 0 }] }])
  for needed in [1_000_000, 24, 24] {
    schedule.add_work(needed - 1)
    expect not schedule.is_due(bounds)
    schedule.add_work(1)
    expect schedule.is_due(bounds)
    schedule.restart()
  }
}
