import random
import ./state_graph { Arrow }

const state_count = 20

fn random_graph(edit rng: random.Rng) -> StateGraph {
  arrows = List.filled_by(state_count, _ => {
    var row = List<Arrow>()
    for action in 0..3 {
      for _ in 0..[0, 1, 1, 1, 1, 1, 1, 2][rng.below(8)] {
        seen = u32(Int(rng.below(5) == 0))
        row.push(Arrow { action: u32(action), seen, to: u32(rng.below(state_count)) })
      }
    }

    row
  })

  StateGraph.new(List.filled_by(state_count, state => state == 0), arrows)
}

// Works out from nothing which open sets the root is waiting on, directly or not.
fn Search.sets_awaited_by_root(self) -> Set<SetId> {
  var found = Set<SetId>.of([0])
  loop {
    before = found.size
    for set in 0..@nodes.size {
      node = @nodes.value_at(set)
      if node.status is :open and node.waiting.any(attempt => found.has(attempt.set)) {
        found.add(set)
      }
    }

    if found.size == before { return found }
  }
}

test "wherever a search is stopped, the needed sets are just those that the root waits on" {
  set_time_limit(120s)
  var rng = random.new(11), sets_put_aside = 0
  for _ in 0..3000 {
    graph = random_graph(edit rng)
    for max_sets in 1..80 {
      var search = Search.new(graph, max_sets)
      _ = search.find_plan([1, 2, 3, 4, 5, 6]) catch OutOfSets(_) {
        awaited = search.sets_awaited_by_root()
        for set in 0..search.nodes.size {
          expect search.is_needed(set) == awaited.has(set)
          if search.nodes.value_at(set).set_aside.is_empty() { continue }
          expect not awaited.has(set)
          sets_put_aside += 1
        }

        continue
      }

      break
    }
  }

  expect sets_put_aside >= 100
}
