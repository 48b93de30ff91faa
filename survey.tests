import ./state_graph { Arrow }

const length = 3000

// Each state leads to the next, and the last to the first. Only the last is a goal.
fn ring() -> StateGraph {
  StateGraph.new(
    List.filled_by(length, state => state == length - 1),
    List.filled_by(
      length,
      state => [Arrow { action: 0, seen: 0, to: u32((state + 1) % length) }].list(),
    ),
  )
}

test "nothing is surveyed while the search is no deeper than any plan has to be" {
  graph = ring()
  var search = Search.new(graph, none)
  expect search.find_plan([0]) is not none
  expect search.sets_met == length and search.survey.listed_count == 0
}

test "a search with no plan surveys one set in a hundred, and counts each once" {
  graph = ring()
  var search = Search.new(graph, none)
  expect search.find_plan([length - 2, length - 1]) is none
  expect search.sets_met == length and search.survey.reached.size <= length / 100
}
