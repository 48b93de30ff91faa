// What a finished search for the cheapest plan can show for its answer.

part of cheapest

import ./state_graph { SetWithSetbacks }

// Any price is a floor for states that have no plan.
const unaffordable = Int.max_value()

// Returns sets, each with a price that no plan for it is below, and for each action that it allows
// a setback that keeps the price that high. The plan's own sets come first, beginning with the
// root.
pub fn CheapestSearch.floors(self) -> List<(SetWithSetbacks, Int)> {
  var found = Map.of(@best_plan_sets(_ => true), set => (copy @search.states(set), ()))
  var floors = List<(SetWithSetbacks, Int)>()
  while floors.size < found.size {
    states = copy found.key_at(floors.size)
    price = @floor_price(states)
    var setbacks = List<(ActionId, ObservationId, Size)>()
    if price > 0 {
      for action in @search.graph.actions_to_try(states) {
        branches = @search.graph.split(states, action) else continue
        (seen, next) = @setback(action, branches, price)
        setbacks.push((action, seen, found.position_or_insert(next, ())))
      }
    }

    floors.push((SetWithSetbacks { states, setbacks }, price))
  }

  floors
}

fn CheapestSearch.floor_price(self, states: [StateId]) -> Int {
  bound = if @search.find(states) is some(set) { @bounds.bound(set) } else { @estimate(states) }
  bound?.price else unaffordable
}

// Returns a branch that brings an action up to this price. Where a dead end or a single state is
// enough for that, it returns just that part, since the branch itself may not have been expanded.
fn CheapestSearch.setback(
  self,
  action: ActionId,
  take branches: List<Branch>,
  price: Int,
) -> (ObservationId, List<StateId>) {
  for branch in take branches {
    Branch { seen, states } = take branch
    left = price - @costs[(action, seen)]
    if @floor_price(states) < left { continue }
    if @search.dead_ends.within(states) is some(dead_end) { return (seen, dead_end) }
    dear = states.first_where(state => @state_prices[state] is some(least) and least >= left)
    return if dear is some(state) { (seen, [state]) } else { (seen, states) }
  }

  panic("no action is cheaper than its set's bound")
}

// The step that a plan takes in a set, and the position of the set that follows each observation.
pub data PlanPoint { step: Size = 0, next: List<(ObservationId, Size)> = [] }

// Returns a point for each of the plan's sets, in the order that `floors` has them.
pub fn CheapestSearch.points(self, steps: [Choice?]) -> List<PlanPoint> {
  sets = @best_plan_sets(_ => true)
  var positions = Map<SetId, Size>()
  for position, set in sets { positions[set] = position }
  var points = List.filled(sets.size, PlanPoint {})
  for at, set in sets {
    move = @bounds.best_move(set) else continue
    choice = steps[points[at].step] else panic("a set with a move has a step with an action")
    next_steps = Map.of_pairs(choice.branches)
    for edge in move.edges {
      next = positions[edge.to]
      points[next].step = next_steps[edge.seen]
      points[at].next.push((edge.seen, next))
    }
  }

  points
}
