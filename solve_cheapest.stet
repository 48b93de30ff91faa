// Finding the cheapest plan. It starts as `solve` does, and then looks for a better plan.

part of lookfirst

import ./cheapest { CheapestSearch, Costs }

// A plan comes with its price. The last two cases are as in `Answer`.
pub type CheapestAnswer<State, Action: Key + Copy + Owned, Observation: Key + Copy + Owned> =
  | cheapest(Plan<Action, Observation>, Int)
  // The limit ran out, so it may not be the cheapest.
  | best_so_far(Plan<Action, Observation>, Int)
  | unresolved(List<State>)
  | unresolved_among(List<State>)

// Returns a plan that's cheapest at every point: whatever has been observed, no plan for the states
// that are still possible has a lower price than the rest of it. Among those, it has at every point
// the fewest actions left at worst.
//
// Where `solve` fails or finds no plan with the same `max_sets`, this does the same. If the limit
// runs out after that, the answer is `:best_so_far`, which is no dearer than `solve`'s plan.
pub fn World.solve_cheapest(
  self,
  starts: [State],
  max_sets: Size? = none,
) -> CheapestAnswer<State, Action, Observation> fails SolveError uses nothing {
  if starts.is_empty() { fail :no_starts }
  var numbering = Numbering<State, Action, Observation> { states: Set.of(starts) }
  ids = List.filled_by(numbering.states.size, id => u32(id))
  graph = numbering.graph_of(self)
  var search = Search.new(graph, max_sets)
  ordinary = match @checked_answer(starts, ids, numbering, edit search) {
    :plan(plan) => plan
    :unresolved(states) => return :unresolved(states)
    :unresolved_among(states) => return :unresolved_among(states)
  }

  var cheapest = CheapestSearch.new(search, numbering.costs_of(self))
  if cheapest.find_plan() is some(steps) {
    plan = numbering.plan_of(steps)
    :price(price) = @price(starts, plan) else panic("the search's plan works")
    if not cheapest.is_cut_short {
      floors = numbering.floors_of(cheapest)
      if not @are_floors(floors) or floors[0].price != price { panic("no plan is cheaper") }
      return :cheapest(plan, price)
    }

    if price <= @price_of_working(starts, ordinary) { return :best_so_far(plan, price) }
  }

  // The ordinary search drops needless actions, so its plan may go through sets that it never met.
  price = @price_of_working(starts, ordinary)
  :best_so_far(ordinary, price)
}

fn Numbering.costs_of(self, world: World<State, Action, Observation>) -> Costs {
  var costs = Costs()
  for action_id, action in @actions.keys() {
    for seen, _ in world.costs[action].when_seen {
      seen_id = @observations.position(seen) else continue
      costs[(u32(action_id), u32(seen_id))] = world.cost(action, seen)
    }
  }

  costs
}

fn Numbering.floors_of(self, cheapest: CheapestSearch) -> List<Floor<State, Action, Observation>> {
  cheapest.floors()
    .map(((set, price)) => Floor { states: @states_of(set), price, setbacks: @setbacks_of(set) })
}
