// Finding the cheapest plan. It starts as `solve` does, and then looks for a better plan.

part of lookfirst

import ./cheapest { CheapestSearch }

// A plan comes with its price. The last two cases are as in `Answer`.
pub type CheapestAnswer<State, Action: Key + Copy + Owned, Observation: Key + Copy + Owned> =
  | cheapest(Plan<Action, Observation>, Int)
  // The limit ran out, so it may not be the cheapest.
  | best_so_far(Plan<Action, Observation>, Int)
  | unresolved(List<State>)
  | unresolved_among(List<State>)

// Returns a plan that's cheapest at every point: whatever has been observed, no plan for the states
// that are still possible has a lower price than the rest of it. Among those, it has at every point
// the fewest actions left at worst.
//
// Where `solve` fails or finds no plan with the same `max_sets`, this does the same. If the limit
// runs out after that, the answer is `:best_so_far`, which is no dearer than `solve`'s plan. Nor is
// it dearer than what `solve` finds without that plan's dearest actions, and so on while the price
// falls. Those searches share a second allowance of `max_sets`. It can still be far from the
// cheapest.
pub fn World.solve_cheapest(
  self,
  starts: [State],
  max_sets: Size? = none,
) -> CheapestAnswer<State, Action, Observation> fails SolveError uses nothing {
  claim if starts.is_empty() { fails :no_starts } else if max_sets is none { succeeds }
  claim if succeeds and result is :cheapest(plan, price) | :best_so_far(plan, price) {
    @is_price(starts, plan, price) and @works(starts, plan)
  }

  claim if succeeds and result is :cheapest(plan, _) { @is_cheapest_from(plan, 0, starts) }
  claim if succeeds and result is :best_so_far(_, _) { max_sets is not none }
  claim if succeeds and result is :unresolved(states) | :unresolved_among(states) {
    @has_no_plan(states) and @has_no_plan(starts) and every state in states { starts.has(state) }
  }

  // Both searches count their sets in one place, against the caller's limit. Only a best so far
  // gets a second allowance, which is as large.
  claim before Search.new(_, limit) {
    (limit == max_sets and Search.new never called) or CheapestSearch.find_plan returned _
  }

  claim if succeeds and result is not :best_so_far(_, _) { Search.new.calls.size <= 1 }
  claim World.without_last_resorts.calls.size <= 1
  claim before World.without_last_resorts(allowance: allowance) { max_sets == allowance }
  claim if fails and not starts.is_empty() { fails :too_many_sets(met) and max_sets == met }

  if starts.is_empty() { fail :no_starts }
  var (numbering, search) = @start_search(starts, max_sets, _ => true)
  ordinary = match @checked_answer(starts, numbering, edit search) {
    :plan(plan) => plan
    :unresolved(states) => return :unresolved(states)
    :unresolved_among(states) => return :unresolved_among(states)
  }

  @improve_on(starts, ordinary, numbering, search)
}

// Carries on from the search that found the ordinary plan, until it has the cheapest or runs out of
// sets, and checks what it finds.
fn World.improve_on(
  self,
  starts: [State],
  take ordinary: Plan<Action, Observation>,
  numbering: Numbering<State, Action, Observation>,
  take search: Search,
) -> CheapestAnswer<State, Action, Observation> fails SolveError {
  proved require @works(starts, ordinary)

  max_sets = search.max_sets
  var cheapest = CheapestSearch.new(search, numbering.costs_of(self))
  steps = cheapest.find_plan()
  found = @priced(starts, numbering.plan_of(steps))
  if cheapest.is_cut_short {
    return @best_so_far(starts, found, ordinary, max_sets else panic("only a limit cuts it short"))
  }

  _ = take ordinary  // This frees it before the check, which is when memory peaks.
  floors = numbering.floors_of(cheapest.floors())
  points = numbering.points_of(cheapest.points(steps))
  if not @shows_cheapest(floors, points, starts, found.plan) { panic("no plan is cheaper") }
  :cheapest(found.plan, found.price)
}

// Chooses between the plan of a search that was cut short, and the best that the ordinary search
// can do. Even the ordinary plan may be cheaper. That search drops needless actions, so its plan
// may go through sets that it never met.
fn World.best_so_far(
  self,
  starts: [State],
  take found: Priced<Action, Observation>,
  take ordinary: Plan<Action, Observation>,
  allowance: Size,
) -> CheapestAnswer<State, Action, Observation> fails SolveError {
  proved require @works(starts, ordinary)

  rival = @without_last_resorts(starts, ordinary, allowance)
  if rival.price < found.price { return :best_so_far(rival.plan, rival.price) }
  :best_so_far(found.plan, found.price)
}

type Priced<Action: Key + Copy + Owned, Observation: Key + Copy + Owned> {
  plan: Plan<Action, Observation>,
  price: Int,
}

// Whether the plan works from every one of the starts, and that's its price.
spec fn World.is_priced(self, starts: [State], priced: Priced<Action, Observation>) -> Bool {
  @is_price(starts, priced.plan, priced.price) and @works(starts, priced.plan)
}

// Checks a plan that a search has found, and prices it.
fn World.priced(
  self,
  starts: [State],
  take plan: Plan<Action, Observation>,
) -> Priced<Action, Observation> fails SolveError {
  :price(price) = @price(starts, plan) else panic("the search's plan works")
  Priced { plan, price }
}
