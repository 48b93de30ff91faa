// The most that following a plan can cost.

part of lookfirst

pub type Pricing<State, Observation> = price(Int) | flaw(Flaw<State, Observation>)

// Whether no run of a plan from the step `at`, with the world in this state, costs more than the
// budget in all.
pub spec fn World.stays_within(
  self,
  plan: Plan<Action, Observation>,
  at: Int,
  state: State,
  budget: Int,
) -> Bool {
  decreases plan.steps.size - at

  claim if result { budget >= 0 }

  if not 0 <= at < plan.steps.size { return false }
  :act(action, branches) = plan.steps[at] else return budget >= 0
  @outcomes(state, action).size > 0 and every outcome in @outcomes(state, action) {
    branches.get(outcome.seen) is some(next)
      and next > at
      and @stays_within(plan, next, outcome.state, budget - @cost(action, outcome.seen))
  }
}

// Whether some run of a plan from the step `at`, with the world in this state, costs exactly this.
pub spec fn World.may_cost(
  self,
  plan: Plan<Action, Observation>,
  at: Int,
  state: State,
  total: Int,
) -> Bool {
  decreases plan.steps.size - at

  if not 0 <= at < plan.steps.size { return false }
  :act(action, branches) = plan.steps[at] else return total == 0
  any outcome in @outcomes(state, action) {
    branches.get(outcome.seen) is some(next)
      and next > at
      and @may_cost(plan, next, outcome.state, total - @cost(action, outcome.seen))
  }
}

pub spec fn World.all_stay_within(
  self,
  plan: Plan<Action, Observation>,
  at: Int,
  states: [State],
  budget: Int,
) -> Bool {
  every state in states { @stays_within(plan, at, state, budget) }
}

// Whether this is the least budget that every run from the starts stays within.
pub spec fn World.is_price(
  self,
  starts: [State],
  plan: Plan<Action, Observation>,
  price: Int,
) -> Bool {
  every budget: Int {
    (price <= budget) == @all_stay_within(plan, 0, starts, budget)
  }
}

// Returns the largest total cost of a run that can happen from these starts, or the plan's flaw if
// it has one. It fails with `:no_starts` if there are none.
pub fn World.price(
  self,
  starts: [State],
  plan: Plan<Action, Observation>,
) -> Pricing<State, Observation> fails SolveError {
  claim if starts.is_empty() { fails :no_starts } else { succeeds }
  claim if succeeds { (result is :price(_)) == @works(starts, plan) }

  claim if succeeds and result is :price(price) { @is_price(starts, plan, price) }

  // No run costs more than the price, and some run costs exactly that.
  claim if succeeds and result is :price(price) {
    @all_stay_within(plan, 0, starts, price)
      and any start in starts { @may_cost(plan, 0, start, price) }
  }

  claim if succeeds and result is :flaw(flaw) { @has_flaw(starts, plan, flaw) }

  if @find_flaw(starts, plan) is some(flaw) { return :flaw(flaw) }
  price = @price_of_working(starts, plan)
  prove @all_stay_within(plan, 0, starts, price) and @stays_within(plan, 0, starts[0], price)
  prove not @all_stay_within(plan, 0, starts, price - 1)
  prove every start in starts {
    if not @stays_within(plan, 0, start, price - 1) { @may_cost(plan, 0, start, price) }
  } by {
    @least_budget_is_spent(plan, 0, start, price)
  }

  :price(price)
}

// Returns the price of a plan that's known to have no flaw.
fn World.price_of_working(self, starts: [State], plan: Plan<Action, Observation>) -> Int {
  require not starts.is_empty()

  claim @is_price(starts, plan, result)

  // The states that the world may be in at each step, and the most that getting there may cost.
  var spent = List.filled(plan.steps.size, Map<State, Int>()), price = 0
  spent[0] = Map.of(starts, start => (copy start, 0))
  prove every start in starts { spent[0].get(start) == 0 }
  prove every state, total in spent[0] { starts.has(state) and total == 0 }
  for at in 0..plan.steps.size {
    invariant every budget: Int {
      @all_stay_within(plan, 0, starts, budget)
        == (price <= budget and @rest_stays_within(plan, spent, at, budget))
    }

    // As in `find_flaw`, a step's states aren't kept once it has been taken.
    arrivals = replace(edit spent[at], Map()).into_list()
    for done, (state, total) in arrivals {
      invariant every budget: Int {
        @all_stay_within(plan, 0, starts, budget)
          == (price <= budget
            and @rest_stays_within(plan, spent, at + 1, budget)
            and every left in arrivals[done..] { @stays_within(plan, at, left.0, budget - left.1) })
      }

      if plan.steps[at] is :done {
        price = max(price, total)
      } else {
        @pay_for_step(plan, at, state, total, edit spent)
      }
    }
  }

  price
}

// Takes a step's action in one state, having spent `total`, and records what may follow.
fn World.pay_for_step(
  self,
  plan: Plan<Action, Observation>,
  at: Size,
  state: State,
  total: Int,
  edit spent: List<Map<State, Int>>,
) {
  require at < plan.steps.size, spent.size == plan.steps.size

  claim spent.size == plan.steps.size
  claim every budget: Int {
    @rest_stays_within(plan, spent, at + 1, budget)
      == (@rest_stays_within(plan, old spent, at + 1, budget)
        and @stays_within(plan, at, state, budget - total))
  }

  :act(action, branches) = plan.steps[at] else panic("the step has an action")
  outcomes = @outcomes(state, action)
  if outcomes.is_empty() { panic("the plan has no flaw") }
  for done, outcome in outcomes {
    invariant every budget: Int {
      @rest_stays_within(plan, spent, at + 1, budget)
        == (@rest_stays_within(plan, old spent, at + 1, budget)
          and every earlier in outcomes[..done] {
            branches.get(earlier.seen) is some(next)
              and @stays_within(
                plan,
                next,
                earlier.state,
                budget - total - @cost(action, earlier.seen),
              )
          })
    }

    after = total + @cost(action, outcome.seen)
    next = branches[outcome.seen]
    edit most = spent[next].get_or_insert(outcome.state, after)
    prove every budget: Int {
      if @stays_within(plan, next, outcome.state, budget - max(most, after)) {
        @stays_within(plan, next, outcome.state, budget - min(most, after))
      }
    } by {
      @more_is_enough(
        plan,
        next,
        outcome.state,
        budget - max(most, after),
        budget - min(most, after),
      )
    }

    most = max(most, after)
  }
}

// Whether what's left of the budget is enough from each step, beginning with `first`, in all of
// that step's states.
spec fn World.rest_stays_within(
  self,
  plan: Plan<Action, Observation>,
  spent: [Map<State, Int>],
  first: Int,
  budget: Int,
) -> Bool {
  every at, totals in spent {
    if at >= first {
      every state, total in totals { @stays_within(plan, at, state, budget - total) }
    }
  }
}

proof fn World.more_is_enough(
  self,
  plan: Plan<Action, Observation>,
  at: Int,
  state: State,
  budget: Int,
  larger: Int,
) {
  require @stays_within(plan, at, state, budget), budget <= larger
  decreases plan.steps.size - at

  claim @stays_within(plan, at, state, larger)

  if plan.steps[at] is :act(action, branches) {
    prove every outcome in @outcomes(state, action) {
      @stays_within(
        plan,
        branches[outcome.seen],
        outcome.state,
        larger - @cost(action, outcome.seen),
      )
    } by {
      cost = @cost(action, outcome.seen)
      @more_is_enough(plan, branches[outcome.seen], outcome.state, budget - cost, larger - cost)
    }
  }
}

proof fn World.least_budget_is_spent(
  self,
  plan: Plan<Action, Observation>,
  at: Int,
  state: State,
  budget: Int,
) {
  require @stays_within(plan, at, state, budget), not @stays_within(plan, at, state, budget - 1)
  decreases plan.steps.size - at

  claim @may_cost(plan, at, state, budget)

  if plan.steps[at] is :act(action, branches) {
    prove every outcome in @outcomes(state, action) {
      @stays_within(
        plan,
        branches[outcome.seen],
        outcome.state,
        budget - 1 - @cost(action, outcome.seen),
      ) or @may_cost(plan, at, state, budget)
    } by {
      left = budget - @cost(action, outcome.seen)
      if not @stays_within(plan, branches[outcome.seen], outcome.state, left - 1) {
        @least_budget_is_spent(plan, branches[outcome.seen], outcome.state, left)
      }
    }
  }
}
