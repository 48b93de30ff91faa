// What it means for a plan to be cheapest at every point, and a check that's proved to be enough.

part of lookfirst

// Whether no plan for these states is cheaper than what's left of this one at the step `at`, and
// the same holds after all that may then be observed.
pub spec fn World.is_cheapest_from(
  self,
  plan: Plan<Action, Observation>,
  at: Int,
  states: [State],
) -> Bool {
  decreases plan.steps.size - at

  if not 0 <= at < plan.steps.size { return false }
  if not @is_unbeaten(plan, at, states) { return false }
  :act(action, branches) = plan.steps[at] else return true
  every seen, next in branches {
    every after: List<State> {
      if @are_possible_after(states, action, seen, after) {
        next > at and @is_cheapest_from(plan, next, after)
      }
    }
  }
}

// Whether the rest of a plan stays within any budget that some plan for these states does.
pub spec fn World.is_unbeaten(
  self,
  plan: Plan<Action, Observation>,
  at: Int,
  states: [State],
) -> Bool {
  every budget: Int {
    if @can_afford(states, budget) { @all_stay_within(plan, at, states, budget) }
  }
}

// Whether an action in these states may show `seen`, and `after` is just the states that it may
// then have left.
pub spec fn World.are_possible_after(
  self,
  states: [State],
  action: Action,
  seen: Observation,
  after: [State],
) -> Bool {
  after.size > 0
    and every state: State { after.has(state) == @may_reach(states, action, seen, state) }
}

// A step that a script may come to, and the point that each observation leads to from there. Its
// possible states and its price are those of the floor that has the same position.
type Point<Observation: Key> { step: Size, next: Map<Observation, Size> }

fn World.shows_cheapest(
  self,
  floors: [Floor<State, Action, Observation>],
  points: [Point<Observation>],
  starts: [State],
  plan: Plan<Action, Observation>,
) -> Bool {
  claim if result { @is_cheapest_from(plan, 0, starts) }

  if not 0 < points.size <= floors.size { return false }
  if points[0].step != 0 or not has_just(Set.of(starts), floors[0].states) { return false }
  if not @are_floors(floors) { return false }
  for at in 0..points.size {
    if not @is_point(floors, points, plan, at) { return false }
  }

  proof @cheapest_at_each_point(floors, points, plan, 0, starts)
  true
}

fn has_just<T: Key + Copy + Owned>(set: Set<T>, items: [T]) -> Bool {
  claim if result {
    every item: T { set.has(item) == items.has(item) }
  }

  set == Set.of(items)
}

fn World.is_point(
  self,
  floors: [Floor<State, Action, Observation>],
  points: [Point<Observation>],
  plan: Plan<Action, Observation>,
  at: Size,
) -> Bool {
  require at < points.size <= floors.size

  claim if result { @keeps_to_floor(floors, points, plan, at) }

  floor = floors[at]
  step = plan.steps.get(points[at].step) else return false
  :act(action, branches) = step else return floor.price >= 0
  if floor.states.any(state => @outcomes(state, action).is_empty()) { return false }
  @states_after(floor.states, action).all((seen, after) => {
    next = points[at].next.get(seen) else return false
    next < points.size
      and branches.get(seen) == points[next].step
      and floors[next].price <= floor.price - @cost(action, seen)
      and has_just(after, floors[next].states)
  })
}

// Groups the states that an action may leave by what is seen.
fn World.states_after(self, states: [State], action: Action) -> Map<Observation, Set<State>> {
  claim every seen: Observation {
    every to: State {
      (result.get(seen) is some(group) and group.has(to)) == @may_reach(states, action, seen, to)
    }
  }

  var after = Map<Observation, Set<State>>()
  for done, state in states {
    invariant every seen: Observation {
      every to: State {
        (after.get(seen) is some(group) and group.has(to))
          == @may_reach(states[..done], action, seen, to)
      }
    }

    outcomes = @outcomes(state, action)
    for added, outcome in outcomes {
      invariant every seen: Observation {
        every to: State {
          (after.get(seen) is some(group) and group.has(to))
            == (@may_reach(states[..done], action, seen, to)
              or any earlier in outcomes[..added] { earlier.seen == seen and earlier.state == to })
        }
      }

      after.get_or_insert(outcome.seen, Set()).add(outcome.state)
    }
  }

  after
}

// Whether all that a point's step may show leads to a point that has just the states that are then
// possible, and whose floor is lower by at least what the step cost.
spec fn World.keeps_to_floor(
  self,
  floors: [Floor<State, Action, Observation>],
  points: [Point<Observation>],
  plan: Plan<Action, Observation>,
  at: Int,
) -> Bool {
  if not (0 <= at < points.size <= floors.size and points[at].step < plan.steps.size) {
    return false
  }

  floor = floors[at]
  :act(action, branches) = plan.steps[points[at].step] else return floor.price >= 0
  (every state in floor.states { @outcomes(state, action).size > 0 }) and every seen: Observation {
    every to: State {
      if @may_reach(floor.states, action, seen, to) {
        points[at].next.get(seen) is some(next)
          and next < points.size
          and branches.get(seen) == points[next].step
          and floors[next].price <= floor.price - @cost(action, seen)
          and @are_possible_after(floor.states, action, seen, floors[next].states)
      }
    }
  }
}

// From a point, the plan costs no more than that point's floor.
proof fn World.within_floor(
  self,
  floors: [Floor<State, Action, Observation>],
  points: [Point<Observation>],
  plan: Plan<Action, Observation>,
  at: Size,
  state: State,
  budget: Int,
) {
  require at < points.size <= floors.size
  require every other in 0..points.size { @keeps_to_floor(floors, points, plan, other) }
  require floors[at].states.has(state), floors[at].price <= budget
  decreases plan.steps.size - points[at].step

  claim @stays_within(plan, points[at].step, state, budget)

  if plan.steps[points[at].step] is :act(action, branches) {
    prove every outcome in @outcomes(state, action) {
      branches.get(outcome.seen) is some(later)
        and later > points[at].step
        and @stays_within(plan, later, outcome.state, budget - @cost(action, outcome.seen))
    } by {
      prove @may_reach(floors[at].states, action, outcome.seen, outcome.state)
      left = budget - @cost(action, outcome.seen)
      @within_floor(floors, points, plan, points[at].next[outcome.seen], outcome.state, left)
    }
  }
}

// No plan costs less than a floor, so none beats this one at a point, or at those that follow it.
proof fn World.cheapest_at_each_point(
  self,
  floors: [Floor<State, Action, Observation>],
  points: [Point<Observation>],
  plan: Plan<Action, Observation>,
  at: Size,
  states: [State],
) {
  require at < points.size <= floors.size
  require every other in 0..points.size { @keeps_to_floor(floors, points, plan, other) }
  require every floor in floors {
    every budget: Int {
      if @can_afford(floor.states, budget) { floor.price <= budget }
    }
  }

  require every state: State { states.has(state) == floors[at].states.has(state) }
  decreases plan.steps.size - points[at].step

  claim @is_cheapest_from(plan, points[at].step, states)

  step = points[at].step
  prove @keeps_to_floor(floors, points, plan, at)
  prove every budget: Int {
    if @can_afford(states, budget) { @all_stay_within(plan, step, states, budget) }
  } by {
    prove every state in states { @stays_within(plan, step, state, budget) } by {
      @within_floor(floors, points, plan, at, state, budget)
    }
  }

  if plan.steps[step] is :act(action, branches) {
    prove every seen, next in branches {
      every after: List<State> {
        if @are_possible_after(states, action, seen, after) {
          next > step and @is_cheapest_from(plan, next, after)
        }
      }
    } by {
      prove every to: State {
        @may_reach(states, action, seen, to) == @may_reach(floors[at].states, action, seen, to)
      }

      prove @may_reach(floors[at].states, action, seen, after[0])
      @cheapest_at_each_point(floors, points, plan, points[at].next[seen], after)
    }
  }
}
