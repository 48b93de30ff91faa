// Evidence that some states have no plan below a price, and a check of it that's proved to be
// enough.
//
// It's a list of floors, which is like a trap with prices. At a floor above 0 the script isn't sure
// to be at a goal, and any action that it may take can land it at another floor, which is lower by
// no more than the action cost. So bad luck can make it pay the whole price.

part of lookfirst

type Floor<State, Action: Key, Observation> {
  states: List<State>,
  price: Int,
  setbacks: Map<Action, Setback<Observation>>,
}

// Whether any plan at all works from every one of these states, and never costs more than the
// budget.
pub spec fn World.can_afford(self, states: [State], budget: Int) -> Bool {
  any plan: Plan<Action, Observation> {
    every state in states {
      @works_from(plan, 0, state) and @stays_within(plan, 0, state, budget)
    }
  }
}

fn World.are_floors(self, floors: [Floor<State, Action, Observation>]) -> Bool {
  claim if result {
    every floor in floors {
      every budget: Int {
        if @can_afford(floor.states, budget) { floor.price <= budget }
      }
    }
  }

  if not floors.all(floor => @is_floor(floors, floor)) { return false }
  prove every floor in floors {
    every budget: Int {
      if budget < floor.price { not @can_afford(floor.states, budget) }
    }
  } by {
    prove every plan: Plan<Action, Observation> {
      any state in floor.states {
        not (@works_from(plan, 0, state) and @stays_within(plan, 0, state, budget))
      }
    } by {
      @no_way_under(floors, floor, plan, 0, budget)
    }
  }

  true
}

fn World.is_floor(
  self,
  floors: [Floor<State, Action, Observation>],
  floor: Floor<State, Action, Observation>,
) -> Bool {
  claim if result { @holds_up(floors, floor) }

  narrowest = @state_with_fewest_actions(floor.states) else return false
  if floor.price <= 0 { return true }
  if floor.states.all(state => @is_goal(state)) { return false }
  moves = @moves.get(narrowest) else return true
  moves.all((action, _) => {
    setback = floor.setbacks.get(action)
      else return floor.states.any(state => @outcomes(state, action).is_empty())
    next = floors.get(setback.next) else return false
    next.price >= floor.price - @cost(action, setback.seen)
      and @may_reach_all(floor.states, action, setback.seen, next.states)
  })
}

spec fn World.holds_up(
  self,
  floors: [Floor<State, Action, Observation>],
  floor: Floor<State, Action, Observation>,
) -> Bool {
  if floor.price <= 0 { return floor.states.size > 0 }
  (any state in floor.states { not @is_goal(state) }) and every action: Action {
    (any state in floor.states { @outcomes(state, action).size == 0 })
      or (floor.setbacks.get(action) is some(setback)
        and setback.next < floors.size
        and floors[setback.next].price >= floor.price - @cost(action, setback.seen)
        and every target in floors[setback.next].states {
          @may_reach(floor.states, action, setback.seen, target)
        })
  }
}

// A plan that beat one floor would beat the next at a later step, and it only has so many steps.
proof fn World.no_way_under(
  self,
  floors: [Floor<State, Action, Observation>],
  floor: Floor<State, Action, Observation>,
  plan: Plan<Action, Observation>,
  at: Int,
  budget: Int,
) {
  require every other in floors { @holds_up(floors, other) }
  require @holds_up(floors, floor), budget < floor.price
  decreases plan.steps.size - at

  claim any state in floor.states {
    not (@works_from(plan, at, state) and @stays_within(plan, at, state, budget))
  }

  if floor.price > 0
      and 0 <= at < plan.steps.size
      and plan.steps[at] is :act(action, branches)
      and floor.setbacks.get(action) is some(setback)
      and setback.next < floors.size {
    prove @holds_up(floors, floors[setback.next])
    left = budget - @cost(action, setback.seen)
    if branches.get(setback.seen) is some(later)
        and later > at
        and left < floors[setback.next].price {
      @no_way_under(floors, floors[setback.next], plan, later, left)
    }
  }
}
