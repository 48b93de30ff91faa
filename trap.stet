// Evidence that some states have no plan, and a check of it that's proved to be enough.
//
// A trap is a list of dead ends. In each, the script isn't sure to be at a goal, and any action
// that it may take can land it in another. So bad luck can keep it there forever.

part of lookfirst

type DeadEnd<State, Action: Key, Observation> {
  states: List<State>,
  setbacks: Map<Action, Setback<Observation>>,
}

// Whether no plan at all works from every one of these states.
pub spec fn World.has_no_plan(self, states: [State]) -> Bool {
  every plan: Plan<Action, Observation> {
    any state in states { not @works_from(plan, 0, state) }
  }
}

// Whether this is a trap, and its first dead end is made up of starts.
fn World.traps_starts(self, trap: [DeadEnd<State, Action, Observation>], starts: [State]) -> Bool {
  claim if result {
    trap.size > 0
      and @has_no_plan(trap[0].states)
      and @has_no_plan(starts)
      and every state in trap[0].states { starts.has(state) }
  }

  first = trap.first() else return false
  listed = Set.of(starts)
  first.states.all(state => listed.has(state)) and @is_trap(trap)
}

fn World.is_trap(self, trap: [DeadEnd<State, Action, Observation>]) -> Bool {
  claim if result {
    every dead_end in trap { @has_no_plan(dead_end.states) }
  }

  if not trap.all(dead_end => @is_dead_end(trap, dead_end)) { return false }
  prove every dead_end in trap { @has_no_plan(dead_end.states) } by {
    prove every plan: Plan<Action, Observation> {
      any state in dead_end.states { not @works_from(plan, 0, state) }
    } by {
      @no_way_out(trap, dead_end, plan, 0)
    }
  }

  true
}

fn World.is_dead_end(
  self,
  trap: [DeadEnd<State, Action, Observation>],
  dead_end: DeadEnd<State, Action, Observation>,
) -> Bool {
  claim if result { @is_stuck(trap, dead_end) }

  if dead_end.states.all(state => @is_goal(state)) { return false }

  narrowest = @state_with_fewest_actions(dead_end.states) else panic("some state isn't a goal")
  moves = @moves.get(narrowest) else return true
  moves.all((action, _) => {
    if dead_end.states.any(state => @outcomes(state, action).is_empty()) { return true }
    setback = dead_end.setbacks.get(action) else return false
    next = trap.get(setback.next) else return false
    @may_reach_all(dead_end.states, action, setback.seen, next.states)
  })
}

spec fn World.is_stuck(
  self,
  trap: [DeadEnd<State, Action, Observation>],
  dead_end: DeadEnd<State, Action, Observation>,
) -> Bool {
  (any state in dead_end.states { not @is_goal(state) }) and every action: Action {
    (any state in dead_end.states { @outcomes(state, action).size == 0 })
      or (dead_end.setbacks.get(action) is some(setback)
        and setback.next < trap.size
        and every target in trap[setback.next].states {
          @may_reach(dead_end.states, action, setback.seen, target)
        })
  }
}

// A plan that worked from a dead end would work from the next one at a later step, and it only has
// so many steps.
proof fn World.no_way_out(
  self,
  trap: [DeadEnd<State, Action, Observation>],
  dead_end: DeadEnd<State, Action, Observation>,
  plan: Plan<Action, Observation>,
  at: Int,
) {
  require every other in trap { @is_stuck(trap, other) }
  require @is_stuck(trap, dead_end)
  decreases plan.steps.size - at

  claim any state in dead_end.states { not @works_from(plan, at, state) }

  if 0 <= at < plan.steps.size
      and plan.steps[at] is :act(action, branches)
      and dead_end.setbacks.get(action) is some(setback)
      and setback.next < trap.size {
    prove @is_stuck(trap, trap[setback.next])
    if branches.get(setback.seen) is some(later) and later > at {
      @no_way_out(trap, trap[setback.next], plan, later)
    }
  }
}
