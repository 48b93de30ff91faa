// Why skipping looks is safe: a run of the trimmed plan is a run of the original, less those looks.

part of lookfirst

// All that one call of `trim` works with.
spec data Cut<State: Key + Copy + Owned, Action: Key + Copy + Owned, Observation: Key + Copy + Owned> {
  world: World<State, Action, Observation>,
  starts: List<State>,
  plan: Plan<Action, Observation>,
  visits: List<Visit<Observation>>,
  layout: Layout,
  trimmed: Plan<Action, Observation>,
}

spec fn Cut.is_valid(self) -> Bool {
  @world.are_visits(@starts, @plan, @visits)
    and is_layout(@layout, @visits)
    and @trimmed.is_cut_from(@plan, @visits, @layout)
}

// One action of a run is either skipped, and changes nothing, or is taken in the trimmed plan too.
proof fn Cut.follows(self, at: Int, state: State, next: Int, to: State) {
  require @is_valid(),
    @world.may_come_to(@starts, @plan, at, state),
    @world.may_lead(@plan, at, state, next, to)

  claim at < next < @plan.steps.size and @world.may_come_to(@starts, @plan, next, to)
  claim if @visits[at].stays() {
    @layout.places[at] < @layout.places[next] < @trimmed.steps.size
      and @world.may_lead(@trimmed, @layout.places[at], state, @layout.places[next], to)
  } else {
    to == state and @layout.places[at] == @layout.places[next]
  }

  prove @world.is_visit(@starts, @plan, at, @visits[at])
  prove @visits[at].is_reached

  :act(action, branches) = @plan.steps[at] else return
  outcome = @world.outcomes(state, action)
      .first_where(outcome => outcome.state == to and branches.get(outcome.seen) == next)
    else return
  prove @visits[at].seen.has(outcome.seen)
  if @visits[at].stays() {
    prove @layout.kept.get(@layout.places[at]) == at
    prove @trimmed.steps[@layout.places[at]] is :act(_, left)
      and left.get(outcome.seen) == @layout.places[next]
  } else {
    prove @visits[at].seen.key_at(0) == outcome.seen
    prove @visits[at].shortcut == next
  }
}

proof fn Cut.still_works(self, at: Int, state: State) {
  require @is_valid(),
    @world.may_come_to(@starts, @plan, at, state),
    @world.works_from(@plan, at, state)
  decreases @plan.steps.size - at

  claim @world.works_from(@trimmed, @layout.places[at], state)
  claim @world.runs_as(@trimmed, @layout.places[at], @plan, at, state)

  prove @world.is_visit(@starts, @plan, at, @visits[at])

  if @plan.steps[at] is :act(action, branches) {
    prove every outcome in @world.outcomes(state, action) {
      @visits[at].seen.has(outcome.seen)
        and @world.works_from(@trimmed, @layout.places[branches[outcome.seen]], outcome.state)
        and @world.runs_as(
          @trimmed,
          @layout.places[branches[outcome.seen]],
          @plan,
          branches[outcome.seen],
          outcome.state,
        )
    } by {
      @follows(at, state, branches[outcome.seen], outcome.state)
      @still_works(branches[outcome.seen], outcome.state)
    }

    first = @world.outcomes(state, action)[0]
    @follows(at, state, branches[first.seen], first.state)
  }
}

proof fn Cut.still_comes_to(self, at: Int, state: State) {
  require @is_valid(), @world.may_come_to(@starts, @plan, at, state)
  decreases at

  claim @arrives(at, state)

  prove every earlier in 0..at {
    every before: State {
      if @world.may_come_to(@starts, @plan, earlier, before)
          and @world.may_lead(@plan, earlier, before, at, state) {
        @arrives(at, state)
      }
    }
  } by {
    @still_comes_to(earlier, before)
    @follows(earlier, before, at, state)
  }
}

// Whether the trimmed plan comes to this step's place in this state, given that step 0's place
// is 0. That follows in turn, since no run comes to a place before step 0's, and some run comes
// to 0.
spec fn Cut.arrives(self, at: Int, state: State) -> Bool {
  0 <= at < @layout.places.size
    and @layout.places[0] <= @layout.places[at]
    and (@layout.places[0] > 0 or @world.may_come_to(@starts, @trimmed, @layout.places[at], state))
}

proof fn Cut.is_safe_and_all_used(self) {
  require @is_valid(), @world.works(@starts, @plan)

  claim @world.works(@starts, @trimmed)
  claim every start in @starts { @world.runs_as(@trimmed, 0, @plan, 0, start) }
  claim every budget: Int {
    if @world.all_stay_within(@plan, 0, @starts, budget) {
      @world.all_stay_within(@trimmed, 0, @starts, budget)
    }
  }

  claim @world.uses_all(@starts, @trimmed)

  prove every at in 0..@plan.steps.size {
    every state: State {
      if @world.may_come_to(@starts, @plan, at, state) { @arrives(at, state) }
    }
  } by {
    @still_comes_to(at, state)
  }

  prove @world.may_visit(@starts, @plan, @layout.kept[0])
  prove every start in @starts {
    @world.works_from(@trimmed, 0, start) and @world.runs_as(@trimmed, 0, @plan, 0, start)
  } by {
    @still_works(0, start)
  }

  prove every start in @starts {
    every budget: Int {
      if @world.stays_within(@plan, 0, start, budget) {
        @world.stays_within(@trimmed, 0, start, budget)
      }
    }
  } by {
    @world.costs_no_more(@trimmed, 0, @plan, 0, start, budget)
  }

  prove every place, at in @layout.kept { @world.may_visit(@starts, @trimmed, place) } by {
    prove @world.may_visit(@starts, @plan, at)
  }

  prove every place, at in @layout.kept {
    every seen: Observation {
      if @visits[at].seen.has(seen) { @world.may_see(@starts, @trimmed, place, seen) }
    }
  }
}

// No cost is negative, so a run that leaves out some steps costs no more.
proof fn World.costs_no_more(
  self,
  trimmed: Plan<Action, Observation>,
  place: Int,
  plan: Plan<Action, Observation>,
  at: Int,
  state: State,
  budget: Int,
) {
  require @runs_as(trimmed, place, plan, at, state), @stays_within(plan, at, state, budget)
  decreases plan.steps.size - at

  claim @stays_within(trimmed, place, state, budget)

  :act(action, branches) = plan.steps[at] else return
  prove every outcome in @outcomes(state, action) {
    every later: Int {
      if @runs_as(trimmed, later, plan, branches[outcome.seen], outcome.state) {
        @stays_within(trimmed, later, outcome.state, budget - @cost(action, outcome.seen))
      }
    }
  } by {
    left = budget - @cost(action, outcome.seen)
    @costs_no_more(trimmed, later, plan, branches[outcome.seen], outcome.state, left)
  }

  // If the step is skipped, what it would have cost is to spare.
  rest = budget - @cost(action, @outcomes(state, action)[0].seen)
  if @stays_within(trimmed, place, state, rest) {
    @more_is_enough(trimmed, place, state, rest, budget)
  }
}

proof fn World.all_stay_if_all_used(
  self,
  starts: [State],
  plan: Plan<Action, Observation>,
  visits: [Visit<Observation>],
) {
  require @are_visits(starts, plan, visits)

  claim if @uses_all(starts, plan) {
    every visit in visits { visit.is_reached and visit.shortcut is none }
  }

  if @uses_all(starts, plan) {
    prove every at, visit in visits { visit.is_reached and visit.shortcut is none } by {
      if plan.steps[at] is :act(_, branches) and branches.size > 1 {
        prove visit.seen.has(branches.key_at(0)) and visit.seen.has(branches.key_at(1))
      }
    }
  }
}
