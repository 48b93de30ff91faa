// Which parts of a plan the runs from some starts use, and which steps they could skip.

part of lookfirst

// Whether some run from the starts comes to the step `at`.
pub spec fn World.may_visit(
  self,
  starts: [State],
  plan: Plan<Action, Observation>,
  at: Int,
) -> Bool {
  any state: State { @may_come_to(starts, plan, at, state) }
}

// Whether some run from the starts observes `seen` at the step `at`.
pub spec fn World.may_see(
  self,
  starts: [State],
  plan: Plan<Action, Observation>,
  at: Int,
  seen: Observation,
) -> Bool {
  0 <= at < plan.steps.size and plan.steps[at] is :act(action, _) and any state: State {
    @may_come_to(starts, plan, at, state) and @may_show(state, action, seen)
  }
}

// What may happen at one step, over all the ways of coming to it.
type Visit<Observation: Key + Copy + Owned> {
  is_reached: Bool,
  seen: Set<Observation> = Set(),
  changes_state: Bool = false,
  shortcut: Size? = none,  // Where to go instead, if the step is to be skipped.
}

// A step is skipped if it has several branches, only one is taken, and it changes no state. One
// that changes a state may be a repair or a precaution.
fn Visit.find_shortcut(self, branches: Map<Observation, Size>) -> Size? {
  is_skipped = branches.size > 1 and @seen.size == 1 and not @changes_state
  if is_skipped { branches[@seen.key_at(0)] } else { none }
}

fn Visit.stays(self) -> Bool { @is_reached and @shortcut is none }

// Whether a visit describes what the runs from the starts do at the step `at`.
spec fn World.is_visit(
  self,
  starts: [State],
  plan: Plan<Action, Observation>,
  at: Int,
  visit: Visit<Observation>,
) -> Bool {
  0 <= at < plan.steps.size
    and visit.fits(plan.steps[at])
    and visit.is_reached == @may_visit(starts, plan, at)
    and (every seen: Observation { visit.seen.has(seen) == @may_see(starts, plan, at, seen) })
    and (visit.changes_state or every state: State {
      if @may_come_to(starts, plan, at, state) { @leaves_alone(plan.steps[at], state) }
    })
}

spec fn World.are_visits(
  self,
  starts: [State],
  plan: Plan<Action, Observation>,
  visits: [Visit<Observation>],
) -> Bool {
  visits.size == plan.steps.size
    and every at, visit in visits { @is_visit(starts, plan, at, visit) }
}

spec fn World.leaves_alone(self, step: Step<Action, Observation>, state: State) -> Bool {
  :act(action, _) = step else return true
  every outcome in @outcomes(state, action) { outcome.state == state }
}

// Whether `shortcut`, if there is one, is right for this step.
spec fn Visit.fits<Observation: Key + Copy + Owned, Action: Key + Copy + Owned>(
  self,
  step: Step<Action, Observation>,
) -> Bool {
  next = @shortcut else return true
  step is :act(_, branches)
    and branches.size > 1
    and @seen.size == 1
    and not @changes_state
    and branches.get(@seen.key_at(0)) == next
}

// Returns a visit for each step of a plan that's known to have no flaw.
fn World.visits(
  self,
  starts: [State],
  plan: Plan<Action, Observation>,
) -> List<Visit<Observation>> {
  claim @are_visits(starts, plan, result)

  var visits = List<Visit<Observation>>()
  var possible = List.filled(plan.steps.size, Set<State>())
  possible[0] = Set.of(starts)
  for at in 0..plan.steps.size {
    invariant possible.size == plan.steps.size and visits.size == at
    invariant every earlier, visit in visits { @is_visit(starts, plan, earlier, visit) }
    invariant @may_come_to_all(starts, plan, possible)
    invariant at > 0 or every start in starts { possible[0].has(start) }
    invariant every earlier in 0..at {
      every state: State {
        if @may_come_to(starts, plan, earlier, state) {
          @has_all_after(plan, earlier, state, possible, at)
        }
      }
    }

    // Branches only lead forward, so this step's set is complete.
    prove every earlier in 0..at {
      every before: State {
        every state: State {
          if @may_come_to(starts, plan, earlier, before)
              and @may_lead(plan, earlier, before, at, state) {
            possible[at].has(state)
          }
        }
      }
    }

    prove every state: State {
      possible[at].has(state) == @may_come_to(starts, plan, at, state)
    }

    // As in `find_flaw`, a step's states aren't kept once it has been taken.
    states = replace(edit possible[at], Set()).keys()
    prove every state: State { states.has(state) == @may_come_to(starts, plan, at, state) }
    visits.push(@visit(plan, at, states, edit possible))
  }

  visits
}

// Takes one step in each of these states, and adds each state that may follow to the set of the
// step that it leads to.
fn World.visit(
  self,
  plan: Plan<Action, Observation>,
  at: Size,
  states: [State],
  edit possible: List<Set<State>>,
) -> Visit<Observation> {
  require at < plan.steps.size, possible.size == plan.steps.size

  claim possible.size == plan.steps.size
  claim result.is_reached == (states.size > 0) and result.fits(plan.steps[at])
  claim every seen: Observation {
    result.seen.has(seen)
      == (plan.steps[at] is :act(taken, _)
        and any state in states { @may_show(state, taken, seen) })
  }

  claim result.changes_state == any state in states { not @leaves_alone(plan.steps[at], state) }
  claim every next in 0..possible.size {
    every to: State {
      possible[next].has(to)
        == ((old possible)[next].has(to)
          or any state in states { @may_lead(plan, at, state, next, to) })
    }
  }

  var visit = Visit<Observation> { is_reached: not states.is_empty() }
  :act(action, branches) = plan.steps[at] else return visit
  for done, state in states {
    invariant every seen: Observation {
      visit.seen.has(seen) == any earlier in states[..done] { @may_show(earlier, action, seen) }
    }

    invariant visit.changes_state
      == any earlier in states[..done] { not @leaves_alone(plan.steps[at], earlier) }
    invariant every next in 0..possible.size {
      every to: State {
        possible[next].has(to)
          == ((old possible)[next].has(to)
            or any earlier in states[..done] { @may_lead(plan, at, earlier, next, to) })
      }
    }

    outcomes = @outcomes(state, action)
    spec before = possible
    for count, outcome in outcomes {
      invariant every step in 0..possible.size {
        every to: State {
          possible[step].has(to)
            == (before[step].has(to) or any earlier in outcomes[..count] {
              earlier.state == to and branches.get(earlier.seen) == step
            })
        }
      }

      next = branches.get(outcome.seen) else panic("the plan has no flaw")
      possible[next].add(outcome.state)
      visit.seen.add(outcome.seen)
      if outcome.state != state { visit.changes_state = true }
    }
  }

  visit.shortcut = visit.find_shortcut(branches)
  visit
}

// Whether the sets of the steps from `first` on have all that may follow the step `at` in this
// state.
spec fn World.has_all_after(
  self,
  plan: Plan<Action, Observation>,
  at: Int,
  state: State,
  possible: [Set<State>],
  first: Int,
) -> Bool {
  every next, states in possible {
    every to: State {
      if next >= first and @may_lead(plan, at, state, next, to) { states.has(to) }
    }
  }
}
