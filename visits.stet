// Which parts of a plan the runs from some starts use.

part of lookfirst

// What may happen at one step, over all the ways of coming to it.
type Visit<Observation: Key + Copy + Owned> {
  is_reached: Bool,
  seen: Set<Observation> = Set(),
  changes_state: Bool = false,
  sure_next: Size? = none,  // Where it leads, if it has several branches and only one is taken.
}

// Returns a visit for each step of a plan that's known to have no flaw.
fn World.visits(
  self,
  starts: [State],
  plan: Plan<Action, Observation>,
) -> List<Visit<Observation>> {
  var visits = List<Visit<Observation>>()
  var possible = List.filled(plan.steps.size, Set<State>())
  possible[0] = Set.of(starts)
  for at in 0..plan.steps.size {
    // As in `find_flaw`, a step's states aren't kept once it has been taken.
    states = replace(edit possible[at], Set()).keys()
    visits.push(@visit(plan, at, states, edit possible))
  }

  visits
}

// Takes one step in each of these states, and adds each state that may follow to the set of the
// step that it leads to.
fn World.visit(
  self,
  plan: Plan<Action, Observation>,
  at: Size,
  states: [State],
  edit possible: List<Set<State>>,
) -> Visit<Observation> {
  require at < plan.steps.size, possible.size == plan.steps.size

  var visit = Visit<Observation> { is_reached: not states.is_empty() }
  :act(action, branches) = plan.steps[at] else return visit
  for state in states {
    for outcome in @outcomes(state, action) {
      next = branches.get(outcome.seen) else panic("the plan has no flaw")
      possible[next].add(outcome.state)
      visit.seen.add(outcome.seen)
      if outcome.state != state { visit.changes_state = true }
    }
  }

  if branches.size > 1 and visit.seen.size == 1 { visit.sure_next = branches[visit.seen.key_at(0)] }
  visit
}
