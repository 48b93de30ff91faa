// What it means for a plan to work, and a check that's proved to decide it.

part of lookfirst

// Whether following a plan from the step `at`, with the world in this state, takes only allowed
// actions and ends at a goal, whatever the outcomes are.
pub spec fn World.works_from(self, plan: Plan<Action, Observation>, at: Int, state: State) -> Bool {
  decreases plan.steps.size - at

  if not 0 <= at < plan.steps.size { return false }
  :act(action, branches) = plan.steps[at] else return @is_goal(state)
  @outcomes(state, action).size > 0 and every outcome in @outcomes(state, action) {
    branches.get(outcome.seen) is some(next)
      and next > at
      and @works_from(plan, next, outcome.state)
  }
}

// Whether a plan works from every one of the starts.
spec fn World.works(self, starts: [State], plan: Plan<Action, Observation>) -> Bool {
  every start in starts { @works_from(plan, 0, start) }
}

// How a plan can go wrong: it may come to this step with the world in this state.
pub data Flaw<State, Observation> { step: Size, state: State, reason: Reason<Observation> }

pub type Reason<Observation> = not_a_goal | not_allowed | no_branch(Observation)

// Whether a script that follows a plan from one of the starts may come to the step `at` with the
// world in this state.
pub spec fn World.may_come_to(
  self,
  starts: [State],
  plan: Plan<Action, Observation>,
  at: Int,
  state: State,
) -> Bool {
  decreases at

  if not 0 <= at < plan.steps.size { return false }
  if at == 0 { return starts.has(state) }
  any earlier in 0..at {
    any before: State {
      @may_come_to(starts, plan, earlier, before) and @may_lead(plan, earlier, before, at, state)
    }
  }
}

// Whether taking the step `at` in this state may lead straight to the step `next`, in the state
// `to`.
spec fn World.may_lead(
  self,
  plan: Plan<Action, Observation>,
  at: Int,
  state: State,
  next: Int,
  to: State,
) -> Bool {
  0 <= at < plan.steps.size
    and plan.steps[at] is :act(action, branches)
    and any outcome in @outcomes(state, action) {
      outcome.state == to and branches.get(outcome.seen) is some(step) and step == next
    }
}

// Whether the step `at` goes wrong in this state, for this reason.
pub spec fn World.goes_wrong(
  self,
  plan: Plan<Action, Observation>,
  at: Int,
  state: State,
  reason: Reason<Observation>,
) -> Bool {
  if not 0 <= at < plan.steps.size { return false }
  match reason {
    :not_a_goal => plan.steps[at] is :done and not @is_goal(state)
    :not_allowed => plan.steps[at] is :act(action, _) and @outcomes(state, action).size == 0
    :no_branch(seen) => plan.steps[at] is :act(action, branches)
      and not branches.has(seen)
      and any outcome in @outcomes(state, action) { outcome.seen == seen }
  }
}

// Whether this flaw can really happen to a script that follows a plan from one of the starts.
spec fn World.has_flaw(
  self,
  starts: [State],
  plan: Plan<Action, Observation>,
  flaw: Flaw<State, Observation>,
) -> Bool {
  @may_come_to(starts, plan, flaw.step, flaw.state)
    and @goes_wrong(plan, flaw.step, flaw.state, flaw.reason)
}

// Returns a way that the plan can go wrong, or none if it works from every one of the starts. Use
// it on a plan that was written by hand, or made before the world changed. It fails with
// `:no_starts` if there are none.
pub fn World.find_flaw(
  self,
  starts: [State],
  plan: Plan<Action, Observation>,
) -> Flaw<State, Observation>? fails SolveError {
  claim if starts.is_empty() { fails :no_starts } else { succeeds }
  claim if succeeds { (result is none) == @works(starts, plan) }

  // No plan passes just because there was nothing to check.
  claim if succeeds and result is none {
    any start in starts { @works_from(plan, 0, start) }
  }

  // The flaw that it names can really happen.
  claim if succeeds and result is some(flaw) { @has_flaw(starts, plan, flaw) }

  claim terminates
  claim never panics

  if starts.is_empty() { fail :no_starts }

  // The states that the world may be in at each step. Branches only lead forward, so a step's set
  // is complete by the time that the loop comes to it.
  var possible = List.filled(plan.steps.size, Set<State>())
  possible[0] = Set.of(starts)
  spec plan_works = @works(starts, plan)
  for at in 0..plan.steps.size {
    invariant possible.size == plan.steps.size
    invariant plan_works == @all_work_from(plan, possible, at)
    invariant @may_come_to_all(starts, plan, possible)

    // No later step needs this set. Keeping them all would take memory for every step and state.
    states = replace(edit possible[at], Set()).keys()
    for done, state in states {
      invariant possible.size == plan.steps.size
      invariant plan_works
        == (@all_work_from(plan, possible, at + 1)
          and every left in states[done..] { @works_from(plan, at, left) })
      invariant @may_come_to_all(starts, plan, possible)

      prove @may_come_to(starts, plan, at, state)
      if @take_step(plan, at, state, edit possible) is some(reason) {
        return Flaw { step: at, state, reason }
      }
    }
  }

  none
}

// Takes one step in one state. Adds each state that may follow to the set of the step that it leads
// to, or returns why the step can't be taken.
fn World.take_step(
  self,
  plan: Plan<Action, Observation>,
  at: Size,
  state: State,
  edit possible: List<Set<State>>,
) -> Reason<Observation>? {
  require at < plan.steps.size, possible.size == plan.steps.size

  claim possible.size == plan.steps.size
  claim if result is none {
    @all_work_from(plan, possible, at + 1)
      == (@all_work_from(plan, old possible, at + 1) and @works_from(plan, at, state))
  } else {
    not @works_from(plan, at, state)
  }

  claim if result is some(reason) { @goes_wrong(plan, at, state, reason) }
  claim every next, states in possible {
    every to in states {
      (old possible)[next].has(to) or @may_lead(plan, at, state, next, to)
    }
  }

  :act(action, branches) = plan.steps[at]
    else return if @is_goal(state) { none } else { :not_a_goal }
  outcomes = @outcomes(state, action)
  if outcomes.is_empty() { return :not_allowed }
  for done, outcome in outcomes {
    invariant @all_work_from(plan, possible, at + 1)
      == (@all_work_from(plan, old possible, at + 1) and every earlier in outcomes[..done] {
        branches.get(earlier.seen) is some(next) and @works_from(plan, next, earlier.state)
      })

    next = branches.get(outcome.seen) else return :no_branch(outcome.seen)
    possible[next].add(outcome.state)
  }

  none
}

// Whether the plan works from each step, beginning with `first`, in all of that step's states.
spec fn World.all_work_from(
  self,
  plan: Plan<Action, Observation>,
  possible: [Set<State>],
  first: Int,
) -> Bool {
  every at, states in possible {
    if at >= first {
      every state in states { @works_from(plan, at, state) }
    }
  }
}

// Whether a script may come to each step in all of that step's states.
spec fn World.may_come_to_all(
  self,
  starts: [State],
  plan: Plan<Action, Observation>,
  possible: [Set<State>],
) -> Bool {
  every at, states in possible {
    every state in states { @may_come_to(starts, plan, at, state) }
  }
}
