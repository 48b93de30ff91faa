// Trimming a plan to the starts that are left.

part of lookfirst

pub type Trimming<State, Action: Key + Copy + Owned, Observation: Key + Copy + Owned> =
  | plan(Plan<Action, Observation>)
  | flaw(Flaw<State, Observation>)

// Whether every step and branch of a plan is taken by some run from the starts.
pub spec fn World.uses_all(self, starts: [State], plan: Plan<Action, Observation>) -> Bool {
  every at, step in plan.steps {
    @may_visit(starts, plan, at)
      and if step is :act(_, branches) {
        every seen, _ in branches { @may_see(starts, plan, at, seen) }
      }
  }
}

// Whether every run of `trimmed` from its step `place`, with the world in this state, is a run of
// `plan` from its step `at`, less some steps at which no outcome changes the state.
pub spec fn World.runs_as(
  self,
  trimmed: Plan<Action, Observation>,
  place: Int,
  plan: Plan<Action, Observation>,
  at: Int,
  state: State,
) -> Bool {
  decreases plan.steps.size - at

  if not (0 <= at < plan.steps.size and 0 <= place < trimmed.steps.size) { return false }
  :act(action, branches) = plan.steps[at] else return trimmed.steps[place] is :done
  if @outcomes(state, action).size == 0 { return false }
  is_taken = trimmed.steps[place] is :act(same, left)
    and same == action
    and every outcome in @outcomes(state, action) {
      branches.get(outcome.seen) is some(next)
        and next > at
        and left.get(outcome.seen) is some(later)
        and @runs_as(trimmed, later, plan, next, outcome.state)
    }

  is_taken or every outcome in @outcomes(state, action) {
    outcome.state == state
      and branches.get(outcome.seen) is some(next)
      and next > at
      and @runs_as(trimmed, place, plan, next, state)
  }
}

// Returns a plan without the steps and branches that no run from these starts takes, or the plan's
// flaw if it has one. It fails with `:no_starts` if there are none.
//
// A step that's left with one of its several branches goes too, but only if every outcome leaves
// every state that's possible there as it is.
pub fn World.trim(
  self,
  starts: [State],
  plan: Plan<Action, Observation>,
) -> Trimming<State, Action, Observation> fails SolveError {
  claim if starts.is_empty() { fails :no_starts } else { succeeds }
  claim if succeeds { (result is :plan(_)) == @works(starts, plan) }

  claim if succeeds and result is :flaw(flaw) { @has_flaw(starts, plan, flaw) }

  // Trimming never breaks a plan, and leaves nothing idle.
  claim if succeeds and result is :plan(trimmed) {
    @uses_all(starts, trimmed) and @works(starts, trimmed)
  }

  // No repair or precaution is lost, and any budget that was enough still is.
  claim if succeeds and result is :plan(trimmed) {
    every start in starts { @runs_as(trimmed, 0, plan, 0, start) }
  }

  claim if succeeds and result is :plan(trimmed) {
    every budget: Int {
      if @all_stay_within(plan, 0, starts, budget) { @all_stay_within(trimmed, 0, starts, budget) }
    }
  }

  // A plan with nothing idle is left as it is.
  claim if succeeds and result is :plan(trimmed) and @uses_all(starts, plan) {
    trimmed.steps == plan.steps
  }

  if @find_flaw(starts, plan) is some(flaw) { return :flaw(flaw) }
  visits = @visits(starts, plan)
  proof @all_stay_if_all_used(starts, plan, visits)
  layout = lay_out(visits)
  trimmed = plan.cut(visits, layout)

  // It needs no check, since each step that stays is taken in just the states that it was before.
  proof Cut { world: self, starts, plan, visits, layout, trimmed }.is_safe_and_all_used()
  :plan(trimmed)
}

// The positions of the steps that stay. A branch that led to the step `at` will lead to
// `places[at]`.
type Layout { kept: List<Size>, places: List<Size> }

// Whether each step that stays has a place of its own, and a skipped one has that of its shortcut.
spec fn is_layout<Observation: Key + Copy + Owned>(
  layout: Layout,
  visits: [Visit<Observation>],
) -> Bool {
  layout.places.size == visits.size
    and (every place, at in layout.kept {
      at < visits.size and visits[at].stays() and layout.places[at] == place
    })
    and every at, visit in visits {
      if visit.shortcut is some(next) {
        at < next < visits.size and layout.places[at] == layout.places[next]
      } else {
        not visit.is_reached or layout.kept.get(layout.places[at]) == at
      }
    }
}

// Numbers the steps that stay from 0, in the order that they had.
fn lay_out<Observation: Key + Copy + Owned>(visits: [Visit<Observation>]) -> Layout {
  spec is_forward = every at, visit in visits {
    if visit.shortcut is some(next) { at < next < visits.size }
  }

  claim if is_forward { is_layout(result, visits) }
  claim if (every visit in visits { visit.stays() }) {
    result.kept.size == visits.size and every at, place in result.places { place == at }
  }

  var places = List.filled(visits.size, Size(0)), kept = List<Size>()
  for at, visit in visits {
    invariant every place, earlier in kept {
      earlier < at and visits[earlier].stays() and places[earlier] == place
    }

    invariant every earlier in 0..at {
      if visits[earlier].stays() { kept.get(places[earlier]) == earlier }
    }

    invariant if (every other in visits { other.stays() }) {
      kept.size == at and every earlier in 0..at { places[earlier] == earlier }
    }

    if visit.stays() {
      places[at] = kept.size
      kept.push(at)
    }
  }

  // Going backward passes over any number of skipped steps in a row.
  spec numbered = places
  for at, visit in reverse visits {
    invariant every other in 0..visits.size {
      if visits[other].stays() { places[other] == numbered[other] }
    }

    invariant every later in at..visits.size {
      if is_forward and visits[later].shortcut is some(next) { places[later] == places[next] }
    }

    if visit.shortcut is some(next) { places[at] = places[next] }
  }

  Layout { kept, places }
}

// Returns the steps that stay, with the branches that their visits take.
fn Plan.cut(self, visits: [Visit<Observation>], layout: Layout) -> Plan<Action, Observation> {
  claim result.is_cut_from(self, visits, layout)

  Plan.of(layout.kept.map(at => @steps[at].cut(visits[at].seen, layout.places)))
    else panic("the steps keep their order")
}

spec fn Plan.is_cut_from(
  self,
  plan: Plan<Action, Observation>,
  visits: [Visit<Observation>],
  layout: Layout,
) -> Bool {
  @steps.size == layout.kept.size and every place, at in layout.kept {
    at < plan.steps.size
      and at < visits.size
      and @steps[place].is_cut_from(plan.steps[at], visits[at].seen, layout.places)
  }
}

// Returns the step with just these branches, each leading to its new place.
fn Step.cut(self, taken: Set<Observation>, places: [Size]) -> Step<Action, Observation> {
  claim result.is_cut_from(self, taken, places)

  :act(action, branches) = self else return :done

  // There may be far more branches than are taken, and a check never looks at the others.
  ordered = taken.keys().sorted_by(seen => branches.position(seen) else panic("it has a branch"))
  var left = Map<Observation, Size>()
  for done, seen in ordered {
    invariant every other: Observation { left.has(other) == ordered[..done].has(other) }
    invariant every other, place in left {
      branches.get(other) is some(next) and places.get(next) == place
    }

    left[seen] = places[branches[seen]]
  }

  :act(action, left)
}

spec fn Step.is_cut_from(
  self,
  step: Step<Action, Observation>,
  taken: Set<Observation>,
  places: [Size],
) -> Bool {
  :act(action, branches) = step else return self is :done
  self is :act(same, left) and same == action and every seen: Observation {
    if taken.has(seen) and branches.get(seen) is some(next) {
      next < places.size and left.get(seen) == places[next]
    } else {
      not left.has(seen)
    }
  }
}
