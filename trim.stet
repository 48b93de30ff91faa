// Trimming a plan to the starts that are left.

part of lookfirst

pub type Trimming<State, Action: Key + Copy + Owned, Observation: Key + Copy + Owned> =
  | plan(Plan<Action, Observation>)
  | flaw(Flaw<State, Observation>)

// Returns a plan without the steps and branches that no run from these starts takes, or the plan's
// flaw if it has one. It fails with `:no_starts` if there are none.
//
// A step that's left with one of its several branches goes too, unless it can change the state.
pub fn World.trim(
  self,
  starts: [State],
  plan: Plan<Action, Observation>,
) -> Trimming<State, Action, Observation> fails SolveError {
  if @find_flaw(starts, plan) is some(flaw) { return :flaw(flaw) }
  :plan(plan.cut(@visits(starts, plan)))
}

// Returns the steps and branches that the visits use, in the same order.
fn Plan.cut(self, visits: [Visit<Observation>]) -> Plan<Action, Observation> {
  require visits.size == @steps.size

  // A branch that led to the step `at` will lead to `places[at]`.
  var places = List.filled(@steps.size, Size(0)), kept = List<Size>()
  for at, visit in visits {
    if visit.is_reached and @steps[at].shortcut(visit) is none {
      places[at] = kept.size
      kept.push(at)
    }
  }

  // Going backward passes over any number of skipped steps in a row.
  for at, visit in reverse visits {
    if @steps[at].shortcut(visit) is some(next) { places[at] = places[next] }
  }

  Plan.of(kept.map(at => @steps[at].cut(visits[at].seen, places)))
    else panic("the steps keep their order")
}

// Returns where to go instead, if this step is to be skipped.
fn Step.shortcut(self, visit: Visit<Observation>) -> Size? {
  :act(_, branches) = self else return none
  if branches.size < 2 or visit.seen.size != 1 or visit.changes_state { return none }
  branches[visit.seen.key_at(0)]
}

// Returns the step with just these branches, each leading to its new place.
fn Step.cut(self, taken: Set<Observation>, places: [Size]) -> Step<Action, Observation> {
  :act(action, branches) = self else return :done
  var left = Map<Observation, Size>()
  for seen, next in branches {
    if taken.has(seen) { left[seen] = places[next] }
  }

  :act(action, left)
}
