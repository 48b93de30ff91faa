// Trimming a plan to the starts that are left.

part of lookfirst

pub type Trimming<State, Action: Key + Copy + Owned, Observation: Key + Copy + Owned> =
  | plan(Plan<Action, Observation>)
  | flaw(Flaw<State, Observation>)

// Returns a plan without the steps and branches that no run from these starts takes, or the plan's
// flaw if it has one. It fails with `:no_starts` if there are none.
//
// A step that's left with one of its several branches goes too. But if the plan wouldn't work with
// all of those gone, the ones that can change the state stay.
pub fn World.trim(
  self,
  starts: [State],
  plan: Plan<Action, Observation>,
) -> Trimming<State, Action, Observation> fails SolveError {
  if @find_flaw(starts, plan) is some(flaw) { return :flaw(flaw) }
  visits = @visits(starts, plan)

  // Knowing what a step will show doesn't mean that the plan can do without what it does.
  if visits.any(visit => visit.sure_next is not none and visit.changes_state) {
    shorter = plan.cut(visits, :looks_and_changes)
    if @find_flaw(starts, shorter) is none {
      // Its steps are now taken in other states, which may need fewer branches.
      return :plan(shorter.cut(@visits(starts, shorter), :looks))
    }
  }

  :plan(plan.cut(visits, :looks))
}

// Which to skip, of the steps whose branch is known. A look is one that leaves the state as it is.
type Skipping = looks | looks_and_changes

// Returns where to go instead, if this visit's step is to be skipped.
fn Visit.shortcut(self, skipping: Skipping) -> Size? {
  if @changes_state and skipping is :looks { none } else { @sure_next }
}

// Returns the steps and branches that the visits use, in the same order.
fn Plan.cut(self, visits: [Visit<Observation>], skipping: Skipping) -> Plan<Action, Observation> {
  require visits.size == @steps.size

  // A branch that led to the step `at` will lead to `places[at]`.
  var places = List.filled(@steps.size, Size(0)), kept = List<Size>()
  for at, visit in visits {
    if visit.is_reached and visit.shortcut(skipping) is none {
      places[at] = kept.size
      kept.push(at)
    }
  }

  // Going backward passes over any number of skipped steps in a row.
  for at, visit in reverse visits {
    if visit.shortcut(skipping) is some(next) { places[at] = places[next] }
  }

  Plan.of(kept.map(at => @steps[at].cut(visits[at].seen, places)))
    else panic("the steps keep their order")
}

// Returns the step with just these branches, each leading to its new place.
fn Step.cut(self, taken: Set<Observation>, places: [Size]) -> Step<Action, Observation> {
  :act(action, branches) = self else return :done
  var left = Map<Observation, Size>()
  for seen, next in branches {
    if taken.has(seen) { left[seen] = places[next] }
  }

  :act(action, left)
}
