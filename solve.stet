// Finding a plan. The search runs on numbers and isn't trusted: its answer is put back into the
// user's terms, and checked against the world as the user described it.

part of lookfirst

import ./search { OutOfSets, Search }

pub type Answer<State, Action: Key + Copy + Owned, Observation: Key + Copy + Owned> =
  | plan(Plan<Action, Observation>)
  | unresolved(List<State>)        // These starts have no plan, and each of them is to blame.
  | unresolved_among(List<State>)  // They have no plan, but some may not be to blame.

pub type SolveError =
  | no_starts  // Every plan would work, and a script would be told that it was already done.
  | too_many_sets(Size)  // The search needed more than this `max_sets`. A plan may still exist.

SolveError is Shown {
  fn text(self) -> LogLine {
    match self {
      :no_starts => "there are no starting states"
      :too_many_sets(limit) => "no answer was found within max_sets, which is {limit}"
    }
  }
}

// Returns a plan that works from every one of the starts. If there's none, it returns some starts
// that no one plan works for, in the order given, and without any one of them the rest would have a
// plan.
//
// The search can take time and memory that are exponential in the number of states. `max_sets`
// limits how many sets of states it may meet. If that's enough to show that there's no plan, but
// not to finish narrowing the starts, then the answer is `:unresolved_among`.
pub fn World.solve(
  self,
  starts: [State],
  max_sets: Size? = none,
) -> Answer<State, Action, Observation> fails SolveError uses nothing {
  claim if starts.is_empty() { fails :no_starts } else if max_sets is none { succeeds }
  claim if succeeds and result is :plan(plan) { @works(starts, plan) }

  claim if succeeds and result is :unresolved(states) | :unresolved_among(states) {
    @has_no_plan(states) and @has_no_plan(starts) and every state in states { starts.has(state) }
  }

  // It says so whenever narrowing is cut short, which takes a limit and more than one state.
  claim if succeeds {
    (result is :unresolved_among(_)) == (Search.find_plan failed _)
  }

  claim if succeeds and result is :unresolved_among(states) {
    max_sets is not none and states.size > 1
  }

  // All of its work is one search, with the caller's limit. It gives up only on reaching that.
  claim Search.new.calls.size <= 1
  claim before Search.new(_, limit) { limit == max_sets }
  claim if fails and not starts.is_empty() { fails :too_many_sets(met) and max_sets == met }
  claim if fails and not starts.is_empty() { Search.find_plan failed _ }

  if starts.is_empty() { fail :no_starts }
  var (numbering, search) = @start_search(starts, max_sets, _ => true)
  @checked_answer(starts, numbering, edit search)
}

// Runs the search from the starts, and checks what it says.
fn World.checked_answer(
  self,
  starts: [State],
  numbering: Numbering<State, Action, Observation>,
  edit search: Search,
) -> Answer<State, Action, Observation> fails SolveError {
  found = search.find_plan(numbering.start_ids) catch OutOfSets(_) {
    fail :too_many_sets(search.sets_met)
  }

  if found is some(steps) {
    plan = numbering.plan_of(steps)
    if @find_flaw(starts, plan) is not none { panic("the search's plan works") }
    return :plan(plan)
  }

  group = search.narrow(numbering.start_ids)
  trap = numbering.trap_of(search.dead_ends.explain(search.graph, group.states))
  if not @traps_starts(trap, starts) { panic("the search's dead ends have no way out") }
  if group.is_minimal { :unresolved(trap[0].states) } else { :unresolved_among(trap[0].states) }
}
