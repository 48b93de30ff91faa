// Finding a plan. The search runs on numbers and isn't trusted: its answer is put back into the
// user's terms, and checked against the world as the user described it.

part of lookfirst

import ./dead_ends { Explained }
import ./graph { Arrow, Graph, StateId }
import ./search { Choice, OutOfSets, Search }

pub type Answer<State, Action: Key + Copy + Owned, Observation: Key + Copy + Owned> =
  | plan(Plan<Action, Observation>)
  | unresolved(List<State>)        // These starts have no plan, and each of them is to blame.
  | unresolved_among(List<State>)  // They have no plan, but some may not be to blame.

pub type SolveError =
  | no_starts  // Every plan would work, and a script would be told that it was already done.
  | too_many_sets(Size)  // The search needed more than this `max_sets`. A plan may still exist.

SolveError is Shown {
  fn text(self) -> LogLine {
    match self {
      :no_starts => "there are no starting states"
      :too_many_sets(limit) => "no answer was found within max_sets, which is {limit}"
    }
  }
}

// Returns a plan that works from every one of the starts. If there's none, it returns some starts
// that no one plan works for, in the order given, and without any one of them the rest would have a
// plan.
//
// The search can take time and memory that are exponential in the number of states. `max_sets`
// limits how many sets of states it may meet. If that's enough to show that there's no plan, but
// not to finish narrowing the starts, then the answer is `:unresolved_among`.
pub fn World.solve(
  self,
  starts: [State],
  max_sets: Size? = none,
) -> Answer<State, Action, Observation> fails SolveError uses nothing {
  claim if starts.is_empty() { fails :no_starts } else if max_sets is none { succeeds }
  claim if succeeds and result is :plan(plan) {
    every start in starts { @works_from(plan, 0, start) }
  }

  claim if succeeds and result is :unresolved(states) | :unresolved_among(states) {
    @has_no_plan(states) and @has_no_plan(starts) and every state in states { starts.has(state) }
  }

  // It says so whenever narrowing is cut short, which takes a limit and more than one state.
  claim if succeeds {
    (result is :unresolved_among(_)) == (Search.find_plan failed _)
  }

  claim if succeeds and result is :unresolved_among(states) {
    max_sets is not none and states.size > 1
  }

  // All of its work is one search, with the caller's limit. It gives up only on reaching that.
  claim Search.new.calls.size <= 1
  claim before Search.new(_, limit) { limit == max_sets }
  claim if fails and not starts.is_empty() { fails :too_many_sets(met) and max_sets == met }
  claim if fails and not starts.is_empty() { Search.find_plan failed _ }

  if starts.is_empty() { fail :no_starts }
  var numbering = Numbering<State, Action, Observation> { states: Set.of(starts) }
  ids = List.filled_by(numbering.states.size, id => u32(id))
  graph = numbering.graph_of(self, _ => true)
  var search = Search.new(graph, max_sets)
  @checked_answer(starts, ids, numbering, edit search)
}

// Runs the search from the starts, whose numbers are `ids`, and checks what it says.
fn World.checked_answer(
  self,
  starts: [State],
  ids: [StateId],
  numbering: Numbering<State, Action, Observation>,
  edit search: Search,
) -> Answer<State, Action, Observation> fails SolveError {
  found = search.find_plan(ids) catch OutOfSets(_) { fail :too_many_sets(search.sets_met) }

  if found is some(steps) {
    plan = numbering.plan_of(steps)
    if @find_flaw(starts, plan) is not none { panic("the search's plan works") }
    return :plan(plan)
  }

  group = search.narrow(ids)
  trap = numbering.trap_of(search.dead_ends.explain(search.graph, group.states))
  if not @traps_starts(trap, starts) { panic("the search's dead ends have no way out") }
  if group.is_minimal { :unresolved(trap[0].states) } else { :unresolved_among(trap[0].states) }
}

// A value's number is its position in one of these sets.
type Numbering<State: Key + Copy + Owned, Action: Key + Copy + Owned, Observation: Key + Copy + Owned> {
  states: Set<State>,
  actions: Set<Action> = Set(),
  observations: Set<Observation> = Set(),
}

fn number<T: Key + Copy + Owned>(edit known: Set<T>, value: T) -> u32 {
  if known.position(value) is some(position) { return u32(position) }
  known.add(value)
  u32(known.size - 1)
}

// Numbers all that can be reached from the states that are numbered already, by the actions that
// are kept, and returns that part of the world.
fn Numbering.graph_of(
  edit self,
  world: World<State, Action, Observation>,
  is_kept: fn(Action) -> Bool,
) -> Graph {
  var is_goal = List<Bool>(), arrows = List<List<Arrow>>()
  while arrows.size < @states.size {
    state = @states.key_at(arrows.size)
    is_goal.push(world.is_goal(state))
    var row = List<Arrow>()
    if world.moves.get(state) is some(moves) {
      for action, outcomes in moves {
        if not is_kept(action) { continue }
        for outcome in outcomes {
          row.push(Arrow {
            action: number(edit @actions, action),
            seen: number(edit @observations, outcome.seen),
            to: number(edit @states, outcome.state),
          })
        }
      }
    }

    arrows.push(row)
  }

  Graph.new(is_goal, arrows)
}

fn Numbering.plan_of(self, choices: [Choice?]) -> Plan<Action, Observation> {
  var steps = List<Step<Action, Observation>>()
  for step in choices {
    if step is some(choice) {
      branches = Map.of(choice.branches, ((seen, next)) => (copy @observations.key_at(seen), next))
      steps.push(:act(@actions.key_at(choice.action), branches))
    } else {
      steps.push(:done)
    }
  }

  Plan.of(steps) else panic("the search's branches lead forward")
}

fn Numbering.trap_of(self, dead_ends: [Explained]) -> List<DeadEnd<State, Action, Observation>> {
  dead_ends.map(dead_end => DeadEnd {
    states: @states_of(dead_end),
    setbacks: @setbacks_of(dead_end),
  })
}

fn Numbering.states_of(self, set: Explained) -> List<State> {
  set.states.map(state => copy @states.key_at(state))
}

fn Numbering.setbacks_of(self, set: Explained) -> Map<Action, Setback<Observation>> {
  Map.of(set.setbacks, ((action, seen, next)) => {
    (copy @actions.key_at(action), Setback { seen: copy @observations.key_at(seen), next })
  })
}
