// The searches run on numbers. This puts a world into numbers, and puts what a search finds back
// into the user's terms.

part of lookfirst

import ./cheapest { Costs, PlanPoint }
import ./search { Choice, Search }
import ./state_graph { Arrow, SetWithSetbacks, StateGraph, StateId }

// A value's number is its position in one of these sets.
type Numbering<State: Key + Copy + Owned, Action: Key + Copy + Owned, Observation: Key + Copy + Owned> {
  states: Set<State>,
  actions: Set<Action> = Set(),
  observations: Set<Observation> = Set(),
  start_ids: List<StateId>,
}

// Numbers the part of the world that the kept actions reach from the starts, and makes a search of
// it. Numbers settle ties, so every search begins here, and goes as `solve` would in a world that
// had only those actions.
fn World.start_search(
  self,
  starts: [State],
  max_sets: Size?,
  is_kept: fn(Action) -> Bool,
) -> (Numbering<State, Action, Observation>, Search) {
  states = Set.of(starts)
  start_ids = List.filled_by(states.size, id => u32(id))
  var numbering = Numbering<State, Action, Observation> { states, start_ids }
  graph = numbering.graph_of(self, is_kept)
  (numbering, Search.new(graph, max_sets))
}

fn number<T: Key + Copy + Owned>(edit known: Set<T>, value: T) -> u32 {
  if known.position(value) is some(position) { return u32(position) }
  known.add(value)
  u32(known.size - 1)
}

// Numbers all that can be reached from the states that are numbered already, by the actions that
// are kept, and returns that part of the world.
fn Numbering.graph_of(
  edit self,
  world: World<State, Action, Observation>,
  is_kept: fn(Action) -> Bool,
) -> StateGraph {
  var is_goal = List<Bool>(), arrows = List<List<Arrow>>()
  while arrows.size < @states.size {
    state = @states.key_at(arrows.size)
    is_goal.push(world.is_goal(state))
    var row = List<Arrow>()
    if world.moves.get(state) is some(moves) {
      for action, outcomes in moves {
        if not is_kept(action) { continue }
        for outcome in outcomes {
          row.push(Arrow {
            action: number(edit @actions, action),
            seen: number(edit @observations, outcome.seen),
            to: number(edit @states, outcome.state),
          })
        }
      }
    }

    arrows.push(row)
  }

  StateGraph.new(is_goal, arrows)
}

fn Numbering.costs_of(self, world: World<State, Action, Observation>) -> Costs {
  var costs = Costs()
  for action_id, action in @actions.keys() {
    for seen, _ in world.costs[action].when_seen {
      seen_id = @observations.position(seen) else continue
      costs[(u32(action_id), u32(seen_id))] = world.cost(action, seen)
    }
  }

  costs
}

fn Numbering.plan_of(self, choices: [Choice?]) -> Plan<Action, Observation> {
  var steps = List<Step<Action, Observation>>()
  for step in choices {
    if step is some(choice) {
      branches = Map.of(choice.branches, ((seen, next)) => (copy @observations.key_at(seen), next))
      steps.push(:act(@actions.key_at(choice.action), branches))
    } else {
      steps.push(:done)
    }
  }

  Plan.of(steps) else panic("the search's branches lead forward")
}

fn Numbering.trap_of(
  self,
  dead_ends: [SetWithSetbacks],
) -> List<DeadEnd<State, Action, Observation>> {
  dead_ends.map(dead_end => DeadEnd {
    states: @states_of(dead_end),
    setbacks: @setbacks_of(dead_end),
  })
}

fn Numbering.floors_of(
  self,
  floors: [(SetWithSetbacks, Int)],
) -> List<Floor<State, Action, Observation>> {
  floors.map(((set, price)) => Floor {
    states: @states_of(set),
    price,
    setbacks: @setbacks_of(set),
  })
}

fn Numbering.points_of(self, points: [PlanPoint]) -> List<Point<Observation>> {
  points.map(point => Point {
    step: point.step,
    next: Map.of(point.next, ((seen, next)) => (copy @observations.key_at(seen), next)),
  })
}

fn Numbering.states_of(self, set: SetWithSetbacks) -> List<State> {
  set.states.map(state => copy @states.key_at(state))
}

fn Numbering.setbacks_of(self, set: SetWithSetbacks) -> Map<Action, Setback<Observation>> {
  Map.of(set.setbacks, ((action, seen, next)) => {
    (copy @actions.key_at(action), Setback { seen: copy @observations.key_at(seen), next })
  })
}
