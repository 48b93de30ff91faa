// What the user knows: which states are goals, and what each action may do in each state.

part of lookfirst

// One way that an action may turn out: the state that it leaves, and what the script sees.
pub data Outcome<State, Observation> { state: State, seen: Observation }

// An action is allowed in just those states where it has an outcome. So an allowed action with no
// outcomes, which would seem to solve anything, can't be described.
pub type World<State: Key + Copy + Owned, Action: Key + Copy + Owned, Observation: Key + Copy + Owned> {
  pub readonly goals: Set<State>,
  pub readonly moves: Map<State, Map<Action, List<Outcome<State, Observation>>>>,
  pub readonly costs: Map<Action, ActionCosts<Observation>>,
}
  // There's a place for a cost for just what has been listed, so giving one takes no search.
  claim every action: Action {
    every seen: Observation {
      (@costs.get(action) is some(costs) and costs.when_seen.has(seen))
        == any state: State { @may_show(state, action, seen) }
    }
  }

  claim every _, costs in @costs { not costs.when_seen.is_empty() }

// Makes a world that has these goals, and in which nothing is allowed yet.
pub fn World.new(goals: [State]) -> World<State, Action, Observation> {
  claim every state: State { result.is_goal(state) == goals.has(state) }
  claim every state: State {
    every action: Action { result.outcomes(state, action).is_empty() }
  }

  claim result.costs.is_empty()

  World { goals: Set.of(goals), moves: Map(), costs: Map() }
}

// Allows an action in the state `from`, and lists one of its outcomes there: it may leave the state
// `to` and show `seen`. Call this once for each outcome.
pub fn World.add(edit self, action: Action, from: State, to: State, seen: Observation) {
  claim @outcomes(from, action) == (old self).outcomes(from, action) + [Outcome { state: to, seen }]
  claim every state: State {
    every other: Action {
      (state == from and other == action)
        or @outcomes(state, other) == (old self).outcomes(state, other)
    }
  }

  claim identical(@goals, old @goals)

  // Costs that were given earlier apply to this outcome too.
  claim every other: Action {
    @action_cost(other) == (old self).action_cost(other) and every shown: Observation {
      @cost_when_seen(other, shown) == (old self).cost_when_seen(other, shown)
    }
  }

  @moves.get_or_insert(from, Map()).get_or_insert(action, []).push(Outcome { state: to, seen })
  _ = @costs.get_or_insert(action, ActionCosts {}).when_seen.get_or_insert(seen, none)
}

pub fn World.is_goal(self, state: State) -> Bool { @goals.has(state) }

// Returns what an action may do in a state, which is nothing if it isn't allowed there.
pub fn World.outcomes(self, state: State, action: Action) -> [Outcome<State, Observation>] {
  from self

  actions = @moves.get(state) else return []
  actions.get(action) else []
}

// Whether an action has an outcome in this state that shows `seen`.
pub spec fn World.may_show(self, state: State, action: Action, seen: Observation) -> Bool {
  any outcome in @outcomes(state, action) { outcome.seen == seen }
}

// Whether the target is possible after taking an action in these states and seeing `seen`.
spec fn World.may_reach(
  self,
  states: [State],
  action: Action,
  seen: Observation,
  target: State,
) -> Bool {
  any state in states {
    any outcome in @outcomes(state, action) { outcome.seen == seen and outcome.state == target }
  }
}
