// What the checks of traps and of floors share. Each goes through a list of sets of states, in
// which any action that a set allows has a setback that leads to another.

part of lookfirst

// If this is seen, every state of the list's set at `next` is possible.
type Setback<Observation> { seen: Observation, next: Size }

// Whether each of the targets is possible after taking an action in these states and seeing `seen`.
fn World.may_reach_all(
  self,
  states: [State],
  action: Action,
  seen: Observation,
  targets: [State],
) -> Bool {
  claim if result {
    every target in targets { @may_reach(states, action, seen, target) }
  }

  var reached = Set<State>()
  for state in states {
    invariant every target in reached { @may_reach(states, action, seen, target) }

    for outcome in @outcomes(state, action) {
      if outcome.seen == seen { reached.add(outcome.state) }
    }
  }

  targets.all(target => reached.has(target))
}

// Any state's actions include all that the set allows, so a check need only go through this one's.
fn World.state_with_fewest_actions(self, states: [State]) -> read State? {
  from states

  states.min_by(state => @moves.get(state)?.size else 0)
}
