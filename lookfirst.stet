// Builds branching plans for a world whose starting state is uncertain.

pub module

import ./check
import ./plan as plans
import ./world as worlds

pub type World<State, Action, Observation> = worlds.World<State, Action, Observation>
pub type Outcome<State, Observation> = worlds.Outcome<State, Observation>
pub type Plan<Action, Observation> = plans.Plan<Action, Observation>
pub type Step<Action, Observation> = plans.Step<Action, Observation>
pub type Run<Action, Observation> = plans.Run<Action, Observation>
pub type Unexpected = plans.Unexpected
pub type Flaw<State, Observation> = check.Flaw<State, Observation>
pub type Reason<Observation> = check.Reason<Observation>

// Returns a way that the plan can go wrong, or none if it works from every one of the starts. Use
// it on a plan that was written by hand, or made before the world changed.
pub fn find_flaw<State: Key + Copy + Owned, Action: Key + Copy + Owned, Observation: Key + Copy + Owned>(
  world: World<State, Action, Observation>,
  starts: [State],
  plan: Plan<Action, Observation>,
) -> Flaw<State, Observation>? {
  claim (result is none) == every start in starts { check.works_from(world, plan, 0, start) }

  check.find_flaw(world, starts, plan)
}
