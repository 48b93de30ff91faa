// Builds branching plans for a world whose starting state is uncertain.

pub module

import ./plan
import ./world

pub type World<State, Action, Observation> = world.World<State, Action, Observation>
pub type Outcome<State, Observation> = world.Outcome<State, Observation>
pub type Plan<Action, Observation> = plan.Plan<Action, Observation>
pub type Step<Action, Observation> = plan.Step<Action, Observation>
pub type Run<Action, Observation> = plan.Run<Action, Observation>
pub type Unexpected = plan.Unexpected
