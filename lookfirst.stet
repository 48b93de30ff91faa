// Builds branching plans for a world whose starting state is uncertain.

pub module

import ./world

pub type World<State, Action, Observation> = world.World<State, Action, Observation>
pub type Outcome<State, Observation> = world.Outcome<State, Observation>
