// The searches' answers as text, so that a test can compare the whole of one.

import lookfirst { World }
import ./samples { TextWorld }

pub fn answer_text<State: Key + Copy + Owned + Shown, Action: Key + Copy + Owned + Shown, Observation: Key + Copy + Owned + Shown>(
  world: World<State, Action, Observation>,
  starts: [State],
  max_sets: Size? = none,
) -> Text {
  match (world.solve(starts, max_sets) catch e { return "{e}" }) {
    :plan(plan) => "{plan}"
    :unresolved(states) => "unresolved: {spaced(states)}"
    :unresolved_among(states) => "among: {spaced(states)}"
  }
}

pub fn cheapest_text(world: TextWorld, starts: [Text], max_sets: Size? = none) -> Text {
  match (world.solve_cheapest(starts, max_sets) catch e { return "{e}" }) {
    :cheapest(plan, price) => "cheapest at {price}\n{plan}"
    :best_so_far(plan, price) => "best so far at {price}\n{plan}"
    :unresolved(states) => "unresolved: {spaced(states)}"
    :unresolved_among(states) => "among: {spaced(states)}"
  }
}

fn spaced<State: Shown>(states: [State]) -> Text { states.map(state => "{state}").join(" ") }
