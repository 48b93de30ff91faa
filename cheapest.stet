// A search for the cheapest plan, which takes over the sets of an ordinary search that found a
// plan.
//
// It's AO*. A set's first estimate is what its dearest state would cost a script that could always
// see the state. Each round expands the loose ends of the plan that looks cheapest, and revises the
// bounds above them. Estimates are never too high, so a plan with no loose ends is the cheapest.
// Where circles of free actions make the rounds slow, scout.stet expands more sets at once.
//
// If it runs out of sets it carries on without the actions that need new ones. That gives the
// cheapest plan among the sets that it has met, and a larger limit only adds to those.

part evidence, scout

import ./bounds { Bound, Bounds, Edge, Move, at_goal }
import ./search { Choice, OutOfSets, Search, SetId, root, steps_from }
import ./state_graph { ActionId, Branch, ObservationId, StateGraph, StateId }

pub type Costs = Map<(ActionId, ObservationId), Int>

pub type CheapestSearch {
  search: Search,
  costs: Costs,
  state_prices: List<Int?>,
  bounds: Bounds = Bounds.new(),  // It has a node for each set.
  schedule: ScoutSchedule = ScoutSchedule {},

  // Whether an action was left out because it needed more sets.
  pub readonly is_cut_short: Bool = false,
}
  claim if @is_cut_short { @search.max_sets is not none }
  claim every method { @search.max_sets == old @search.max_sets }

pub fn CheapestSearch.new(take search: Search, take costs: Costs) -> CheapestSearch {
  state_prices = prices_in_plain_sight(search.graph, costs)
  CheapestSearch { search, costs, state_prices }
}

// Returns each state's least price for a script that can always see the state, if it has one.
fn prices_in_plain_sight(graph: StateGraph, costs: Costs) -> List<Int?> {
  states = List.filled_by(graph.arrows.size, state => Size(state))
  var bounds = Bounds.new()
  for state in states {
    bounds.add(if graph.are_goals([u32(state)]) { some(at_goal) } else { none })
  }

  unsolved = states.filter(state => bounds.bound(state) is none)
  for state in unsolved {
    bounds.expand(state, graph.arrows[state].chunks_by(arrow => arrow.action).map(arrows => Move {
      action: arrows[0].action,
      edges: arrows.map(arrow => Edge {
        seen: arrow.seen,
        cost: costs[(arrow.action, arrow.seen)],
        to: arrow.to,
      }),
    }))
  }

  _ = bounds.revise(unsolved)
  states.map(state => bounds.bound(state)?.price)
}

// Returns a plan's steps, in which none means "done". The sets that the ordinary search met
// are enough for one.
pub fn CheapestSearch.find_plan(edit self) -> List<Choice?> {
  @estimate_new_sets()
  while @bounds.is_estimate(root) { @run_round() }
  @best_steps()
}

// Expands some sets, and revises the bounds above them.
fn CheapestSearch.run_round(edit self) {
  is_due = @schedule.is_due(@bounds)
  if is_due { @schedule.restart() }
  expanded = if is_due and @bounds.has_free_circle() { @scout() } else { @extend_best_plan() }
  @schedule.add_work(@bounds.revise(expanded))
}

fn CheapestSearch.estimate_new_sets(edit self) {
  for set in @bounds.node_count()..@search.set_count() {
    @bounds.add(@estimate(@search.states(set)))
  }
}

fn CheapestSearch.estimate(self, states: [StateId]) -> Bound? {
  if @search.graph.are_goals(states) { return at_goal }
  if @search.dead_ends.within(states) is not none { return none }
  var price = 0
  for state in states { price = max(price, try @state_prices[state]) }
  Bound { price, depth: @search.graph.least_depth(states), is_estimate: true }
}

// A round goes over all of the unfinished plan, so one that only added a step would make a long
// plan take quadratic time. It expands one set beyond the loose ends for every so many that it went
// over.
const sets_per_look_ahead = 8

// Expands the loose ends of the plan that looks cheapest, and returns the sets that it expanded.
fn CheapestSearch.extend_best_plan(edit self) -> List<SetId> {
  unfinished = @best_plan_sets(set => @bounds.is_estimate(set))
  @schedule.add_work(unfinished.size)
  var ends = Set.of(unfinished.filter(set => @is_loose_end(set))), expanded = List<SetId>()
  allowance = ends.size + unfinished.size / sets_per_look_ahead
  while expanded.size < min(ends.size, allowance) {
    set = ends.key_at(expanded.size)
    @expand(set)
    expanded.push(set)
    move = @bounds.best_move(set) else continue
    for edge in move.edges {
      if @is_loose_end(edge.to) { ends.add(edge.to) }
    }
  }

  expanded
}

fn CheapestSearch.is_loose_end(self, set: SetId) -> Bool {
  @bounds.is_estimate(set) and @bounds.best_move(set) is none
}

// Returns the root, and the wanted sets that best moves lead to from there.
fn CheapestSearch.best_plan_sets(self, is_wanted: fn(SetId) -> Bool) -> List<SetId> {
  var sets = Set.of([root]), at = 0
  while at < sets.size {
    if @bounds.best_move(sets.key_at(at)) is some(move) {
      for edge in move.edges {
        if is_wanted(edge.to) { sets.add(edge.to) }
      }
    }

    at += 1
  }

  sets.keys()
}

fn CheapestSearch.expand(edit self, set: SetId) {
  var moves = List<Move>()
  for action in @search.graph.actions_to_try(@search.states(set)) {
    branches = @search.graph.split(@search.states(set), action) else continue
    if branches.any(branch => branch.states == @search.states(set)) { continue }
    edges = @meet_branches(set, action, branches) catch OutOfSets(_) {
      @is_cut_short = true
      continue
    }

    moves.push(Move { action, edges })
  }

  @estimate_new_sets()
  @bounds.expand(set, moves)
}

fn CheapestSearch.meet_branches(
  edit self,
  from: SetId,
  action: ActionId,
  branches: [Branch],
) -> List<Edge> {
  claim if fails { @search.max_sets is not none }

  var edges = List<Edge>()
  for branch in branches {
    to = @search.meet(branch.states, from)
    edges.push(Edge { seen: branch.seen, cost: @costs[(action, branch.seen)], to })
  }

  edges
}

fn CheapestSearch.final_bound(self, set: SetId) -> Bound {
  @bounds.bound(set) else panic("each set of a plan has a bound")
}

// Sets that are solved in the same way share a step.
fn CheapestSearch.best_steps(self) -> List<Choice?> {
  var steps = Map<Choice?, ()>(), step_of = Map<SetId, Size>()
  for set in @best_plan_sets(_ => true).sorted_by(set => @final_bound(set).depth) {
    choice = @bounds.best_move(set).map(move => Choice {
      action: move.action,
      branches: move.edges.map(edge => (edge.seen, step_of[edge.to])),
    })

    step_of[set] = steps.position_or_insert(choice, ())
  }

  steps_from(steps, step_of[root])
}
