// A best-first search over sets of states that can't be told apart.
//
// A set is solved if its states are all goals, or if some action has branches that are all solved.
// An attempt at an action waits on one unsolved branch at a time, and only that branch is explored.
// Since a set is only ever solved by sets that were solved before it, no plan can have a cycle.
//
// An open set is needed if it's the root, or a needed set is waiting on it. Only those get their
// actions tried. Otherwise the wrong turns under a set that's settled would be followed for
// nothing.
//
// Now and then the search looks for sets that have nothing left to try. Those are dead ends, and so
// is every set that contains one. Without that, a "no" would need a visit to every reachable set.
//
// A search that goes on for long is joined by a breadth-first one, which is in survey.stet.

part survey

import ./dead_ends { DeadEnds }
import ./state_graph { ActionId, Difficulty, ObservationId, StateGraph, StateId }

// A step's action, and the position of the step that follows each observation.
pub data Choice { action: ActionId, branches: List<(ObservationId, Size)> }

pub type SetId = Size

pub const root: SetId = 0

// A solved set has the position of its step in `Search.steps`.
type Status = unexplored | open | solved(Size) | hopeless

type Node {
  depth: Size,  // How many actions led to it when it was first met.
  status: Status = :unexplored,
  waiting: List<Attempt> = [],   // The attempts that are waiting on it.
  awaited: List<SetId> = [],     // The sets that its own attempts have waited on.
  watching: List<Attempt> = [],  // The survey's attempts wait here, and don't make it needed.

  // If it's needed, one of the needed sets that wait on it. Following these leads to the root,
  // which has itself, so sets that only wait on each other aren't needed.
  needed_by: SetId? = none,
  set_aside: List<Candidate> = [],  // Its candidates that came up while it wasn't needed.
}

// An action that a set allows, and that hasn't been tried there yet.
type Candidate { difficulty: Difficulty, set: SetId, action: ActionId }

// An action that's being tried. Its first `solved_count` branches are known to be solved.
type Attempt {
  set: SetId,
  action: ActionId,
  branches: List<(ObservationId, SetId)>,
  solved_count: Size = 0,
  is_survey: Bool,
}

pub type Search {
  pub readonly graph: StateGraph,
  pub readonly dead_ends: DeadEnds,
  pub readonly max_sets: Size?,             // None is no limit.
  pub readonly sets_met: Size = 0,          // This counts over all of its calls.
  nodes: Map<List<StateId>, Node> = Map(),  // A SetId is a position in this.
  candidates: Heap<Candidate> = Heap(),
  resumed: Deque<Attempt> = Deque(),  // The branch that each was waiting on has been solved.
  survey: Survey = Survey {},

  // How many more actions to weigh or try before the next sweep. A sweep visits every set and every
  // candidate, so this is set in proportion to those.
  work_until_sweep: Int = 0,

  // Each step comes after those that it leads to, and none means "done". Sets that are solved in
  // the same way share a step.
  steps: Map<Choice?, ()> = Map(),
}
  claim if @max_sets is some(limit) { @sets_met <= limit }

  // The limit never changes, and no set is ever given back.
  claim every pub method { @max_sets == old @max_sets and @sets_met >= old @sets_met }

pub data OutOfSets {}

pub fn Search.new(take graph: StateGraph, max_sets: Size?) -> Search {
  claim result.max_sets == max_sets and result.sets_met == 0

  var dead_ends = DeadEnds.new()
  for state, distance in graph.distances {
    if distance is none { dead_ends.add([u32(state)]) }
  }

  Search { graph, dead_ends, max_sets }
}

// Returns a plan's steps, in which none means "done", or else none if the states have no plan. They
// have to be in order, without repeats.
pub fn Search.find_plan(edit self, states: [StateId]) -> List<Choice?>? fails OutOfSets {
  require not states.is_empty()

  // It counts each set that it meets once, and gives up only when it has none to spare.
  claim @sets_met == old @sets_met + @nodes.size
  claim if fails { @max_sets == @sets_met }

  // Only dead ends carry over. An earlier search's candidates would lead this one astray.
  @nodes.clear()
  @candidates.clear()
  @resumed.clear()
  @steps.clear()
  @survey = Survey { least_depth: @graph.least_depth(states) }

  _ = @intern(states, depth: 0)
  @explore(root)
  @need(root, waiter: root)
  @work_until_sweep = 0
  while @status(root) is :open {
    if @resumed.pop_front() is some(attempt) {
      @advance(attempt)
    } else if @work_until_sweep > 0 and @candidates.pop(is_more_promising) is some(candidate) {
      @attempt(candidate)
      @work_until_sweep -= 1
    } else {
      @sweep()
      @work_until_sweep = 4 * (@nodes.size + @candidates.size)
    }
  }

  :solved(step) = @status(root) else return none
  steps_from(@steps, step)
}

// Some states that have no plan. Unless the group is minimal, some of them may not be to blame.
pub data Group { states: List<StateId>, is_minimal: Bool }

// Takes states for which `find_plan` found none, and returns a part of them that still has no plan,
// but would have one without any one of its members. If it runs out of sets, it returns the
// smallest part that it has found to have no plan, and doesn't call that minimal.
pub fn Search.narrow(edit self, states: [StateId]) -> Group {
  claim result.is_minimal or (@max_sets == @sets_met and result.states.size > 1)

  var kept = @dead_end_within(states)

  // Try leaving out halves, then quarters, and at last single states.
  var chunk = kept.size
  while chunk > 1 {
    chunk = chunk.ceil_div(2)
    var at = 0
    while at < kept.size {
      rest = kept[..at] + kept[min(at + chunk, kept.size)..]
      has_plan = (rest.is_empty() or @find_plan(rest) is not none) catch OutOfSets(_) {
        return Group { states: kept, is_minimal: false }
      }

      if has_plan { at += chunk } else { kept = @dead_end_within(rest) }
    }
  }

  Group { states: kept, is_minimal: true }
}

fn Search.dead_end_within(self, states: [StateId]) -> List<StateId> {
  copy (@dead_ends.within(states) else panic("a set with no plan contains a dead end"))
}

// Older sets win ties, so that where nothing looks better the search is breadth first.
fn is_more_promising(a: Candidate, b: Candidate) -> Bool {
  (a.difficulty, a.set, a.action) < (b.difficulty, b.set, b.action)
}

fn Search.intern(edit self, states: [StateId], depth: Size) -> SetId {
  claim fails == (@max_sets == old @sets_met and not (old @nodes).has(states))

  if @nodes.position(states) is some(set) { return set }
  if @max_sets == @sets_met { fail OutOfSets {} }
  @sets_met += 1
  set = @nodes.position_or_insert(states, Node { depth })
  if depth <= @survey.least_depth { @survey.near.add(set) }
  set
}

// These let the search for the cheapest plan go on with the same table of sets, and the same limit.
pub fn Search.meet(edit self, states: [StateId], from: SetId) -> SetId fails OutOfSets {
  claim if fails { @max_sets == @sets_met }

  @intern(states, depth: @depth(from) + 1)
}

pub fn Search.find(self, states: [StateId]) -> SetId? { try @nodes.position(states) }

pub fn Search.set_count(self) -> Size { @nodes.size }

pub fn Search.states(self, set: SetId) -> [StateId] { @nodes.key_at(set) }

fn Search.status(self, set: SetId) -> Status { @nodes.value_at(set).status }

fn Search.is_settled(self, set: SetId) -> Bool { @status(set) is :solved(_) | :hopeless }

fn Search.depth(self, set: SetId) -> Size { @nodes.value_at(set).depth }

// Settles a new set if that takes no action, and otherwise lists the actions that are worth trying.
fn Search.explore(edit self, set: SetId) {
  states = @nodes.key_at(set)
  if @graph.are_goals(states) { return @mark_solved(set, @add_step(none)) }
  if @dead_ends.within(states) is not none { return @abandon(set) }
  for action in @graph.actions_to_try(states) {
    @work_until_sweep -= 1
    if @difficulty_after(states, action) is some(difficulty) {
      @candidates.push(Candidate { difficulty, set, action }, is_more_promising)
    }
  }

  @nodes.value_at(set).status = :open
}

// Returns the difficulty of an action's hardest branch. It's none if the action isn't allowed, or
// can't help because it may leave the same set or a hopeless state.
fn Search.difficulty_after(self, states: [StateId], action: ActionId) -> Difficulty? {
  var hardest = (0, 0)
  for branch in try @graph.split(states, action) {
    if branch.states == states { return none }
    difficulty = try @graph.difficulty(branch.states)
    if difficulty > hardest { hardest = difficulty }
  }

  hardest
}

fn Search.attempt(edit self, candidate: Candidate) {
  Candidate { set, action, .. } = candidate
  if @status(set) is not :open { return }
  if not @is_needed(set) { return @nodes.value_at(set).set_aside.push(candidate) }
  var branches = @graph.split(@nodes.key_at(set), action) else panic("a candidate is allowed")

  // The hardest branch goes first, since it's the likeliest to make the others needless.
  branches.sort_by(branch => @graph.difficulty(branch.states) else panic("a candidate can help"))
  branches.reverse()

  // One action may have any number of branches, so the survey has to keep up with each.
  var sets = List<(ObservationId, SetId)>()
  for branch in branches {
    @catch_up_survey()
    if @is_settled(root) { return }
    sets.push((branch.seen, @intern(branch.states, depth: @depth(set) + 1)))
  }

  @advance(Attempt { set, action, branches: sets, is_survey: false })
}

// Has an attempt wait on its next unsolved branch, or solves its set if there's no such branch.
fn Search.advance(edit self, take attempt: Attempt) {
  if @is_settled(attempt.set) { return }
  while attempt.branches.get(attempt.solved_count) is some((_, next)) {
    if @status(next) is :unexplored and not attempt.is_survey { @explore(next) }
    if @status(next) is not :solved(_) { return @wait_on(next, attempt) }
    attempt.solved_count += 1
  }

  branches = attempt.branches.map(((seen, next)) => {
    :solved(step) = @status(next) else panic("every branch is solved")
    (seen, step)
  })

  (_, first_step) = branches[0]
  if branches.all(((_, step)) => step == first_step) and @keeps_every_state(attempt) {
    // What follows works for this set as it is, so the action would be for nothing.
    @mark_solved(attempt.set, first_step)
  } else {
    choice = Choice { action: attempt.action, branches: branches.sorted() }
    @mark_solved(attempt.set, @add_step(choice))
  }
}

fn Search.wait_on(edit self, next: SetId, take attempt: Attempt) {
  if attempt.is_survey { return @nodes.value_at(next).watching.push(attempt) }
  @nodes.value_at(attempt.set).awaited.push(next)
  if @is_needed(attempt.set) { @need(next, waiter: attempt.set) }
  @nodes.value_at(next).waiting.push(attempt)
}

// Whether each state that's possible before an attempt's action is in one of its branches.
fn Search.keeps_every_state(self, attempt: Attempt) -> Bool {
  var after = Set<StateId>()
  for (_, next) in attempt.branches { after.extend(@nodes.key_at(next)) }
  @nodes.key_at(attempt.set).all(state => after.has(state))
}

fn Search.add_step(edit self, choice: Choice?) -> Size { @steps.position_or_insert(choice, ()) }

fn Search.mark_solved(edit self, set: SetId, step: Size) {
  edit node = @nodes.value_at(set)
  node.status = :solved(step)
  for attempt in replace(edit node.waiting, []) { @resumed.push_back(attempt) }
  for attempt in replace(edit node.watching, []) { @resumed.push_back(attempt) }
  @release(set)
}

fn Search.abandon(edit self, set: SetId) {
  @nodes.value_at(set).status = :hopeless
  @release(set)
}

fn Search.is_needed(self, set: SetId) -> Bool { @nodes.value_at(set).needed_by is not none }

// Marks a set as needed, along with all that it waits on, and brings back their candidates.
fn Search.need(edit self, first: SetId, waiter: SetId) {
  var stack: List<(SetId, SetId)> = [(first, waiter)]
  while stack.pop() is some((set, needed_by)) {
    if @status(set) is not :open or @is_needed(set) { continue }
    edit node = @nodes.value_at(set)
    node.needed_by = needed_by
    for next in node.awaited { stack.push((next, set)) }
    for candidate in replace(edit node.set_aside, []) {
      @candidates.push(candidate, is_more_promising)
    }
  }
}

// Unmarks a set that has just been settled, and all that was needed only for its sake.
fn Search.release(edit self, settled: SetId) {
  @nodes.value_at(settled).needed_by = none
  var stack: List<SetId> = [settled], released = List<SetId>()
  while stack.pop() is some(set) {
    for next in copy @nodes.value_at(set).awaited {
      if @nodes.value_at(next).needed_by != set { continue }
      @nodes.value_at(next).needed_by = none
      stack.push(next)
      released.push(next)
    }
  }

  // Some of those may be needed by another way. The attempts of settled sets are dropped, or a set
  // that thousands have waited on in turn would go through them all each time.
  for set in released {
    var waiting = replace(edit @nodes.value_at(set).waiting, [])
    waiting.retain(attempt => @status(attempt.set) is :open)
    if waiting.first_where(attempt => @is_needed(attempt.set)) is some(attempt) {
      @need(set, waiter: attempt.set)
    }

    @nodes.value_at(set).waiting = waiting
  }
}

// Records the dead ends that have come to light, and abandons every set that contains one.
fn Search.sweep(edit self) {
  require @resumed.is_empty()

  var open = List.filled_by(@nodes.size, set => set).filter(set => @status(set) is :open)

  // Smaller sets go first, so that no dead end is recorded if it contains another.
  open.sort_by_int(set => @nodes.key_at(set).size)
  has_hope = @sets_with_hope()
  for set in open {
    if @dead_ends.within(@nodes.key_at(set)) is not none {
      @abandon(set)
    } else if not has_hope[set] {
      @dead_ends.add(@nodes.key_at(set))
      @abandon(set)
    }
  }
}

// An open set may yet be solved if it has an action left to try, or waits on a set that may be.
fn Search.sets_with_hope(self) -> List<Bool> {
  var has_hope = List.filled(@nodes.size, false)
  var stack = @candidates.unordered().map(candidate => candidate.set)
  for set in 0..@nodes.size {
    if not @nodes.value_at(set).set_aside.is_empty() { stack.push(set) }
  }

  while stack.pop() is some(set) {
    if has_hope[set] or @status(set) is not :open { continue }
    has_hope[set] = true
    for attempt in @nodes.value_at(set).waiting { stack.push(attempt.set) }
  }

  has_hope
}

// Returns the steps that can be reached from one, renumbered so that it's first and every branch
// leads forward. Each step that it's given has to come after those that it leads to.
pub fn steps_from(steps: Map<Choice?, ()>, first: Size) -> List<Choice?> {
  var is_reached = List.filled(first + 1, false), positions = Map<Size, Size>()
  is_reached[first] = true
  for step in reverse 0..=first {
    if not is_reached[step] { continue }
    positions[step] = positions.size
    choice = steps.key_at(step) else continue
    for (_, next) in choice.branches { is_reached[next] = true }
  }

  positions.map((step, _) => steps.key_at(step).map(choice => Choice {
    action: choice.action,
    branches: choice.branches
      .map(((seen, next)) => (seen, positions[next]))
      .sorted_by(((_, next)) => next),
  }))
}
