// A world whose states, actions and observations are numbered from 0, as the search needs it.

pub type StateId = u32
pub type ActionId = u32
pub type ObservationId = u32

// One outcome of an action in some state.
pub data Arrow { action: ActionId, seen: ObservationId, to: StateId }

// The states that are possible after seeing something, in order and without repeats.
pub data Branch { seen: ObservationId, states: List<StateId> }

// A set of states, and how bad luck answers each action that it allows: what is seen, and the
// position of another such set whose states are then all possible. A list of these is a search's
// evidence, either that there's no plan or that there's no cheaper one.
pub data SetWithSetbacks { states: List<StateId>, setbacks: List<(ActionId, ObservationId, Size)> }

pub type StateGraph {
  is_goal: List<Bool>,
  pub readonly arrows: List<List<Arrow>>,  // Each state's are sorted by action.
  action_counts: List<Int>,

  // How many actions a state needs at worst, for a script that can always see the state. It's none
  // if even that script can't be sure to reach a goal.
  pub readonly distances: List<Int?>,
}

pub fn StateGraph.new(take is_goal: List<Bool>, take arrows: List<List<Arrow>>) -> StateGraph {
  require is_goal.size == arrows.size

  for edit row in arrows { row.sort_by_int(arrow => arrow.action) }
  action_counts = arrows.map(row => row.chunks_by(arrow => arrow.action).size)
  distances = distances_to_goal(is_goal, arrows)
  StateGraph { is_goal, arrows, action_counts, distances }
}

// An action in a state, and the number of its outcomes that have no distance yet.
type Pending { state: Size, outcomes: Size }

// Works back from the goals, nearest first. An action gives its state a distance once all of its
// outcomes have one.
fn distances_to_goal(is_goal: [Bool], arrows: [List<Arrow>]) -> List<Int?> {
  var pending = List<Pending>(), leading_to = List.filled(arrows.size, List<Size>())
  for state, row in arrows {
    for outcomes in row.chunks_by(arrow => arrow.action) {
      for arrow in outcomes { leading_to[arrow.to].push(pending.size) }
      pending.push(Pending { state, outcomes: outcomes.size })
    }
  }

  var distances: List<Int?> = is_goal.map(goal => if goal { some(0) } else { none })
  var queue = Deque<(Size, Int)>()
  for state, goal in is_goal {
    if goal { queue.push_back((state, 0)) }
  }

  while queue.pop_front() is some((state, distance)) {
    for at in leading_to[state] {
      edit action = pending[at]
      action.outcomes -= 1
      if action.outcomes == 0 and distances[action.state] is none {
        distances[action.state] = distance + 1
        queue.push_back((action.state, distance + 1))
      }
    }
  }

  distances
}

pub fn StateGraph.are_goals(self, states: [StateId]) -> Bool {
  states.all(state => @is_goal[state])
}

// No plan for these states has a smaller depth than this.
pub fn StateGraph.least_depth(self, states: [StateId]) -> Int {
  states.filter_map(state => @distances[state]).max() else 0
}

// Returns, in order, the actions of the state that has fewest. No other is allowed in all of them.
pub fn StateGraph.actions_to_try(self, states: [StateId]) -> List<ActionId> {
  state = states.min_by(state => @action_counts[state]) else panic("a set has a state")
  var actions = @arrows[state].map(arrow => arrow.action)
  actions.dedup()
  actions
}

// Takes an action in a set of states, and groups the states that may follow by what is seen, in
// order of that. Returns none unless the action is allowed in every state.
pub fn StateGraph.split(self, states: [StateId], action: ActionId) -> List<Branch>? {
  var outcomes = List<(ObservationId, StateId)>()
  for state in states {
    row = @arrows[state]
    first = row.partition_point(arrow => arrow.action < action)
    var at = first
    while at < row.size and row[at].action == action {
      outcomes.push((row[at].seen, row[at].to))
      at += 1
    }

    if at == first { return none }
  }

  outcomes.sort()
  outcomes.dedup()
  outcomes
    .chunks_by(((seen, _)) => seen)
    .map(group => Branch { seen: group[0].0, states: group.map(((_, to)) => to) })
}

// A guess at how much work a set of states needs: how many of them aren't goals, and then the sum
// of their distances. The count comes first because narrowing a set often means moving away from
// the goal, as when a robot in the dark has to find a corner.
pub type Difficulty = (Int, Int)

// Returns none if one of the states is sure to have no plan.
pub fn StateGraph.difficulty(self, states: [StateId]) -> Difficulty? {
  var total = 0
  for state in states { total += try @distances[state] }
  (states.count(state => not @is_goal[state]), total)
}
