// Sets of states that are known to have no plan. A plan for a set works for any part of it, so a
// set that contains one of these has no plan either.

import ./state_graph { ActionId, Branch, ObservationId, SetWithSetbacks, StateGraph, StateId }

// A tree in which each path from the root spells a dead end, or the start of one, in order.
pub type DeadEnds { nodes: List<Node> = [Node {}] }

type Node {
  children: Map<StateId, Size> = Map(),
  dead_end: List<StateId>? = none,
  fewest_more: Size = 0,  // Every dead end from here on has at least this many more states.
}

pub fn DeadEnds.new() -> DeadEnds { DeadEnds {} }

// The states have to be in order, here and below.
pub fn DeadEnds.add(edit self, states: [StateId]) {
  var at = 0
  for depth, state in states {
    more = states.size - depth - 1
    unused = @nodes.size
    at = @nodes[at].children.get_or_insert(state, unused)
    if at == unused { @nodes.push(Node { fewest_more: more }) }
    @nodes[at].fewest_more = min(@nodes[at].fewest_more, more)
  }

  @nodes[at].dead_end = copy states
}

// Returns a dead end whose states are all among these.
pub fn DeadEnds.within(self, states: [StateId]) -> [StateId]? {
  from self

  // Each entry is a node whose path is among the states, and the states that come after that path.
  var stack: List<(Size, [StateId])> = [(0, states)]
  while stack.pop() is some((at, rest)) {
    node = @nodes[at]
    if node.dead_end is some(dead_end) { return dead_end }
    if rest.size < node.fewest_more { continue }

    // Either side may be far larger than the other, so go through the smaller.
    if node.children.size < rest.size {
      for state, child in node.children {
        position = rest.partition_point(other => other < state)
        if rest.get(position) == state { stack.push((child, rest[position + 1..])) }
      }
    } else {
      for position, state in rest {
        if node.children.get(state) is some(child) { stack.push((child, rest[position + 1..])) }
      }
    }
  }

  none
}

// Says why a recorded dead end is one. It comes first in the result, and the rest are those that
// its setbacks refer to by position, directly or not.
pub fn DeadEnds.explain(self, graph: StateGraph, dead_end: [StateId]) -> List<SetWithSetbacks> {
  claim result.size > 0 and result[0].states == dead_end

  var found = Map<List<StateId>, ()>(), explained = List<SetWithSetbacks>()
  found[dead_end] = ()
  while explained.size < found.size {
    invariant found.size > 0 and found.key_at(0) == dead_end
    invariant explained.is_empty() or explained[0].states == dead_end

    states = copy found.key_at(explained.size)
    var setbacks = List<(ActionId, ObservationId, Size)>()
    for action in graph.actions_to_try(states) {
      branches = graph.split(states, action) else continue
      (seen, next) = @first_within(branches) else panic("each action has a branch with no plan")
      setbacks.push((action, seen, found.position_or_insert(next, ())))
    }

    explained.push(SetWithSetbacks { states, setbacks })
  }

  explained
}

fn DeadEnds.first_within(self, branches: [Branch]) -> (ObservationId, [StateId])? {
  from self

  for branch in branches {
    if @within(branch.states) is some(dead_end) { return (branch.seen, dead_end) }
  }

  none
}
