// Lower bounds on the cheapest plan from each node of a graph that's only partly known.
//
// A node starts with an estimate. Once it's expanded, which lists its moves, it's as good as the
// best of them, and a move is as bad as its worst edge. Bounds are worked out lowest first, as in
// Dijkstra's algorithm, so a node never relies on itself, even by a cycle of free actions.

import graph
import ./state_graph { ActionId, ObservationId }

pub type NodeId = Size
type MoveId = Size

// No plan has a lower price. If the cheapest has just that price, then no plan that's cheapest at
// every point has a lower depth. Unless it's an estimate, the best moves make up such a plan.
pub data Bound { price: Int, depth: Int, is_estimate: Bool }

pub Bound is Ordered

pub const at_goal = Bound { price: 0, depth: 0, is_estimate: false }

pub data Edge { seen: ObservationId, cost: Int, to: NodeId }
pub data Move { action: ActionId, edges: List<Edge> }

type Node {
  bound: Bound?,     // It's none if there's no plan.
  least_depth: Int,  // No plan is shorter than this, at any price.
  moves: List<MoveId> = [],
  best: MoveId? = none,
  moves_to_here: List<MoveId> = [],
  is_stale: Bool = false,  // Its bound is being worked out again.
}

type ListedMove { from: NodeId, move: Move, stale_edges: Size = 0 }

pub type Bounds { nodes: List<Node> = [], moves: List<ListedMove> = [] }

pub fn Bounds.new() -> Bounds { Bounds {} }

pub fn Bounds.node_count(self) -> Size { @nodes.size }

pub fn Bounds.move_count(self) -> Size { @moves.size }

// Adds the next node. This first bound's depth has to hold for plans of any price.
pub fn Bounds.add(edit self, bound: Bound?) {
  @nodes.push(Node { bound, least_depth: bound?.depth else 0 })
}

pub fn Bounds.bound(self, node: NodeId) -> Bound? { @nodes[node].bound }

pub fn Bounds.is_estimate(self, node: NodeId) -> Bool {
  @bound(node) is some(bound) and bound.is_estimate
}

// Returns none if the node is a goal, has no plan or hasn't been expanded.
pub fn Bounds.best_move(self, node: NodeId) -> read Move? { @moves[try @nodes[node].best].move }

// Returns the bound and the edges of each of a node's moves that may be part of a plan. The edge
// that looks dearest comes last.
pub fn Bounds.hopeful_moves(self, node: NodeId) -> List<(Bound, List<Edge>)> {
  @nodes[node].moves.filter_map(id => {
    move = @moves[id].move
    bound = try @bound_of(move)
    some((bound, move.edges.sorted_by(edge => @price_and_depth_along(edge))))
  })
}

fn Bounds.price_and_depth_along(self, edge: Edge) -> (Int, Int) {
  next = @bound(edge.to) else panic("the edge's move has a bound")
  (edge.cost + next.price, next.depth)
}

// Whether the moves so far can lead from some node back to it at no cost.
pub fn Bounds.has_free_circle(self) -> Bool {
  free = graph.Graph.of(@nodes, (links, node) => {
    for id in node.moves {
      for edge in @moves[id].move.edges {
        if edge.cost == 0 { links.add(edge.to) }
      }
    }
  })

  _ = free.reverse_toposort() catch graph.Cycle(_) { return true }
  false
}

// Lists all of a node's moves, and picks the one that looks best. No bound changes until the node
// is passed to `revise`.
pub fn Bounds.expand(edit self, node: NodeId, take moves: List<Move>) {
  var lowest: Bound? = none
  for move in take moves {
    id = @moves.size
    if @bound_of(move) is some(bound) and is_below(bound, lowest) {
      lowest = bound
      @nodes[node].best = id
    }

    for edge in move.edges { @nodes[edge.to].moves_to_here.push(id) }
    @nodes[node].moves.push(id)
    @moves.push(ListedMove { from: node, move })
  }
}

// Works out the bounds of newly expanded nodes, and of all whose best moves lead to them. Returns
// about how many moves it went over.
pub fn Bounds.revise(edit self, expanded: [NodeId]) -> Int {
  (stale, work) = @mark_stale(expanded)
  var queue = Heap<(Bound, NodeId)>()
  for node in stale {
    for at in 0..@nodes[node].moves.size { @offer(@nodes[node].moves[at], edit queue) }
  }

  while queue.pop((a, b) => a < b) is some((_, node)) {
    if not replace(edit @nodes[node].is_stale, false) { continue }
    for at in 0..@nodes[node].moves_to_here.size {
      id = @nodes[node].moves_to_here[at]
      @moves[id].stale_edges -= 1
      @offer(id, edit queue)
    }
  }

  work
}

// Forgets the bounds that rely on these nodes, and returns the nodes that had them and about how
// many moves it went over. A node that never gets another bound has no plan, and stays stale.
fn Bounds.mark_stale(edit self, expanded: [NodeId]) -> (List<NodeId>, Int) {
  var stack = copy expanded, stale = List<NodeId>(), work = 0
  while stack.pop() is some(node) {
    if @nodes[node].is_stale { continue }
    work += @nodes[node].moves.size + @nodes[node].moves_to_here.size
    @nodes[node].best = @move_that_keeps_bound(node)
    if @nodes[node].best is not none { continue }
    @nodes[node].is_stale = true
    @nodes[node].bound = none
    stale.push(node)
    for id in @nodes[node].moves_to_here {
      edit listed = @moves[id]
      listed.stale_edges += 1
      if @nodes[listed.from].best == id { stack.push(listed.from) }
    }
  }

  (stale, work)
}

// Ties are common, and a node that has another move as good spares all that rely on it.
fn Bounds.move_that_keeps_bound(self, node: NodeId) -> MoveId? {
  bound = try @bound(node)
  @nodes[node].moves.first_where(
    id => @moves[id].stale_edges == 0 and @bound_of(@moves[id].move) == bound
  )
}

// Makes a move its stale node's best, if its edges' bounds are known and it's the best so far.
fn Bounds.offer(edit self, id: MoveId, edit queue: Heap<(Bound, NodeId)>) {
  from = @moves[id].from
  if @moves[id].stale_edges > 0 or not @nodes[from].is_stale { return }
  bound = @bound_of(@moves[id].move) else return
  edit node = @nodes[from]
  if not is_below(bound, node.bound) { return }
  node.bound = bound
  node.best = id
  queue.push((bound, from), (a, b) => a < b)
}

fn is_below(bound: Bound, other: Bound?) -> Bool {
  if other is some(known) { bound < known } else { true }
}

// A move's bound is above that of every node that it leads to, which is why lowest first works.
fn Bounds.bound_of(self, move: Move) -> Bound? {
  var price = 0, depth = 0, is_estimate = false
  for edge in move.edges { price = max(price, edge.cost + (try @bound(edge.to)).price) }
  for edge in move.edges {
    next = try @bound(edge.to)
    if next.is_estimate { is_estimate = true }

    // A branch with room to spare may turn out dearer but shorter, and leave the price as it is.
    may_shorten = next.is_estimate and edge.cost + next.price < price
    depth = max(depth, if may_shorten { @nodes[edge.to].least_depth } else { next.depth })
  }

  Bound { price, depth: depth + 1, is_estimate }
}
