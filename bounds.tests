const goal = 0

// Makes the goal, and then a node for each estimated price.
fn estimates(prices: [Int]) -> Bounds {
  var bounds = Bounds.new()
  bounds.add(at_goal)
  for price in prices { bounds.add(Bound { price, depth: 1, is_estimate: true }) }
  bounds
}

// Each edge is a cost and a node.
fn move_of(action: ActionId, edges: [(Int, NodeId)]) -> Move {
  Move { action, edges: edges.map(((cost, to)) => Edge { seen: u32(to), cost, to }) }
}

test "a node turns to another move once its best is found to be dearer" {
  var bounds = estimates([1, 1])
  bounds.expand(1, [move_of(0, [(9, goal)]), move_of(1, [(3, goal), (1, 2)])])
  _ = bounds.revise([1])
  expect bounds.bound(1) == Bound { price: 3, depth: 2, is_estimate: true }
  expect bounds.best_move(1)?.action == 1

  bounds.expand(2, [move_of(0, [(20, goal)])])
  _ = bounds.revise([2])
  expect bounds.bound(1) == Bound { price: 9, depth: 1, is_estimate: false }
  expect bounds.best_move(1)?.action == 0
}

test "a cycle of free moves isn't a plan" {
  var bounds = estimates([0, 0])
  has_exit = each(true, false)
  bounds.expand(1, [move_of(0, [(0, 2)]), move_of(1, [(0, goal), (0, 1)])])
  _ = bounds.revise([1])
  bounds.expand(2, [move_of(0, [(0, 1)]), move_of(1, [(4, if has_exit { goal } else { 1 })])])
  _ = bounds.revise([2])
  if has_exit {
    expect bounds.bound(1) == Bound { price: 4, depth: 2, is_estimate: false }
  } else {
    expect bounds.bound(1) is none and bounds.best_move(1) is none
  }
}

test "a long guess in a mild branch doesn't rule out the shortest plan" {
  // Both of node 1's moves cost 9. One takes 3 actions, and the other has a branch to node 4, whose
  // free way is longer than that until it comes to nothing.
  var bounds = estimates([0, 0, 0, 0, 0, 0])
  bounds.expand(1, [move_of(0, [(9, 2)]), move_of(1, [(9, goal), (0, 4)])])
  bounds.expand(2, [move_of(0, [(0, 3)])])
  bounds.expand(3, [move_of(0, [(0, goal)])])
  bounds.expand(4, [move_of(0, [(0, 5)]), move_of(1, [(5, goal)])])
  bounds.expand(5, [move_of(0, [(0, 6)])])
  _ = bounds.revise([1, 2, 3, 4, 5])
  expect bounds.is_estimate(1)

  bounds.expand(6, [])
  _ = bounds.revise([6])
  expect bounds.bound(1) == Bound { price: 9, depth: 2, is_estimate: false }
}

test "a circle is free only if each of its edges is" {
  var bounds = estimates([0, 0])
  cost = each(0, 1)
  bounds.expand(1, [move_of(0, [(0, 2), (0, goal)])])
  expect not bounds.has_free_circle()
  bounds.expand(2, [move_of(0, [(0, goal), (cost, 1)])])
  expect bounds.has_free_circle() == (cost == 0)
}
