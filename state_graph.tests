fn arrow(action: ActionId, seen: ObservationId, to: StateId) -> Arrow { Arrow { action, seen, to } }

// State 0 is the goal. 2 may go straight there or by 1, 3 may stay put forever, and 4 may go to 3.
fn sample() -> StateGraph {
  StateGraph.new(
    [true, false, false, false, false],
    [
      [],
      [arrow(1, 0, 1), arrow(0, 0, 0)],
      [arrow(0, 1, 1), arrow(1, 0, 2), arrow(0, 0, 0)],
      [arrow(0, 0, 0), arrow(0, 0, 3)],
      [arrow(0, 0, 3), arrow(0, 0, 0)],
    ],
  )
}

test "a state's distance is by its best action's worst outcome" {
  expect sample().distances == [some(0), some(1), some(2), none, none]
  expect sample().difficulty([0, 1, 2]) == (2, 3)
  expect sample().difficulty([1, 4]) is none
  expect sample().least_depth([0, 1, 2]) == 2
}

test "an action splits a set by what is seen, and states that meet count once" {
  expect sample().split([1, 2], 0)
    == [Branch { seen: 0, states: [0] }, Branch { seen: 1, states: [1] }].list()
  expect sample().split([1, 2], 1) == [Branch { seen: 0, states: [1, 2] }].list()
}

test "an action has to be allowed in every state of a set" {
  expect sample().actions_to_try([2]) == [0, 1]
  expect sample().actions_to_try([2, 3]) == [0]
  expect sample().split([1, 3], 1) is none
  expect sample().split([0, 1], 0) is none
}
