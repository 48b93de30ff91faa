// Compares the package with a slow model that's written from the spec's words. The model tries
// every set of states, and calls nothing of the package's.

import lookfirst { Run }
import random
import ./helpers/puzzles {
  Below16, Below3, Below4, Puzzle, Rule, has, members, random_puzzle, random_set, world_of,
}

// Returns whether each set of states has a plan.
fn solvable_sets(puzzle: Puzzle) -> List<Bool> {
  var solvable = List.filled_by(1 << puzzle.state_count, set => (set & ~puzzle.goals) == 0)
  loop {
    before = copy solvable
    for set in 0..solvable.size {
      for action in 0..4 {
        var allowed_in = 0, after = [0; 3]
        for rule in puzzle.rules {
          if rule.action == action and has(set, rule.from) {
            allowed_in |= 1 << rule.from
            after[rule.seen] |= 1 << rule.to
          }
        }

        if allowed_in == set and after.all(next => solvable[next]) { solvable[set] = true }
      }
    }

    if solvable == before { return solvable }
  }
}

// Follows a plan through every outcome, as a script would.
fn expect_recovery(puzzle: Puzzle, run: Run<Int, Int>, state: Int) {
  action = run.action() else {
    expect has(puzzle.goals, state)
    return
  }

  outcomes = puzzle.rules.filter(rule => rule.action == action and rule.from == state)
  expect not outcomes.is_empty()
  for outcome in outcomes {
    var next = copy run
    next.observe(outcome.seen)
    expect_recovery(puzzle, next, outcome.to)
  }
}

// The states have to be starts, in order and without repeats, that have no plan.
fn expect_stuck(solvable: [Bool], starts: Int, states: [Int]) {
  stuck = states.sum(state => 1 << state)
  expect members(stuck) == states and (stuck & ~starts) == 0
  expect not solvable[stuck]
}

// They also have to have a plan once any one of them is left out.
fn expect_all_to_blame(solvable: [Bool], starts: Int, states: [Int]) {
  expect_stuck(solvable, starts, states)
  stuck = states.sum(state => 1 << state)
  for state in states { expect solvable[stuck - (1 << state)] }
}

// Tries every set of starts, and returns how many of them needed a plan of several actions.
fn expect_agreement(puzzle: Puzzle) -> Int {
  world = world_of(puzzle)
  solvable = solvable_sets(puzzle)
  var long_plans = 0
  for starts in 1..solvable.size {
    match world.solve(members(starts)) {
      :plan(plan) => {
        expect solvable[starts]
        for start in members(starts) { expect_recovery(puzzle, plan.start(), start) }
        if plan.depth() > 2 { long_plans += 1 }
      }
      :unresolved(states) => expect_all_to_blame(solvable, starts, states)
      :unresolved_among(_) => panic("there's no limit")
    }
  }

  long_plans
}

test "it agrees with the model on random worlds" {
  set_time_limit(120s)
  var rng = random.new(1), long_plans = 0
  for _ in 0..1000 { long_plans += expect_agreement(random_puzzle(edit rng)) }

  // Otherwise the worlds would be too easy, or too hard, to show much.
  expect long_plans > 3000
}

test "whatever max_sets is, an answer agrees with the model" {
  var rng = random.new(2)
  for _ in 0..200 {
    puzzle = random_puzzle(edit rng)
    world = world_of(puzzle)
    solvable = solvable_sets(puzzle)
    starts = random_set(puzzle, edit rng)
    for max_sets in 0..30 {
      answer = world.solve(members(starts), max_sets) catch :too_many_sets(_) { continue }
      match answer {
        :plan(_) => expect solvable[starts]
        :unresolved(states) => expect_all_to_blame(solvable, starts, states)
        :unresolved_among(states) => {
          expect_stuck(solvable, starts, states)
          expect states.size > 1
        }
      }
    }
  }
}

test "it agrees with the model on generated worlds" (
  goals: Below16,
  rules: List<(Below3, Below4, Below4, Below3)>,
) {
  _ = expect_agreement(Puzzle {
    state_count: 4,
    goals,
    rules: rules.map(((action, from, to, seen)) => Rule { action, from, to, seen }),
  })
}
