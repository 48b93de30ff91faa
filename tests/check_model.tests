// Plans of any shape, as a user might write them, compared with a plain walk down every path.

import lookfirst { Flaw, Plan, Step }
import random
import ./helpers/puzzles {
  Puzzle, cost_of, has, members, random_puzzle, random_puzzle_with_costs, random_starts, world_of,
}
import ./helpers/samples { plan_of }

// Steps may be shared, never reached or without branches, and branches are listed in any order.
fn random_plan(edit rng: random.Rng) -> Plan<Int, Int> {
  size = 1 + rng.below(10)
  var steps = List.filled(size, Step<Int, Int>.done)
  for at in 0..size - 1 {
    if rng.below(5) == 0 { continue }
    var branches = Map<Int, Size>()
    for _ in 0..rng.below(8) { branches[rng.below(3)] = at + 1 + rng.below(size - at - 1) }
    steps[at] = :act(rng.below(2), branches)
  }

  plan_of(steps)
}

// Returns the number of actions on each path from a step.
fn path_lengths(plan: Plan<Int, Int>, at: Size) -> List<Int> {
  :act(_, branches) = plan.steps[at] else return [0]
  if branches.is_empty() { return [1] }
  branches.values().flat_map(next => path_lengths(plan, next).map(length => length + 1))
}

test "a plan's depth is the longest of all its paths" {
  var rng = random.new(4)
  for _ in 0..2000 {
    plan = random_plan(edit rng)
    expect plan.depth() == path_lengths(plan, 0).max()
  }
}

// Returns every way that a plan can go wrong from a step and a state.
fn all_flaws(puzzle: Puzzle, plan: Plan<Int, Int>, step: Size, state: Int) -> List<Flaw<Int, Int>> {
  :act(action, branches) = plan.steps[step] else {
    return if has(puzzle.goals, state) { [] } else { [Flaw { step, state, reason: :not_a_goal }] }
  }

  outcomes = puzzle.rules.filter(rule => rule.action == action and rule.from == state)
  if outcomes.is_empty() { return [Flaw { step, state, reason: :not_allowed }] }
  var flaws = List<Flaw<Int, Int>>()
  for outcome in outcomes {
    if branches.get(outcome.seen) is some(next) {
      flaws.append(all_flaws(puzzle, plan, next, outcome.to))
    } else {
      flaws.push(Flaw { step, state, reason: :no_branch(outcome.seen) })
    }
  }

  flaws
}

// Returns the flaw that `find_flaw` names, which has to be one that the walk finds too.
fn expect_real_flaw(puzzle: Puzzle, starts: [Int], plan: Plan<Int, Int>) -> Flaw<Int, Int>? {
  flaws = starts.flat_map(start => all_flaws(puzzle, plan, 0, start))
  named = world_of(puzzle).find_flaw(starts, plan)
  expect if named is some(flaw) { flaws.has(flaw) } else { flaws.is_empty() }
  named
}

test "a flaw in a plan that was written at random is one that can happen" {
  var rng = random.new(5)
  for _ in 0..2000 {
    puzzle = random_puzzle(edit rng)
    starts = members(rng.below(1 << puzzle.state_count))
    plan = random_plan(edit rng)
    if starts.is_empty() {
      expect world_of(puzzle).find_flaw(starts, plan) fails :no_starts
    } else {
      _ = expect_real_flaw(puzzle, starts, plan)
    }
  }
}

test "a flaw in a plan whose world has changed is one that can happen" {
  var rng = random.new(6), still_working = 0, late_flaws = 0
  for _ in 0..2000 {
    var puzzle = random_puzzle(edit rng)
    starts = random_starts(puzzle, edit rng)
    :plan(plan) = world_of(puzzle).solve(starts) else continue
    changed = rng.below(puzzle.rules.size)
    match rng.below(3) {
      0 => puzzle.rules[changed].to = rng.below(puzzle.state_count)
      1 => puzzle.rules[changed].seen = rng.below(3)
      else => puzzle.rules[changed].action = rng.below(4)
    }

    match expect_real_flaw(puzzle, starts, plan) {
      some(flaw) => late_flaws += Int(flaw.step >= 2)
      none => still_working += 1
    }
  }

  // Random plans mostly fail at once, so these have to cover the rest.
  expect still_working >= 100 and late_flaws >= 50
}

// Returns the total cost of each run of a plan that has no flaw.
fn run_costs(puzzle: Puzzle, plan: Plan<Int, Int>, step: Size, state: Int) -> List<Int> {
  :act(action, branches) = plan.steps[step] else return [0]
  puzzle.rules.filter(rule => rule.action == action and rule.from == state).flat_map(rule => {
    rest = run_costs(puzzle, plan, branches[rule.seen], rule.to)
    rest.map(total => cost_of(puzzle, action, rule.seen) + total)
  })
}

test "from any starts, a plan has the price of its dearest run, or else its flaw" {
  var rng = random.new(13), lower_prices = 0, flaws = 0
  for _ in 0..500 {
    puzzle = random_puzzle_with_costs(edit rng)
    world = world_of(puzzle)
    planned = random_starts(puzzle, edit rng)
    plan = if world.solve(planned) is :plan(found) { found } else { random_plan(edit rng) }
    for set in 1..1 << puzzle.state_count {
      starts = members(set)
      match world.price(starts, plan) {
        :price(price) => {
          expect expect_real_flaw(puzzle, starts, plan) is none
          expect price == starts.flat_map(start => run_costs(puzzle, plan, 0, start)).max()
          lower_prices += Int(world.price(planned, plan) is :price(whole) and price < whole)
        }
        :flaw(flaw) => {
          expect flaw == world.find_flaw(starts, plan)
          flaws += 1
        }
      }
    }
  }

  // A price is lower where the starts can't reach the plan's dearest branch.
  expect lower_prices >= 200 and flaws >= 200
}
