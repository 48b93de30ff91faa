// Compares `solve_cheapest` with a slow model that's written from the rules' words. The model tries
// every set of states, and calls nothing of the package's.

import lookfirst { Plan }
import random
import ./helpers/puzzles {
  Below16, Below3, Below4, Charge, Puzzle, Rule, cost_of, has, members, random_puzzle_with_costs,
  random_set, world_of,
}

data Branch { seen: Int, cost: Int, set: Int }

// Returns what may follow an action, which is nothing unless every state of the set allows it.
fn branches_of(puzzle: Puzzle, set: Int, action: Int) -> List<Branch> {
  var allowed_in = 0, after = Map<Int, Int>()
  for rule in puzzle.rules {
    if rule.action == action and has(set, rule.from) {
      allowed_in |= 1 << rule.from
      after.get_or_insert(rule.seen, 0) |= 1 << rule.to
    }
  }

  if allowed_in != set { return [] }
  after.map((seen, next) => Branch { seen, cost: cost_of(puzzle, action, seen), set: next })
}

// Each set's actions, and each of those actions' branches.
type Choices = List<List<List<Branch>>>

const no_plan = 1 << 60

fn worst(branches: [Branch], totals: [Int]) -> Int {
  branches.map(branch => branch.cost + totals[branch.set]).max() else no_plan
}

fn least_totals(puzzle: Puzzle, choices: Choices) -> List<Int> {
  var totals =
    List.filled_by(choices.size, set => if (set & ~puzzle.goals) == 0 { 0 } else { no_plan })
  loop {
    before = copy totals
    for set, actions in choices {
      for branches in actions { totals[set] = min(totals[set], worst(branches, before)) }
    }

    if totals == before { return totals }
  }
}

data Worth { price: Int, depth: Int }

// Returns each set's least price, and the least depth of a plan that's cheapest at every point.
fn best_worths(puzzle: Puzzle) -> List<Worth> {
  var choices = List.filled_by(
    1 << puzzle.state_count,
    set => List.filled_by(4, action => branches_of(puzzle, set, action)),
  )
  prices = least_totals(puzzle, choices)
  for set in 0..choices.size {
    choices[set] = choices[set]
      .filter(branches => worst(branches, prices) == prices[set])
      .map(branches => branches.map(branch => Branch { ..branch, cost: 1 }))
  }

  depths = least_totals(puzzle, choices)
  List.filled_by(choices.size, set => Worth { price: prices[set], depth: depths[set] })
}

// Follows a plan through all that may be observed. Adds each point's set and the worth of what's
// left there to `points`, and returns the worth at this one.
fn walk(
  puzzle: Puzzle,
  plan: Plan<Int, Int>,
  step: Size,
  set: Int,
  edit points: List<(Int, Worth)>,
) -> Worth {
  var worth = Worth { price: 0, depth: 0 }
  if plan.steps[step] is :act(action, next) {
    branches = branches_of(puzzle, set, action)
    expect not branches.is_empty()
    for branch in branches {
      rest = walk(puzzle, plan, next[branch.seen], branch.set, edit points)
      worth.price = max(worth.price, branch.cost + rest.price)
      worth.depth = max(worth.depth, 1 + rest.depth)
    }
  } else {
    expect (set & ~puzzle.goals) == 0
  }

  points.push((set, worth))
  worth
}

fn expect_best(puzzle: Puzzle, best: [Worth], starts: Int, plan: Plan<Int, Int>, price: Int) {
  var points = List<(Int, Worth)>()
  expect walk(puzzle, plan, 0, starts, edit points) == Worth { price, depth: plan.depth() }
  for (set, worth) in points { expect worth == best[set] }
}

// Tries every set of starts, and returns for how many of them the ordinary plan was dearer.
fn expect_agreement(puzzle: Puzzle) -> Int {
  world = world_of(puzzle)
  best = best_worths(puzzle)
  var savings = 0
  for set in 1..best.size {
    starts = members(set)
    match (world.solve_cheapest(starts), world.solve(starts)) {
      (:cheapest(plan, price), :plan(ordinary)) => {
        expect_best(puzzle, best, set, plan, price)
        if world.price(starts, ordinary) != :price(price) { savings += 1 }
      }
      (:unresolved(states), :unresolved(same)) =>
        expect states == same and best[set].price == no_plan
      else => panic("with no limit, it's the cheapest plan or the ordinary answer")
    }
  }

  savings
}

test "a plan is cheapest, and then shortest, at every point in random worlds" {
  set_time_limit(120s)
  var rng = random.new(14), savings = 0
  for _ in 0..2000 {
    savings += expect_agreement(random_puzzle_with_costs(edit rng))
  }

  expect savings > 3000
}

test "it agrees with the model of prices on generated worlds" (
  goals: Below16,
  rules: List<(Below3, Below4, Below4, Below3, Below4)>,
) {
  _ = expect_agreement(Puzzle {
    state_count: 4,
    goals,
    rules: rules.map(((action, from, to, seen, _)) => Rule { action, from, to, seen }),
    charges: rules.map(((action, _, _, seen, cost)) => Charge { action, seen, cost }),
  })
}

test "at each limit it does as `solve` does or better, and a larger limit is never worse" {
  set_time_limit(120s)
  var rng = random.new(15), partial_savings = 0
  for _ in 0..1500 {
    puzzle = random_puzzle_with_costs(edit rng)
    world = world_of(puzzle)
    best = best_worths(puzzle)
    set = random_set(puzzle, edit rng)
    starts = members(set)
    var last_price = no_plan, marked: Text? = none
    for max_sets in 0..best.size {
      ordinary = world.solve(starts, max_sets) catch :too_many_sets(_) {
        expect world.solve_cheapest(starts, max_sets) fails :too_many_sets(limit)
          and limit == max_sets
        continue
      }

      match (world.solve_cheapest(starts, max_sets), ordinary) {
        (:cheapest(plan, price), :plan(_)) => {
          expect_best(puzzle, best, set, plan, price)
          expect marked is none or marked == "{plan}"
          marked = "{plan}"
        }
        (:best_so_far(plan, price), :plan(first)) => {
          var points = List<(Int, Worth)>()
          first_price = walk(puzzle, first, 0, set, edit points).price
          expect price == walk(puzzle, plan, 0, set, edit points).price
          expect price <= first_price and price <= last_price and marked is none

          // The last limit has room for every set that there is.
          expect max_sets < best.size - 1
          if best[set].price < price < first_price { partial_savings += 1 }
          last_price = price
        }
        (:unresolved(states), :unresolved(same)) => expect states == same
        (:unresolved_among(states), :unresolved_among(same)) => expect states == same
        else => panic("it has a plan just when `solve` does")
      }
    }
  }

  // The best so far isn't always just the ordinary plan or the cheapest.
  expect partial_savings >= 50
}
