// Trimming, compared with a model that follows every run and then deletes one step at a time.

import lookfirst { Plan, Step }
import random
import ./helpers/puzzles { Puzzle, Rule, members, world_of }
import ./helpers/samples { plan_of }

type IntPlan = Plan<Int, Int>

// What all the runs do: the steps and branches that they take, and the steps that change the state.
data Trail { steps: Set<Int> = Set(), branches: Set<(Int, Int)> = Set(), changes: Set<Int> = Set() }

fn Trail.follow(edit self, puzzle: Puzzle, plan: IntPlan, at: Int, state: Int) {
  @steps.add(at)
  :act(action, branches) = plan.steps[at] else return
  for rule in puzzle.rules.filter(rule => rule.action == action and rule.from == state) {
    @branches.add((at, rule.seen))
    if rule.to != state { @changes.add(at) }
    @follow(puzzle, plan, branches[rule.seen], rule.to)
  }
}

fn trail_of(puzzle: Puzzle, starts: [Int], plan: IntPlan) -> Trail {
  var trail = Trail {}
  for start in starts { trail.follow(puzzle, plan, 0, start) }
  trail
}

// Follows the rules for trimming to the letter.
fn model_trim(puzzle: Puzzle, starts: [Int], plan: IntPlan) -> IntPlan {
  trail = trail_of(puzzle, starts, plan)
  var left = trail.steps.keys().sorted(), first = 0, links = List<(Int, Int, Int)>()
  for at, step in plan.steps {
    :act(_, branches) = step else continue
    for seen, next in branches {
      if trail.branches.has((at, seen)) { links.push((at, seen, next)) }
    }
  }

  for at, step in plan.steps {
    :act(_, branches) = step else continue
    [(_, _, next)] = links.filter(link => link.0 == at) else continue
    if branches.size == 1 or trail.changes.has(at) { continue }
    left.retain(other => other != at)
    if first == at { first = next }
    for edit link in links {
      if link.2 == at { link.2 = next }
    }
  }

  expect left[0] == first
  steps = left.map(at => {
    :act(action, _) = plan.steps[at] else return Step<Int, Int>.done
    own = links.filter(link => link.0 == at)
    :act(action, Map.of(own, link => (link.1, Size(left.find(link.2) else panic("it stays")))))
  })

  plan_of(steps)
}

// Actions 0 and 1 only look. Most states are goals, so that many plans work.
fn forgiving_puzzle(edit rng: random.Rng) -> Puzzle {
  var rules = List<Rule>()
  for action in 0..4 {
    for from in 0..4 {
      for _ in 0..[0, 1, 1, 1, 1, 1, 1, 1, 2, 2][rng.below(10)] {
        to = if action < 2 { from } else { rng.below(4) }
        rules.push(Rule { action, from, to, seen: rng.below(3) })
      }
    }
  }

  Puzzle { state_count: 4, goals: 0b0111, rules }
}

// Steps may be shared or never reached, and most have every branch, in any order.
fn bushy_plan(edit rng: random.Rng) -> IntPlan {
  size = 1 + rng.below(10)
  var steps = List.filled(size, Step<Int, Int>.done), observations = [0, 1, 2]
  for at in 0..size - 1 {
    if rng.below(10) == 0 { continue }
    rng.shuffle(edit observations)
    var branches = Map<Int, Size>()
    for seen in observations.first_items(rng.below(16)) {
      branches[seen] = min(at + 1 + rng.below(3), size - 1)
    }

    steps[at] = :act(rng.below(4), branches)
  }

  plan_of(steps)
}

// These have to hold however the rules are read.
fn expect_fully_trimmed(puzzle: Puzzle, starts: [Int], plan: IntPlan) {
  world = world_of(puzzle)
  expect world.find_flaw(starts, plan) is none
  expect world.trim(starts, plan) is :plan(again) and "{again}" == "{plan}"
  trail = trail_of(puzzle, starts, plan)
  for at, step in plan.steps {
    expect trail.steps.has(at)
    :act(_, branches) = step else continue
    expect branches.all((seen, _) => trail.branches.has((at, seen)))
  }
}

test "a plan is trimmed to the letter" {
  var rng = random.new(17), kinds = Map<Text, Int>()
  for _ in 0..2000 {
    puzzle = forgiving_puzzle(edit rng)
    world = world_of(puzzle)
    plan = bushy_plan(edit rng)
    for set in 1..1 << puzzle.state_count {
      starts = members(set)
      if world.price(starts, plan) is :flaw(flaw) {
        expect world.trim(starts, plan) is :flaw(named) and named == flaw
        kinds.increment("has a flaw")
        continue
      }

      :plan(trimmed) = world.trim(starts, plan) else panic("the plan has no flaw")
      expect_fully_trimmed(puzzle, starts, trimmed)
      expect "{trimmed}" == "{model_trim(puzzle, starts, plan)}"
      trail = trail_of(puzzle, starts, plan)
      for at in trail.steps {
        :act(_, branches) = plan.steps[at] else continue
        if branches.size == 1 { continue }
        if trail.branches.count(branch => branch.0 == at) > 1 {
          kinds.increment("keeps a choice")
        } else {
          kinds.increment(if trail.changes.has(at) { "keeps a change" } else { "loses a look" })
        }
      }
    }
  }

  expect kinds.size == 4 and kinds.all((_, count) => count >= 1000)
}
