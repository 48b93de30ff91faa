// Small worlds as plain data, which the tests' models read in place of a World.

import lookfirst { World }
import random

pub data Rule { action: Int, from: Int, to: Int, seen: Int }

// A cost that's given for an action, or for one thing that it shows.
pub data Charge { action: Int, seen: Int?, cost: Int }

// States are numbered from 0, and a set of them is a number with one bit for each.
pub data Puzzle { state_count: Int, goals: Int, rules: List<Rule>, charges: List<Charge> = [] }

// These keep generated puzzles small.
pub type Below3 = Int where 0 <= it < 3
pub type Below4 = Int where 0 <= it < 4
pub type Below16 = Int where 0 <= it < 16

pub fn members(set: Int) -> List<Int> {
  List.filled_by(8, state => state).filter(state => has(set, state))
}

pub fn has(set: Int, state: Int) -> Bool { ((set >> state) & 1) == 1 }

pub fn world_of(puzzle: Puzzle) -> World<Int, Int, Int> {
  var world = World<Int, Int, Int>.new(members(puzzle.goals))
  for rule in puzzle.rules { world.add(rule.action, rule.from, rule.to, rule.seen) }
  for charge in puzzle.charges {
    match charge.seen {
      some(seen) => world.set_cost_when_seen(charge.action, seen, charge.cost)
      none => world.set_cost(charge.action, charge.cost)
    }
  }

  world
}

pub fn cost_of(puzzle: Puzzle, action: Int, seen: Int) -> Int {
  given = puzzle.charges.filter(charge => charge.action == action)
  if given.last_where(charge => charge.seen == seen) is some(charge) { return charge.cost }
  given.last_where(charge => charge.seen is none)?.cost else 1
}

// Most actions are allowed in most states, and some have a second outcome.
pub fn random_puzzle(edit rng: random.Rng) -> Puzzle {
  state_count = 3 + rng.below(4)
  observation_count = 1 + rng.below(3)
  var rules = List<Rule>()
  for action in 0..2 + rng.below(3) {
    for from in 0..state_count {
      for _ in 0..[0, 1, 1, 1, 1, 2][rng.below(6)] {
        rules.push(Rule {
          action,
          from,
          to: rng.below(state_count),
          seen: rng.below(observation_count),
        })
      }
    }
  }

  Puzzle { state_count, goals: 1 | (1 << rng.below(state_count)), rules }
}

// Many of the costs are 0 or the same as another, and some are given twice.
pub fn random_puzzle_with_costs(edit rng: random.Rng) -> Puzzle {
  var puzzle = random_puzzle(edit rng)
  for _ in 0..rng.below(12) {
    rule = rng.choice(puzzle.rules) else break
    puzzle.charges.push(Charge {
      action: rule.action,
      seen: if rng.below(2) == 0 { some(rule.seen) } else { none },
      cost: [0, 0, 0, 1, 2, 3, 5, 20, 1_000_000_000][rng.below(9)],
    })
  }

  puzzle
}

// Draws any set of the puzzle's states but the empty one.
pub fn random_set(puzzle: Puzzle, edit rng: random.Rng) -> Int {
  1 + rng.below((1 << puzzle.state_count) - 1)
}

pub fn random_starts(puzzle: Puzzle, edit rng: random.Rng) -> List<Int> {
  members(random_set(puzzle, edit rng))
}
