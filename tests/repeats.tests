// Listing something again changes nothing, not even how many sets the search needs.

import random
import ./helpers/puzzles { Puzzle, members, random_puzzle, world_of }

fn answer(puzzle: Puzzle, starts: [Int], max_sets: Size?) -> Text {
  match (world_of(puzzle).solve(starts, max_sets) catch e { return "{e}" }) {
    :plan(plan) => "{plan}"
    :unresolved(states) => "unresolved: {states}"
    :unresolved_among(states) => "unresolved among: {states}"
  }
}

// Follows each item with a repeat of it, or of an earlier one.
fn with_repeats<T: Copy + Owned>(items: [T], edit rng: random.Rng) -> List<T> {
  var repeated = List<T>()
  for at, item in items {
    repeated.push(item)
    repeated.push(items[rng.below(at + 1)])
  }

  repeated
}

test "repeating starts and outcomes gives the same answer, whatever max_sets is" {
  var rng = random.new(9)
  for _ in 0..200 {
    puzzle = random_puzzle(edit rng)
    var starts = members(1 + rng.below((1 << puzzle.state_count) - 1))
    rng.shuffle(edit starts)
    repeated = Puzzle { ..puzzle, rules: with_repeats(puzzle.rules, edit rng) }
    repeated_starts = with_repeats(starts, edit rng)

    expect answer(repeated, repeated_starts, none) == answer(puzzle, starts, none)
    for max_sets in 0..20 {
      expect answer(repeated, repeated_starts, max_sets) == answer(puzzle, starts, max_sets)
    }
  }
}
