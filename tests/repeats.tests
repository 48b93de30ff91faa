// Listing something again changes nothing, not even how many sets the search needs.

import random
import ./helpers/answers { answer_text }
import ./helpers/puzzles { Puzzle, random_puzzle, random_starts, world_of }

// Follows each item with a repeat of it, or of an earlier one.
fn with_repeats<T: Copy + Owned>(items: [T], edit rng: random.Rng) -> List<T> {
  var repeated = List<T>()
  for at, item in items {
    repeated.push(item)
    repeated.push(items[rng.below(at + 1)])
  }

  repeated
}

test "repeating starts and outcomes gives the same answer, whatever max_sets is" {
  var rng = random.new(9)
  for _ in 0..200 {
    puzzle = random_puzzle(edit rng)
    world = world_of(puzzle)
    var starts = random_starts(puzzle, edit rng)
    rng.shuffle(edit starts)
    repeated = world_of(Puzzle { ..puzzle, rules: with_repeats(puzzle.rules, edit rng) })
    repeated_starts = with_repeats(starts, edit rng)

    expect answer_text(repeated, repeated_starts, none) == answer_text(world, starts, none)
    for max_sets in 0..20 {
      expect answer_text(repeated, repeated_starts, max_sets)
        == answer_text(world, starts, max_sets)
    }
  }
}
