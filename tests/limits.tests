// What `max_sets` allows, in worlds whose sets can be counted by hand and in random ones.

import lookfirst { SolveError, World }
import random
import ./helpers/answers { answer_text }
import ./helpers/puzzles { random_puzzle, random_starts, world_of }

// A place is a lane, and a distance along it.
type Place = (Int, Int)

const outside = (-1, 0)

// Three lanes that look alike. One door leads out of the first two, and another out of the third.
// So a search from the beginning of any lanes meets `length + 1` sets, and one more if it gets out.
fn lanes(length: Int) -> World<Place, Text, Bool> {
  var world = World<Place, Text, Bool>.new([outside])
  for lane, door in ["left", "left", "right"] {
    for at in 0..length {
      world.add("walk", from: (lane, at), to: (lane, at + 1), seen: false)
    }

    world.add(door, from: (lane, length), to: outside, seen: false)
  }

  world
}

fn unresolved_lanes(length: Int, max_sets: Size) -> Text {
  answer_text(lanes(length), [(0, 0), (1, 0), (2, 0)], max_sets)
}

test "a plan is found with just the sets that it needs, and not with one fewer" {
  length = each(0, 1, 40, 2000)
  world = lanes(length)
  expect world.solve([(0, 0), (1, 0)], max_sets: length + 2) is :plan(_)
  expect world.solve([(0, 0), (1, 0)], max_sets: length + 1) fails :too_many_sets(limit)
    and limit == length + 1
}

test "a plan is ruled out with just the sets that it needs, and not with one fewer" {
  length = each(0, 1, 40, 2000)
  expect unresolved_lanes(length, max_sets: length + 1) == "among: (0, 0) (1, 0) (2, 0)"
  expect unresolved_lanes(length, max_sets: length) == "{SolveError.too_many_sets(length)}"
}

test "narrowing has only the sets that the searches before it left" {
  length = each(0, 1, 40, 2000)

  // Lanes 0, 1 and 2 have no plan. Then 2 has one, 0 and 1 have one, and 1 and 2 have none.
  needed = (length + 1) + (length + 2) + (length + 2) + (length + 1)
  expect unresolved_lanes(length, max_sets: needed) == "among: (1, 0) (2, 0)"
  expect unresolved_lanes(length, max_sets: needed - 1) == "among: (0, 0) (1, 0) (2, 0)"

  // Both are known to be to blame once 2 has a plan, and then 1.
  finished = needed + 2 * (length + 2)
  expect unresolved_lanes(length, max_sets: finished) == "unresolved: (1, 0) (2, 0)"
  expect unresolved_lanes(length, max_sets: finished - 1) == "among: (1, 0) (2, 0)"
}

test "each branch's set counts, but one that a search meets again counts once" {
  var world = World<Int, Int, Int>.new([-1])
  for fault in 0..50 {
    world.add(-1, from: fault, to: fault, seen: fault)
    world.add(fault, from: fault, to: -1, seen: 0)
  }

  // It meets the starts, each fault alone, and the goal that all 50 lead to.
  starts = List.filled_by(50, fault => fault)
  expect world.solve(starts, max_sets: 52) is :plan(_)
  expect world.solve(starts, max_sets: 51) fails :too_many_sets(51)
}

test "as max_sets grows, the answer only gets nearer to the one with no limit, and reaches it" {
  var rng = random.new(7), partly_narrowed = 0
  for _ in 0..500 {
    puzzle = random_puzzle(edit rng)
    world = world_of(puzzle)
    set_count = (1 << puzzle.state_count) - 1
    starts = random_starts(puzzle, edit rng)
    unlimited = world.solve(starts)
    var blamed = starts, has_answered = false
    for max_sets in 0..=1000 {
      expect max_sets < 1000
      answer = world.solve(starts, max_sets) catch :too_many_sets(limit) {
        expect limit == max_sets and max_sets < set_count and not has_answered
        continue
      }

      has_answered = true
      match (answer, unlimited) {
        (:plan(plan), :plan(best)) => {
          expect "{plan}" == "{best}"
          break
        }
        (:unresolved(states), :unresolved(fewest)) => {
          expect states == blamed.filter(state => states.has(state)) and states == fewest
          break
        }
        (:unresolved_among(states), :unresolved(fewest)) => {
          expect states == blamed.filter(state => states.has(state))
          if states != starts and states != fewest { partly_narrowed += 1 }
          blamed = states
        }
        else => panic("a limit doesn't change whether there's a plan")
      }
    }
  }

  expect partly_narrowed >= 50
}
