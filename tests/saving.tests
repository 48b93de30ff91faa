// Saving a plan's steps as JSON, as a program that imports the package would.

import json { Json }
import lookfirst { Plan, Step, World }
import ./helpers/samples { act, runbook, runbook_world }

type Steps = List<Step<Text, Text>>

test "a runbook that's saved and read back prints the same, and has the same price" {
  plan = runbook()
  again = try Plan.of(json.decode<Steps>(json.encode(plan.steps)))
  expect "{again}" == "{plan}"
  expect runbook_world().price(["hung", "off"], again) == :price(246)
}

test "steps are saved in the form that README.md shows, so old runbooks can still be read" {
  steps: Steps = [act("reboot", [("green", 1)]), :done]
  expect json.encode(steps) == `[{"act":["reboot",{"green":1}]},"done"]`
}

test "observations that are numbers are saved as pairs, and come back in their order" {
  plan = try Plan<Text, Int>.of([:act("read", Map.of([7, -3], seen => (seen, Size(1)))), :done])
  expect json.encode(plan.steps) == `[{"act":["read",[[7,1],[-3,1]]]},"done"]`
  again = try Plan.of(json.decode<List<Step<Text, Int>>>(json.encode(plan.steps)))
  expect "{again}" == "0: read (7 -> 1, -3 -> 1)\n1: done"
}

test "saved steps that are edited to go round in a circle, or off the end, make no plan" {
  saved = json.encode(runbook().steps)
  edited = saved.replace(`"timeout":2`, `"timeout":` + each("0", "1", "5"))
  expect Plan.of(json.decode<Steps>(edited)) is none
  expect json.decode<Steps>(saved.replace(`"timeout":2`, `"timeout":-1`)) fails json.Error { .. }
}

test "text that's cut short can't be read" {
  saved = json.encode(runbook().steps)
  for size in 0..saved.size {
    expect json.decode<Steps>(saved.first_bytes(size)) fails json.Error { .. }
  }
}

test "two branches for one observation can't be read, and nor can an unknown kind of step" {
  saved = each(`[{"act":["a",{"x":1,"x":2}]},"done","done"]`, `["stop"]`)
  expect json.decode<Steps>(saved) fails json.Error { .. }
}

test "an empty list can be read, but it takes a step to make a plan" {
  expect Plan.of(json.decode<Steps>("[]")) is none
  expect Plan.of(json.decode<Steps>(`["done"]`)) is some(plan) and "{plan}" == "0: done"
}

fn expect_round_trip<Action: Key + Copy + Owned + Json, Seen: Key + Copy + Owned + Json>(
  steps: List<Step<Action, Seen>>,
) {
  again = json.decode<List<Step<Action, Seen>>>(json.encode(steps))
  expect again == steps

  // Maps are equal in any order.
  for at, step in steps {
    :act(_, branches) = step else continue
    expect again[at] is :act(_, read_back) and read_back.keys() == branches.keys()
  }
}

type Light = dark | blinking(Int)
data Command { name: Text, port: u8? }

Light is Json
Command is Json

test "steps of text come back the same" (steps: Steps) { expect_round_trip(steps) }

test "so do steps of records and variants" (steps: List<Step<Command, Light>>) {
  expect_round_trip(steps)
}

test "so do steps of optionals" (steps: List<Step<Text?, Int?>>) { expect_round_trip(steps) }

test "so do steps of lists and tuples" (steps: List<Step<List<u8>, (Bool, Text)>>) {
  expect_round_trip(steps)
}

type Private { code: Int }

test "a world of types that JSON can't write still has plans" {
  var world = World<Int, Private, Duration>.new([0])
  world.add(Private { code: 7 }, from: 1, to: 0, seen: 1s)
  expect world.solve([1]) is :plan(plan) and plan.start().action() == Private { code: 7 }
}
