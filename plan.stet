// A plan, and a run that follows it. Neither knows anything of states, so what they do can depend
// only on what was observed.

part of lookfirst

import json { Json }

// A step either ends the plan, or has an action to take and, for each thing that may then be seen,
// the position of the step to go on to.
pub type Step<Action: Key + Copy + Owned, Observation: Key + Copy + Owned> =
  | done
  | act(Action, Map<Observation, Size>)

// Steps can be saved. What's read back is only a list, until `Plan.of` has accepted it.
pub Step<Action: Key + Copy + Owned + Json, Observation: Key + Copy + Owned + Json> is Json

// A plan begins at step 0. Branches may lead to the same step, but only ever to a later one.
pub type Plan<Action: Key + Copy + Owned, Observation: Key + Copy + Owned> {
  pub readonly steps: List<Step<Action, Observation>>,
}
  claim leads_forward(@steps)

// Whether there's a first step, and every branch leads to a later one.
pub spec fn leads_forward<Action: Key + Copy + Owned, Observation: Key + Copy + Owned>(
  steps: [Step<Action, Observation>],
) -> Bool {
  steps.size > 0 and every at, step in steps {
    if step is :act(_, branches) {
      every _, next in branches { at < next < steps.size }
    }
  }
}

// Makes a plan from steps that were saved or written by hand. Returns none if there are no steps,
// or if a branch doesn't lead to a later one.
pub fn Plan.of(take steps: List<Step<Action, Observation>>) -> Plan<Action, Observation>? {
  claim if result is some(plan) { identical(plan.steps, old steps) }
  claim (result is not none) == leads_forward(old steps)

  if steps.is_empty() { return none }
  for at, step in steps {
    :act(_, branches) = step else continue
    if not branches.all((_, next) => at < next < steps.size) { return none }
  }

  Plan { steps }
}

// Whether some path from the step `at` has at least this many actions.
pub spec fn Plan.may_take(self, at: Int, actions: Int) -> Bool {
  decreases actions

  if actions <= 0 { return true }
  if not 0 <= at < @steps.size { return false }
  :act(_, branches) = @steps[at] else return false
  actions == 1 or any _, next in branches { @may_take(next, actions - 1) }
}

// Returns the number of actions on the plan's longest path.
pub fn Plan.depth(self) -> Int {
  claim every actions: Int { @may_take(0, actions) == (actions <= result) }
  claim terminates
  claim never panics

  var depths = List.filled(@steps.size, 0)
  for at, step in reverse @steps {
    invariant depths.size == @steps.size
    invariant every earlier in 0..at { depths[earlier] == 0 }
    invariant every later in at..@steps.size {
      0 <= depths[later] <= @steps.size - later
        and every actions: Int { @may_take(later, actions) == (actions <= depths[later]) }
    }

    :act(_, branches) = step else continue
    var deepest = 0
    for _, next in branches {
      invariant deepest == 0 or any _, other in branches { deepest == depths[other] }
      invariant every seen, other in branches { _rest.has(seen) or depths[other] <= deepest }

      deepest = max(deepest, depths[next])
    }

    prove every actions: Int { @may_take(at, actions) == (actions <= deepest + 1) }
    depths[at] = deepest + 1
  }

  depths[0]
}

Plan<Action: Key + Copy + Owned + Shown, Observation: Key + Copy + Owned + Shown> is Shown {
  fn text(self) -> Text {
    var lines = List<Text>()
    for at, step in @steps {
      match step {
        :done => lines.push("{at}: done")
        :act(action, branches) => {
          choices = branches.map((seen, next) => "{seen} -> {next}")
          lines.push("{at}: {action} ({choices.join(", ")})")
        }
      }
    }

    lines.join("\n")
  }
}

// A script's place in a plan.
pub type Run<Action: Key + Copy + Owned, Observation: Key + Copy + Owned> {
  pub readonly plan: read Plan<Action, Observation>,
  pub readonly step: Size,
}
  claim @step < @plan.steps.size

// The plan has no branch for what was seen at this step, so the world isn't as it was described.
pub data Unexpected { step: Size }

Unexpected is Shown {
  fn text(self) -> LogLine {
    "step {@step} of the plan has no branch for what was observed"
  }
}

pub fn Plan.start(self) -> Run<Action, Observation> {
  claim identical(result.plan, self) and result.step == 0

  Run { plan: self, step: 0 }
}

// Returns the action to take now, or none if the plan is done.
pub fn Run.action(self) -> Action? {
  claim if @plan.steps[@step] is :act(planned, _) { result == planned } else { result is none }

  :act(action, _) = @plan.steps[@step] else return none
  action
}

// Moves on, given what was seen after taking the action. If it fails, the run stays where it was.
pub fn Run.observe(edit self, seen: Observation) fails Unexpected {
  claim identical(@plan, old @plan)
  claim succeeds == (@plan.steps[old @step] is :act(_, known) and known.has(seen))
  claim if succeeds { @step > old @step } else { @step == old @step }
  claim if @plan.steps[old @step] is :act(_, known) and known.get(seen) is some(next) {
    @step == next
  } else {
    fails Unexpected { step } and step == old @step
  }

  :act(_, branches) = @plan.steps[@step] else fail Unexpected { step: @step }
  @step = branches.get(seen) else fail Unexpected { step: @step }
}
