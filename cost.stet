// What actions cost, in whatever unit the user likes.

part of lookfirst

// Users are promised this number. The claims below spell it out, so that they catch a change to it.
pub const max_cost = 1_000_000_000
const default_cost = 1

pub type Cost = Int where 0 <= it <= max_cost

// An action's own cost, and each observation that it may show, with any cost that's given for that.
pub data ActionCosts<Observation: Key> {
  own: Cost = default_cost,
  when_seen: Map<Observation, Cost?> = Map(),
}

pub type CostError = out_of_range(Int) | unlisted_action | unlisted_observation

CostError is Shown {
  fn text(self) -> LogLine {
    match self {
      :out_of_range(cost) => "a cost has to be from 0 to {max_cost}, and {cost} isn't"
      :unlisted_action => "no outcome listed so far has that action"
      :unlisted_observation => "no outcome listed so far has that action with that observation"
    }
  }
}

// Gives a cost to an action that's been listed, in place of any that it had. It applies unless
// there's one for what is seen.
pub fn World.set_cost(edit self, action: Action, cost: Int) fails CostError {
  claim succeeds
    == (0 <= cost <= 1_000_000_000 and any state: State {
      any seen: Observation { (old self).may_show(state, action, seen) }
    })

  claim if fails { identical(self, old self) } else { @action_cost(action) == cost }
  claim identical(@goals, old @goals) and identical(@moves, old @moves)
  claim every other: Action {
    (other == action or @action_cost(other) == (old self).action_cost(other))
      and every seen: Observation {
        @cost_when_seen(other, seen) == (old self).cost_when_seen(other, seen)
      }
  }

  checked = Cost.of(cost) else fail :out_of_range(cost)
  edit costs = @costs.get(action) else fail :unlisted_action

  // The action is listed, since it may show its first observation.
  spec first = costs.when_seen.key_at(0)
  prove any state: State { (old self).may_show(state, action, first) }
  costs.own = checked
}

// Gives an action a cost for when it shows `seen`, which some outcome of it already has to. That
// applies instead of the action's own, whichever was given first.
pub fn World.set_cost_when_seen(edit self, action: Action, seen: Observation, cost: Int)
    fails CostError {
  claim succeeds
    == (0 <= cost <= 1_000_000_000
      and any state: State { (old self).may_show(state, action, seen) })
  claim if fails { identical(self, old self) } else { @cost_when_seen(action, seen) == cost }
  claim identical(@goals, old @goals) and identical(@moves, old @moves)
  claim every other: Action {
    @action_cost(other) == (old self).action_cost(other) and every shown: Observation {
      (other == action and shown == seen)
        or @cost_when_seen(other, shown) == (old self).cost_when_seen(other, shown)
    }
  }

  checked = Cost.of(cost) else fail :out_of_range(cost)
  edit costs = @costs.get(action) else fail :unlisted_action
  edit given = costs.when_seen.get(seen) else fail :unlisted_observation
  given = checked
}

// Returns what it costs to take an action and see `seen`.
pub fn World.cost(self, action: Action, seen: Observation) -> Cost {
  @cost_when_seen(action, seen) else @action_cost(action)
}

fn World.action_cost(self, action: Action) -> Cost { @costs.get(action)?.own else default_cost }

fn World.cost_when_seen(self, action: Action, seen: Observation) -> Cost? {
  costs = try @costs.get(action)
  try costs.when_seen.get(seen)
}
