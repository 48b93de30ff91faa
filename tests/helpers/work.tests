// Compares how much work two calls do. A test counts it in steps, so it's the same on any machine.

import sim
import tasks { Limits }

// Returns a limit that's enough for a call, and at most twice what it needs. The call returns
// whether its answer is right.
pub fn time_needed(call: fn() -> Bool) -> Duration {
  var limit = 4us
  loop {
    sim.allow_panics(1)
    is_right = tasks.isolated(limits: Limits { cpu: :total(limit) }, () => call()) catch _ {
      expect limit < 10s
      limit = limit * 2
      continue
    }

    expect is_right
    return limit
  }
}
