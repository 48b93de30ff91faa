// Plans the recovery of a router that has stopped answering, follows the plan, and then shows how
// costs change it.

import lookfirst { Plan, World }

type State = unplugged | hung | bad_config | bad_firmware | working
type Action = check_light | read_log | plug_in | reboot | restore_config | reflash | replace
type Seen = nothing | dark | amber | green | config_error | checksum_error

const faults: List<State> = [:unplugged, :hung, :bad_config, :bad_firmware]

fn router(has_log: Bool) -> World<State, Action, Seen> {
  var world = World<State, Action, Seen>.new([:working])

  // The light tells only part of the truth, since three faults look alike.
  world.add(:check_light, from: :unplugged, to: :unplugged, seen: :dark)
  for state in [State.hung, :bad_config, :bad_firmware] {
    world.add(:check_light, from: state, to: state, seen: :amber)
  }

  // These have two outcomes each. A router may hang as it starts, and a hang may hide a bad config.
  world.add(:plug_in, from: :unplugged, to: :working, seen: :green)
  world.add(:plug_in, from: :unplugged, to: :hung, seen: :amber)
  world.add(:reboot, from: :hung, to: :working, seen: :green)
  world.add(:reboot, from: :hung, to: :bad_config, seen: :amber)

  world.add(:reboot, from: :bad_config, to: :bad_config, seen: :amber)
  world.add(:reboot, from: :bad_firmware, to: :bad_firmware, seen: :amber)

  // Each repair is safe for only one fault, so it isn't listed for the others.
  world.add(:restore_config, from: :bad_config, to: :working, seen: :nothing)
  world.add(:reflash, from: :bad_firmware, to: :working, seen: :nothing)

  if has_log {
    world.add(:read_log, from: :bad_config, to: :bad_config, seen: :config_error)
    world.add(:read_log, from: :bad_firmware, to: :bad_firmware, seen: :checksum_error)
  }

  world
}

// Follows a plan. A real script would act on the device, where this one takes an action's last
// outcome.
fn recover(world: World<State, Action, Seen>, plan: Plan<Action, Seen>, fault: State) {
  var state = fault, run = plan.start()
  while run.action() is some(action) {
    outcome = world.outcomes(state, action).last() else panic("a plan's actions are allowed")
    state = outcome.state
    Console.print("  {action}: saw {outcome.seen}")
    run.observe(outcome.seen)
  }

  Console.print("  it's now {state}")
}

fn report(world: World<State, Action, Seen>) {
  match world.solve(faults) {
    :plan(plan) => {
      Console.print("{plan}")
      Console.print("Following that for a router that's unplugged:")
      recover(world, plan, :unplugged)
    }
    :unresolved(states) => Console.print("No one plan covers {states}")
    :unresolved_among(states) =>
      Console.print("No one plan covers {states}, but some may not be to blame")
  }
}

fn report_cheapest(world: World<State, Action, Seen>) {
  match world.solve_cheapest(faults) {
    :cheapest(plan, price) => Console.print("{plan}\nThat costs {price} at worst.")
    :best_so_far(plan, price) =>
      Console.print("{plan}\nThat costs {price} at worst, and may not be the cheapest.")
    :unresolved(states) | :unresolved_among(states) => Console.print("No one plan covers {states}")
  }
}

// A new router mends everything in one action, which is best until the minutes are counted.
fn compare_costs() {
  var world = router(has_log: true)
  for fault in faults {
    world.add(:replace, from: fault, to: :working, seen: :nothing)
  }

  Console.print("\nIf it can be replaced, and every action costs 1:")
  report_cheapest(world)

  world.set_cost(:replace, 240)
  world.set_cost(:reflash, 30)
  world.set_cost(:reboot, 2)
  world.set_cost_when_seen(:reboot, :amber, 5)  // It takes longer to be sure that it didn't help.
  Console.print("\nWith costs in minutes, where replacing it takes 240:")
  report_cheapest(world)
}

fn main() {
  Console.print("With a log to read:")
  report(router(has_log: true))
  Console.print("\nWithout one:")
  report(router(has_log: false))
  compare_costs()
}
