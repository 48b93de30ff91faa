# lookfirst
This Stet package plans for a world whose starting state is uncertain, such as a device that a recovery script can only partly inspect. You list the possible starts, and what each action may do and show. You get a plan that branches on what it sees and reaches a goal in every case, or else the starts that no plan can cover.

## Your first plan
In an empty folder, make a program and add this package to it:

```sh
stet new . tool empty
stet add PATH_TO_THIS_FOLDER local/lookfirst
```

Put this in src/main.stet:

```stet
import local/lookfirst { World }

fn main() {
  var world = World<Text, Text, Text>.new(goals: ["working"])
  world.add("look", from: "hung", to: "hung", seen: "amber")
  world.add("look", from: "unplugged", to: "unplugged", seen: "dark")
  world.add("reboot", from: "hung", to: "working", seen: "green")

  // An action may have several outcomes.
  world.add("plug in", from: "unplugged", to: "working", seen: "green")
  world.add("plug in", from: "unplugged", to: "hung", seen: "amber")

  match world.solve(["hung", "unplugged"]) {
    :plan(plan) => Console.print("{plan}")
    :unresolved(states) | :unresolved_among(states) => Console.print("no one plan covers {states}")
  }
}
```

Then `stet run` prints the plan. Each line has an action to take, and the step to go to for each thing that you may see.

```text
0: look (dark -> 1, amber -> 2)
1: plug in (amber -> 2, green -> 3)
2: reboot (green -> 3)
3: done
```

States, actions and observations can be of any types that can be a Map's keys and that borrow nothing, so use Text and not Str. demo/main.stet is a longer example, which uses variants.

- An action is allowed in just those states where it has an outcome. If it shows nothing, give all its outcomes the same `seen`.
- A plan ends only when every state that's still possible is a goal. It never loops, so "retry until it works" isn't a plan.
- `solve` ignores costs. Its plans tend to be short, but aren't always the shortest.
- `:unresolved` has only the starts that are to blame, in the order that you gave them. Leave out any one, and the rest have a plan. Other starts may have troubles of their own.
- The same world, listed in the same order, always gives the same answer. A start or an outcome that's listed twice counts once.
- Every request that takes starts fails with `:no_starts` if there are none.

## Following and checking a plan
A script follows a plan like this, where `perform` is your own function that takes an action and returns what it saw:

```stet
var run = plan.start()
while run.action() is some(action) { run.observe(perform(action)) }
```

If the plan has no branch for what was seen, `observe` fails with `Unexpected`, and the run stays at its step. `plan.depth()` is the number of actions on the plan's longest path.

`world.find_flaw(starts, plan)` checks any plan, such as an old one against a changed world. It returns a step and a state where the plan goes wrong, or none if it works.

## Finding the cheapest plan
A plan's *price* is the largest total cost of any run that can happen from your starts. If costs are minutes, it's the longest that an outage could last. `world.price(starts, plan)` returns `:price(n)` for any plan that works, or else `:flaw(flaw)`.

An action costs 1 until you give it a cost. To try that, add this to the end of `main`:

```stet
for from in ["hung", "unplugged"] { world.add("replace", from, to: "working", seen: "green") }
world.set_cost("replace", 240)
world.set_cost("reboot", 5)
world.set_cost_when_seen("plug in", "amber", 3)

if world.solve_cheapest(["hung", "unplugged"]) is :cheapest(plan, price) {
  Console.print("{plan}\n{price} minutes at worst")
}
```

It prints the same plan and "9 minutes at worst", where `solve` would now replace the device.

- The answer `:cheapest` is called *the mark*. A marked plan is cheapest at every point, so a mild fault doesn't get a slow repair because another is slower still. Among such plans, it has at every point the fewest actions left at worst. Other ties may go either way.
- Where `solve` fails or finds no plan, `solve_cheapest` does the same.
- A cost for an observation belongs to that one action, in every state. It applies instead of the action's own, whichever was given first. `world.cost(action, seen)` returns the one that applies.
- A new cost replaces the old one, and covers outcomes that are listed later too.
- A cost is refused with `:out_of_range(cost)` unless it's from 0 to 1,000,000,000, and with `:unlisted_action` or `:unlisted_observation` if no outcome so far has what it names. Then nothing changes.

## Limiting a search with `max_sets`
At each point of a plan, the script knows only that it's in one of some states. That group is called a *set*, and the starts are the first one. A search explores the sets that actions lead to, and there can be exponentially many. There's no limit by default, so give one unless you know that the world is small, as in `world.solve_cheapest(starts, max_sets: 100_000)`.

The limit is on how many sets one whole call of `solve` or `solve_cheapest` may meet.

- If it runs out before it's known whether there's a plan, the call fails with `:too_many_sets(n)`.
- If there's no plan, and it runs out while the starts are being narrowed to those that are to blame, the answer is `:unresolved_among(states)`. No plan covers those two or more starts, which keep their order, but some may not be to blame.
- If it's enough for `solve`'s plan but not for the mark, `solve_cheapest` returns `:best_so_far(plan, price)`. That plan works, and is never dearer than `solve`'s. A larger limit never raises the price or takes away the mark.
- A best so far gets a second allowance of `max_sets` sets, to try doing without last resorts such as a reimage. It leaves out the dearest action of `solve`'s plan and all that cost as much or more, counting each at its dearest listed outcome, and solves what's left. It repeats that with each new plan, until a search finds nothing cheaper or the shared allowance runs out. The answer is no dearer than any of those plans. **It can still be far from the cheapest,** since each search ignores costs in what's left.
- A limit of 1,000 + 100 × N always gets a plan, if some plan has depth d and a script could be in N different sets within d allowed actions, counting the starts. It needn't get that plan, or the mark.

## Trimming a plan
If an alert rules out most of the starts, `trim` cuts your plan down to those that are left, with no new search. With the world and the plan from the first example:

```stet
match world.trim(["unplugged"], plan) {
  :plan(trimmed) => Console.print("{trimmed}")
  :flaw(flaw) => Console.print("the plan goes wrong at step {flaw.step}")
}
```
```text
0: plug in (amber -> 1, green -> 2)
1: reboot (green -> 2)
2: done
```

`trim` takes any plan, leaves the original unchanged, and ignores costs.

- Steps and branches that no run from the starts takes go. The rest keep their order, and are numbered from 0.
- A step that had several branches and has one left goes too, if every outcome leaves every state that you might be in there as it is. One that only ever had one branch stays.
- **Repairs and precautions stay,** even if the plan would work without them, since they can change the state. So trimming never raises the price from your starts.
- Trimming knows only the effects that your world lists. If a step matters for another reason, such as saving a log, make that part of the state.

## Saving a plan
If your actions and observations can be written as JSON and read back, so can a plan's steps:

```stet
import json
import local/lookfirst { Plan, Step }

fn save(plan: Plan<Text, Text>) -> Text { json.encode(plan.steps) }

// Fails with a json.Error if the text is damaged, and returns none if its steps aren't a plan.
fn load(saved: Str) -> Plan<Text, Text>? { Plan.of(json.decode<List<Step<Text, Text>>>(saved)) }
```

A plan that just reboots is saved as `[{"act":["reboot",{"green":1}]},"done"]`. `Plan.of` refuses steps that could go round in a circle. It knows nothing of your world, so use `find_flaw` if that or the text may have changed.

## Time and memory
**In the worst case, both are exponential in the number of states, and `max_sets` isn't a limit on either.** Each set may cost as much as all the outcomes of its states, and time can grow with the square of the limit. On hard random worlds of 100 states, 25,000 sets took a quarter of a second and 100,000 took 4 seconds. For a limit on time or memory, make the call inside `tasks.isolated`.

`solve` bisects 1,000 faults in under a second, and plans for a machine of 16 parts and 65,536 states in about 3 seconds. `solve_cheapest` has to rule out every other plan, so it handles far smaller worlds:

| World | Time | Memory |
|-|-|-|
| 10 parts, so 1,024 starts and 59,049 sets | 2 s | 250 MB |
| 12 parts, so 4,096 starts and 531,441 sets | 90 s | 3 GB |
| Bisecting 100 faults with 99 tests | 2 s | |
| Bisecting 200 faults with 199 tests | 40 s | 800 MB |
| A plan of 200,000 steps or branches, with no rival | 1 s | |
| A plan of 40,000 steps, each with a free pause and a dear way out | 1 s | |

- Even a world of 44 states can be too large for it, if cheap actions lead among millions of sets and the only way out is dear.
- **A long cheapest plan with many ties can take quadratic time.** A randomly drawn corridor of 10,000 states took 0.7 seconds, and one of 40,000 took 11.
- Free actions that lead round in a circle tend to make it only a few times slower than if they cost 1, unless they make far more sets look as cheap.
- Each search without last resorts reads the world again, and there can be one for each different cost.

`trim` takes three or four times as long as `find_flaw`, which is under a tenth of a second for a plan of 100,000 steps. test/large.stet times large searches, and test/long_plans.stet times trimming.

## What's proved, and what's only tested
`stet prove --thorough` runs the proofs, and `stet test --thorough --scripts` runs the tests. The code is generic, and each proof is checked for particular types: Int, Text or the demo's variants. Unless it's said to end, a call's proofs cover only what happens if it comes back, with an answer or a failure.

The searches themselves aren't proved right. **Their answers are checked on every call,** against the world as you listed it, and a call panics sooner than return one that fails. It's proved that those checks are enough.

### Describing a world
It's proved that a world's goals are those that it was made with, and that `add` records its outcome and changes no other outcome, goal or cost. A cost is refused exactly when it's out of range or names what hasn't been listed, and then nothing changes. Otherwise it's recorded, and no other changes.

It's only tested that `world.cost` picks the right one of the recorded costs, and that a refusal gives the right error.

### `solve`
The checks ensure that a script which follows the plan ends at a goal, from every listed start and under every listed outcome. It takes at most `plan.depth()` actions, takes only allowed ones, and has a branch for all that it can see. They also ensure that unresolved states are among the starts, and that no plan works from all of them.

It's proved that the search never stores more than `max_sets` sets in all, and fails with `:too_many_sets` only on reaching that limit. It answers `:unresolved_among` exactly when the limit runs out during narrowing, and never for a group of one.

It's only tested that the search ends with an answer that passes its check, by comparing it with a slow model on over a thousand small worlds. Tests also show that `:unresolved` starts are all to blame, that groups keep their order, and that repeats change nothing. They show that a limit which is just enough gets an answer, that a larger one is never worse, and that 1,000 + 100 × N sets get a plan.

### `solve_cheapest`
Its plans and unresolved states get the same checks. Another ensures that at every point of a marked plan, no plan for the states still possible has a lower price than the rest of it. It's proved that the price returned is the plan's price, and that there's no `:best_so_far` without a limit.

It's only tested that the search ends, passes its checks and has the fewest actions at every point, against a model on 2,000 small worlds. Tests also show that at each limit it fails or names starts just as `solve` does, that it's never dearer than `solve`, that its searches share the limit, and that a larger limit never raises the price or loses the mark. The rule for last resorts, with its second allowance, is tested against a model on 4,000 worlds.

### `find_flaw` and `price`
It's proved that both fail exactly when there are no starts. Otherwise they give a flaw exactly when the plan has one, and that flaw can really happen. No run from the starts costs more than the price, and some run costs exactly that, where each action costs what `world.cost` says.

`find_flaw` is proved to end and never to panic. For `price` that's only tested.

### `trim`
It's proved to fail or give a real flaw in the same cases. A trimmed plan works from every start, some run takes each of its steps and branches, and trimming it again to the same starts removes nothing. Each of its runs is a run of the original less some steps that changed nothing, and its price is no higher.

It's only tested which of the steps that change nothing go, that the rest keep their order, that it names the same flaw as `price`, and that it doesn't panic. It's compared with a model on 2,000 random plans.

### Following and saving a plan
It's proved that a run starts at step 0, gives its step's action, and takes the branch for what it observes. If there's none, it stays where it is, and its error names that step. Plans and runs hold no states, so branches can depend only on what was observed. `plan.depth()` is proved to be right, to end and never to panic.

It's also proved that `Plan.of` accepts exactly the lists that have a step and whose branches all lead to a later one, and that saved steps of Text read back as the same plan, with its branches in the same order.

Saving other types is only tested. So are the text of plans and errors, and the time and memory of every request.
