# lookfirst
Builds branching plans for a world whose starting state is uncertain, such as a device that a recovery script can only partly inspect. You list the possible starts, and what each action may do and show. You get a plan that branches on what it sees and reaches a goal in every case, or else the starts that no plan can cover.

Add it to a Stet project with `stet add PATH_TO_THIS_FOLDER local/lookfirst`.

```stet
import local/lookfirst { World }

fn main() {
  var world = World<Text, Text, Text>.new(goals: ["working"])
  world.add("look", from: "hung", to: "hung", seen: "amber")
  world.add("look", from: "unplugged", to: "unplugged", seen: "dark")
  world.add("reboot", from: "hung", to: "working", seen: "green")

  // An action may have several outcomes.
  world.add("plug in", from: "unplugged", to: "working", seen: "green")
  world.add("plug in", from: "unplugged", to: "hung", seen: "amber")

  match world.solve(["hung", "unplugged"]) {
    :plan(plan) => {
      Console.print("{plan}")

      var run = plan.start()
      while run.action() is some(action) { run.observe(perform(action)) }
    }
    :unresolved(states) => Console.print("no one plan covers {states}")

    // This comes only if you set max_sets.
    :unresolved_among(states) => Console.print("the trouble is somewhere among {states}")
  }
}

// Put your own code here, which takes the action and returns what it saw.
fn perform(action: Str) -> Text { if action == "look" { "amber" } else { "green" } }
```
```text
0: look (dark -> 1, amber -> 2)
1: plug in (amber -> 2, green -> 3)
2: reboot (green -> 3)
3: done
```

States, actions and observations can be of any types that can be a Map's keys and that borrow nothing, so use Text and not Str. demo/main.stet uses variants, and shows a world with a plan, one without, and costs changing a plan.

| Call | What it does |
|-|-|
| `World.new(goals)` | Makes a world in which nothing is allowed yet. |
| `world.add(action, from, to, seen)` | Lists one outcome. An action is allowed in just those states where it has one. If an action shows nothing, give all its outcomes the same `seen`. |
| `world.solve(starts)` | Returns `:plan(plan)` or `:unresolved(states)`. It fails with `:no_starts` if the list is empty. |
| `world.solve(starts, max_sets: n)` | The same, but fails with `:too_many_sets(n)` if it has met n sets of states and needs more to decide. If it has shown that there's no plan, and runs out while narrowing the starts, it returns `:unresolved_among(states)`. |
| `plan.start()` | Returns a run. `run.action()` is what to do now, or none at the end. `run.observe(seen)` moves on, and fails with `Unexpected` if the plan has no branch for that. |
| `plan.steps`, `Plan.of(steps)` | Give a plan as plain data, which can be saved as JSON, and make one from it. |
| `plan.depth()` | Returns the number of actions on its longest path. |
| `world.find_flaw(starts, plan)` | Checks any plan, such as an old one against a changed world. It returns a step and a state where the plan goes wrong, or none. It fails with `:no_starts` if the list is empty. |

- A plan ends only when every state that's still possible is a goal. It never loops, so "retry until it works" isn't a plan.
- `:unresolved` has only the starts that are to blame: leave out any one of them, and the rest have a plan. Other starts may have troubles of their own.
- `:unresolved_among` has two or more starts that no plan covers, but some may not be to blame, and a larger `max_sets` would tell.
- `solve` ignores costs. Its plans tend to be short, but aren't always the shortest.

## Costs, and the cheapest plan
A plan's *price* is the largest total cost of any run that can happen from your starts. If costs are minutes, it's the longest that an outage could last.

```stet
import local/lookfirst { World }

fn main() {
  var world = World<Text, Text, Text>.new(goals: ["ok"])
  world.add("ping", from: "up", to: "up", seen: "reply")
  world.add("ping", from: "down", to: "down", seen: "timeout")
  world.add("repair", from: "up", to: "ok", seen: "-")
  world.add("boot", from: "down", to: "ok", seen: "-")
  for state in ["up", "down"] { world.add("reimage", from: state, to: "ok", seen: "-") }

  // Give costs once the actions are listed. Boot is left at 1.
  world.set_cost("reimage", 240)
  world.set_cost("repair", 25)
  world.set_cost("ping", 2)
  world.set_cost_when_seen("ping", "timeout", 30)

  match world.solve_cheapest(["up", "down"], max_sets: 100_000) {
    :cheapest(plan, price) => Console.print("{plan}\n{price} minutes at worst")
    :best_so_far(plan, price) => Console.print("{plan}\n{price} minutes, but may not be the cheapest")
    :unresolved(states) | :unresolved_among(states) => Console.print("no one plan covers {states}")
  }
}
```
```text
0: ping (timeout -> 1, reply -> 2)
1: boot (- -> 3)
2: repair (- -> 3)
3: done
31 minutes at worst
```

| Call | What it does |
|-|-|
| `world.set_cost(action, cost)` | Gives an action a cost from 0 to 1,000,000,000, in place of 1 or what it had. It fails with `:out_of_range(cost)`, or with `:unlisted_action` if no outcome so far has that action, and then changes nothing. |
| `world.set_cost_when_seen(action, seen, cost)` | The same, for when the action shows `seen`. That applies instead of the action's cost, whichever came first. It can also fail with `:unlisted_observation`. |
| `world.cost(action, seen)` | Returns the cost that applies. Costs cover outcomes that are listed later, too. |
| `world.price(starts, plan)` | Returns `:price(n)` for any plan that works, or else `:flaw(flaw)`. It fails with `:no_starts` if the list is empty. |
| `world.solve_cheapest(starts)` | Returns `:cheapest(plan, price)`. Where `solve` fails or finds no plan, it does the same. |
| `world.solve_cheapest(starts, max_sets: n)` | The same, but returns `:best_so_far(plan, price)` if the limit is enough for `solve`, and runs out before a plan is shown to be cheapest. |

- A `:cheapest` plan is cheapest at every point, so a mild fault doesn't get a slow repair because another is slower still. Among such plans, it has at every point the fewest actions left at worst.
- `:best_so_far` is never dearer than `solve`'s plan. A larger limit never gives a higher price, or turns `:cheapest` into `:best_so_far`.
- A last resort, such as a reimage, needn't ruin `:best_so_far`. Take `solve`'s plan, and leave out of the world its dearest action and all that cost as much or more, counting each action at its dearest listed outcome. If `solve` finds a cheaper plan in what's left, `:best_so_far` is no dearer than that, and the same rule applies to that plan in turn. These further searches share a second allowance of `max_sets` sets, and stop when it runs out.
- **`:best_so_far` can still be far from the cheapest,** since each of those searches ignores costs in what's left.

## Trimming a plan
If an alert rules out most of the starts, `trim` cuts the plan that you have down to those that are left, with no new search. With the world and the plan from the first example:

```stet
match world.trim(["unplugged"], plan) {
  :plan(trimmed) => Console.print("{trimmed}")
  :flaw(flaw) => Console.print("the plan goes wrong at step {flaw.step}")
}
```
```text
0: plug in (amber -> 1, green -> 2)
1: reboot (green -> 2)
2: done
```

`world.trim(starts, plan)` takes any plan, and leaves it unchanged. It returns `:flaw(flaw)` where `price` would, and fails with `:no_starts` if the list is empty. It ignores costs.

- Steps and branches that no run from the starts takes go. The rest keep their order, and are numbered from 0.
- A step that had several branches and has one left goes too, if every outcome leaves every state that you might be in there as it is. One that only ever had one branch stays.
- **Repairs and precautions stay.** A step that can change the state keeps its place, with its one branch, even if the plan would work without it. So trimming never raises the price from your starts.
- Trimming knows only the effects that your world lists. If a step matters for another reason, such as saving a log, make that part of the state.

Its time grows as `find_flaw`'s does, and is three or four times as long. A plan of 100,000 steps takes under a tenth of a second (test/long_plans.stet).

## Saving a plan
If your actions and observations can be written as JSON and read back, so can a plan's steps, with their branches in the same order. With any plan whose actions and observations are Text:

```stet
import json
import local/lookfirst { Plan, Step }

fn save(plan: Plan<Text, Text>) -> Text { json.encode(plan.steps) }

// Fails with a json.Error if the text is damaged, and returns none if its steps aren't a plan.
fn load(saved: Str) -> Plan<Text, Text>? { Plan.of(json.decode<List<Step<Text, Text>>>(saved)) }
```

A plan that just reboots is saved as `[{"act":["reboot",{"green":1}]},"done"]`. `Plan.of` refuses steps that could go round in a circle. It knows nothing of your world, so use `find_flaw` if that or the text may have changed.

## Speed
The search tries small sets near the goal first, and gives up on any set that contains one with no plan. Bisecting 1,000 faults with 999 tests takes under a second, as does finding that one missing test makes it impossible. A machine with 16 parts, in any of 65,536 states, takes about 3 seconds. test/large.stet has these and others.

A short plan is found however tempting the wrong turns are, because a long search also works outward from the starts. Say that some plan has depth d, and that a script could find itself in N different sets of states within d allowed actions, counting the set of starts. Then `solve` meets at most 1,000 + 100 × N sets, so a `max_sets` of that much gets a plan. It needn't be that plan, or the shortest.

In the worst case, time and memory are exponential in the number of states, since N may be, or there may be no plan. So set `max_sets` if you don't control the world.

That limit isn't one on time or memory. Each set may cost as much as all the outcomes of its states, and time can grow with the square of the limit: on hard random worlds of 100 states, 25,000 sets took a quarter of a second and 100,000 took 4 seconds. For a limit on time or memory, call `solve` inside `tasks.isolated`.

### How large a world `solve_cheapest` can handle
It has to rule out every other plan, so it handles far smaller worlds than `solve` does. What matters is how many sets of states could be part of a plan that looks as cheap, and how large they are. Tens of thousands take seconds.

| World | Time | Memory |
|-|-|-|
| 10 parts, so 1,024 starts and 59,049 sets | 2 s | 250 MB |
| 12 parts, so 4,096 starts and 531,441 sets | 90 s | 3 GB |
| Bisecting 100 faults with 99 tests | 2 s | |
| Bisecting 200 faults with 199 tests | 40 s | 800 MB |
| A plan of 200,000 steps or branches, with no rival | 1 s | |
| A plan of 40,000 steps, each with a free pause and a dear way out | 1 s | |

Even a world of 44 states can be too large, if cheap actions lead among millions of sets and the only way out is dear. The bound of 1,000 + 100 × N is for getting a plan, and not for getting the mark. So set `max_sets` unless you know that the world is small. In that world, 100,000 sets took under a second and a million took 12. As with `solve`, time can grow with the square of the limit. Free actions that lead round in a circle tend to make it only a few times slower than if they cost 1, unless they make far more sets look as cheap. Each further search for a `:best_so_far` reads the world again, and there can be one for each different cost.

## What's proved
The search's answers aren't proved right. **Each is checked on every call,** against the world as you listed it, and `solve` or `solve_cheapest` panics sooner than return one that fails. What's proved is that those checks are enough:
- A script that follows a returned plan ends at a goal, from every listed start and under every listed outcome. It takes at most `plan.depth()` actions, takes only allowed ones, and has a branch for all that it can see (proved.stet).
- If the answer is `:unresolved` or `:unresolved_among`, its states are among the starts, and no plan at all works from all of them.
- If a plan is `:cheapest`, then whatever has been observed so far, no plan at all for the states still possible has a lower price than the rest of it.

These are proved outright:
- `find_flaw` fails exactly when there are no starts. Otherwise it returns none exactly when the plan works from every start. A flaw that it names can really happen: some start can lead to that step in that state, and the plan goes wrong there for that reason.
- `plan.depth()` is the number of actions on the longest path.
- A run starts at step 0, gives its step's action, and takes the branch for what it observes. If there's no such branch, it stays where it is, and its error names that step.
- `Plan.of` accepts exactly the lists that have a step, and whose branches all lead to a later one.
- If a plan's actions and observations are Text, its steps can be written as JSON and read back, and they make the same plan, with its branches in the same order. For other types that's only tested.
- `solve` never puts more than `max_sets` sets of states in its search's table, counted over the whole call, and fails with `:too_many_sets` only on reaching that limit. Sets that it only weighs aren't counted, so this doesn't bound time or memory.
- `solve` answers `:unresolved_among` exactly when the limit runs out while it's finding which starts are to blame. That never happens with no `max_sets`, or for a group of one.
- No run of a plan from the starts costs more than its price, and some run costs exactly that. That holds for `price` and for both kinds of plan from `solve_cheapest`. Each action costs what `world.cost` says, and it's only tested that this is the cost that you gave.
- `solve_cheapest` never answers `:best_so_far` without a limit.
- A trimmed plan works from every one of the starts, and each of its steps and branches is taken by some run from them. Trimming it again, to the same starts, removes nothing.
- Every run of a trimmed plan is a run of the original, less some steps that changed nothing, and its price from the starts is no higher. Which of the steps that change nothing go is only tested.
- `price` and `trim` fail exactly when there are no starts. Otherwise they give a flaw exactly when the plan has one, and that flaw can really happen.
- A cost is refused exactly when it's out of range or names what hasn't been listed, and then nothing changes. Otherwise that cost is recorded, and no other changes. `add` changes no cost.
- A world's goals are those that it was made with. `add` records the outcome that it's given, and changes no other outcome or goal.

`find_flaw` and `plan.depth()` are also proved to end, and never to panic. For the other calls, the proofs cover only what happens if the call comes back, with an answer or a failure.

The code is generic, and each proof is checked for particular types: Int, Text or the demo's variants. Two more rules are kept by the compiler. Branches depend only on what was observed, because a plan and a run hold no states. And the same input gives the same answer, because neither search may use a port, such as a clock.

## What's only tested
- That the search ends, and with an answer that passes its check. It's compared with a model that tries every set of states, on over a thousand small worlds.
- That a plan is found within 1,000 + 100 × N sets. A model works out d and N for over a hundred random worlds with wrong turns.
- That `:unresolved` starts are narrowed as far as they can be: at each limit in small worlds, and with no limit in groups of up to 50. Also that both kinds of group keep the order of the starts, and have no repeats.
- That a limit which is just enough gets an answer, that narrowing uses what's left of it, and that a larger limit never gives a worse answer.
- That the search does no more work on a branch once it's settled, and that a long plan or a state with very many actions doesn't take undue memory or time.
- That the search for the cheapest plan ends, with an answer that passes its check and has the fewest actions at every point. It's compared with a model on 2,000 small worlds, from every set of starts.
- That at each limit `solve_cheapest` fails or names starts just as `solve` does, that it's never dearer than `solve`, that both of its searches share the limit, and that a larger limit never raises the price or loses the mark.
- That circles of free actions, of several kinds, take little more work than circles that cost 1.
- That `:best_so_far` follows the rule for last resorts, and that the further searches share one allowance. It's compared with a model on 4,000 small worlds, at every limit.
- That trimming drops just the steps that it should, keeps the order of steps and branches, names the same flaw as `price`, doesn't panic, and takes little time and memory. It's compared with a model on 2,000 random plans, from every set of starts.
- That `world.cost` picks the observation's cost, or else the action's, or else 1, and which error a refused cost gets.
- That listing a start or an outcome twice changes nothing.
- That the scripts in proved.stet notice when they fail or overspend.
- The text of plans and errors, and how short the plans in test/large.stet are.
