# Reviews

## 2027-01-07, at 5632f07
One bug, in how long `trim` takes. No wrong plan, price or group was found, and no panic.

### Bug: `trim` takes a minute on a plan that's checked in 10 ms
**Input.** This is TICKET.md's case 6, with a reset in front. Take the router's world, and add:
- 10,000 faults, f0 to f9999. Look leaves each as it is, and shows amber.
- Reset, which leads from each even fault to hung and from each odd one to unplugged, showing beep.
  From one more fault, glitch, it leads to ok, showing green.

Step 0 is "reset (beep -> 1, green -> the last step)". Then come case 6's 100,000 looks, and the
router's plan. Trim that to the 10,000 faults, so that only glitch is ruled out.

**Right answer.** The same plan without reset's green branch, in well under a second. The ticket says
that trimming "takes about as long as checking a plan", and NOTES.md repeats it. README.md says that
its time "grows as `find_flaw`'s does, and is three or four times as long", and that 100,000 steps
take under a tenth of a second.

**What it did.** It rightly kept all 100,005 steps, but took 6,000 times as long as the check. Its
time grows as faults × steps, where the check's grows as faults + steps. These are from `stet build`,
with Text for states, actions and observations:

| Faults | Looks | `find_flaw` | `trim` | `trim`, with glitch among the starts |
|-|-|-|-|-|
| 1,000 | 1,000 | under 1 ms | 39 ms | under 1 ms |
| 100 | 100,000 | 9 ms | 0.5 s | 33 ms |
| 1,000 | 100,000 | 9 ms | 4.2 s | 32 ms |
| 10,000 | 100,000 | 10 ms | 60 s | 32 ms |

### For the owner to decide
Each of these was seen. The ticket, README.md or NOTES.md allows it, but it could hurt a user.

1. **Trimming can raise a plan's price, and lose its quick repair.** Nothing warns of this. Ping leaves
   a and b as they are, and shows timeout (cost 30) for a and reply for b. Look changes nothing, and
   shows green for ok and amber for the faults. Reboot leads from a to ok, showing green. Reimage
   (cost 240) leads from either fault to ok. From a and b, this plan's price is 242:

       0: ping (timeout -> 1, reply -> 2)
       1: reboot (green -> 2, amber -> 3)
       2: look (green -> 4, amber -> 3)
       3: reimage (- -> 4)
       4: done

   Trimmed to a and b, it's "0: ping (timeout -> 1, reply -> 1)", "1: reimage (- -> 2)", "2: done",
   whose price is 270. The reboot went because it was sure to work, so fault a now costs 270, not 32.
2. **A precaution can go without a word.** Drain leads from busy to idle, and restart leads from
   either to ok. "0: drain (drained -> 1, green -> 2)", "1: restart (- -> 2)", "2: done", trimmed to
   busy, restarts while busy, which the original never did. README.md warns of this in general.
3. **One needed repair keeps every needless change** (NOTES.md's open question). Dump (cost 60) leads
   from hung to dumped, and reboot leads from either to ok. "0: dump (deadlock -> 1, fine -> 2)",
   "1: reboot (green -> 2)", "2: done", trimmed to hung, loses the dump and costs 1. Give reboot an
   amber branch that's never taken, and the dump stays, at a price of 61.
4. **`solve_cheapest` is slow on some plain worlds, and has no limit by default.** With 20 faults that
   each have a yes-or-no test and a repair, all of cost 1, it took 39 s. With 300 such faults it took
   18 s even with `max_sets: 10_000`, while `solve` does 500 in 1.4 s. README.md warns of both kinds.

### What was tried
All of it went through callers outside the project, which added the package with `stet add`.
- About 72,000 random worlds of 3 to 60 states, with free actions, ties and the largest cost, each at
  7 or 31 limits. `solve_cheapest` failed or named starts just as `solve` did, and a larger limit never
  raised the price or lost the mark. In the 61,000 of up to 11 states, a new model agreed on the price
  and the depth at every point, and that each `:unresolved` group was minimal.
- About 270,000 trims of those plans, to random parts of their starts. Each worked, trimmed to itself,
  and was no dearer. Also hand-written plans with steps that change the state, as above.
- Some two dozen kinds of large world: corridors and grids with a distant sensor, flaky tests,
  two faults that look alike among 100,000, a group of 1,000 that are all to blame (24 s), and 50,000
  tied actions (9 s for the cheapest plan). None went beyond what README.md warns of.
- README.md's two whole programs print what it says, and `tasks.isolated` stops a search at a limit on
  time or on memory.

## 2027-01-07, second review, at c89c526
One more bug, in how long `solve_cheapest` takes. No wrong plan, price or group was found, and no
panic. The code hasn't changed since the review above, so its bug is still open too.

### Bug: `solve_cheapest` takes minutes on a long plan that can be paused for free
**Input.** This is case 6 of the ticket on costs (d43a364), made longer and given a pause. The only
start is c0, the only goal is ok, every action shows "-", and `max_sets` is 100,000. For each i below
n = 40,000:
- Step (cost 1) leads from c*i* to the next, and from the last to ok.
- Pause (0) leads from c*i* to p*i*, and resume (0) leads back.
- Jump (1,000,000) leads from c*i* to ok.

**Right answer.** The plan of n steps, at a price of n, in seconds at most. The state is always known,
so there are only 2n + 1 sets, of one state each. README.md says that what matters is how many sets
there are and how large, and that "tens of thousands take seconds". It does warn that time can grow
with the square of the limit, but the same world with a pause that costs 1 takes a third of a second.

**What it did.** It gave the right plan, marked as cheapest, after five minutes. These are from
`stet build`, with Text for states, actions and observations:

| n | Sets | As above | If pause costs 1 | If only c0 can jump |
|-|-|-|-|-|
| 5,000 | 10,001 | 3.2 s | 35 ms | 23 ms |
| 20,000 | 40,001 | 62 s | 170 ms | 98 ms |
| 40,000 | 80,001 | 310 s | 330 ms | 240 ms |

It doesn't take a pause. With 10,000 free steps, the jumps and a free step back, it took 5 s, and
without the step back 43 ms. Random corridors of 20,000 states, with the state always seen, took 4 to
29 s where some actions were free, and about 1 s where none was.

### For the owner to decide
Each of these was seen. The tickets, README.md or NOTES.md allow it, but it could hurt a user.

1. **Listing a last resort can make `:best_so_far` 27 times as dear.** Bisect 200 faults with 199
   tests and a revert for each, all of cost 1. With `max_sets` at 1,000, the best so far costs 9. Add
   a reimage (240) that mends any fault, and it's the reimage alone, even at 20,000. Likewise 12 parts
   cost 24 at a limit of 10,000, and with a reimage 240 at 100,000, the limit in README.md's example.
   Reimaging at once is what the ticket on costs set out to stop.
2. **`solve` needs 21 s and 3.5 GB to refuse a world of 42 states.** The starts are f0 to f19, a and
   b. Fix *i* leads from f*i* to a goal of its own, ok*i*, and leaves every other state as it is. The
   action x leads from a alone to ok0, and y from b alone. All show "-". The answer is a and b, which
   nothing tells apart. Two more faults take about five times as long, yet if all share one goal it
   takes under 1 ms. With `max_sets` at 1,000,000 it fails, having used 3.3 GB.
3. **`solve` can give 1,000 actions where two would do.** Step leads from c0 through c999 to ok. From
   c0, reboot may leave r0 or r1, and reset leads from either to ok. The plan is the 1,000 steps. If
   reboot can only leave r0, it's reboot and reset. README.md says that plans "tend to be short".
4. **Saving a plan as JSON takes a type of your own.** README.md calls `plan.steps` plain data, but a
   caller's `json.encode(plan.steps)` doesn't compile, since `Step` hasn't opted in to JSON.

### What was tried
This review left trimming mostly to the one above. Callers outside the project added the package.
- About 21,000 random worlds made of 5 to 8 switches, so up to 256 states and starts, with
  preconditions, conditional effects, sensors that can mislead and many goals. Each was solved twice
  at a limit of 20,000, the second time with its outcomes and starts shuffled. Wherever both
  finished, they agreed on whether there's a plan, and on its price and depth. Groups were in order,
  none was found not to be minimal, and half of the starts never cost more than all of them.
- README.md's timed worlds for `solve`, and most others in test/large.stet, with the starts reversed
  and shuffled, and with other tests or probes missing. All kept to the times that README.md gives.
- Optionals, lists, tuples, arrays, records, Chars and the extreme Ints as states, actions and
  observations, through costs, `solve_cheapest`, a run, `find_flaw` and `trim`. An action of none
  isn't taken for "done".
- The demo runs, and `stet release` passes for the package and for a program that imports it.
