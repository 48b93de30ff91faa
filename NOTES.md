# Notes

## Open questions about the spec
- **Is it enough to pass through a goal without knowing it?** We say no. A plan stops only when
  every state that's still possible is a goal, since a script has to know when to stop.
- **Which set is "a set of states it can't resolve"?** The whole list of starts would always do, and
  would tell the user nothing. We return some of the starts: a group that has no plan, but would have
  one if any member were left out.
- **Does "try again until it works" count as a plan?** We say no. The bad outcome could come every
  time, and the spec asks for finitely many steps under every outcome.
- **Should `solve` have a limit by default?** It has none, so it never gives up on a world that it
  could solve, but it may run out of time or memory on one of 50 states. A default `max_sets` would
  make that a failure, and would refuse some large worlds that are solved today.

## Rules that must always hold
1. If I follow a plan, I end at a goal, whichever listed state I started in and whichever listed
   outcomes happen.
2. A plan always ends. It never sends me round in a circle.
3. A plan never has me take an action that isn't allowed in a state that I might be in.
4. What a plan tells me to do depends only on what I've observed, and it has a branch for everything
   that I could observe.
5. I'm told that states can't be resolved only if no plan exists for them.
6. However tempting the wrong turns are, I get a plan within 1,000 + 100 × N sets, where some plan
   has depth d and a script could be in N different sets within d allowed actions.
7. If `find_flaw` finds no flaw, there was at least one start, and the plan works from every start.
8. Whatever the limit, if I leave any one state out of an `:unresolved` group of two or more, the
   rest have a plan.

## Other rules
- The same world, listed in the same order, always gives the same answer.
- A start or an outcome that's listed twice counts once.
- The states of `:unresolved` and `:unresolved_among` come in the order that the starts were given.
- A group that happens to be minimal is still `:unresolved_among` if the limit ran out before that
  was shown.
- A state with no actions needs no declaring, so a misspelled one is just a state with no way out.
- A plan may leave a goal state and come back, if it can't yet know that it's there.
- A run that refuses an observation stays at its step. A run that's done refuses every observation.
- `max_sets` covers a whole call of `solve`. Narrowing the starts searches again for each group that
  it tries, and a set counts once in each of those searches that meets it.
