# Notes

## Rules that must always hold
1. If I follow a plan, I end at a goal, whichever listed state I started in and whichever listed
   outcomes happen.
2. A plan always ends. It never sends me round in a circle.
3. A plan never has me take an action that isn't allowed in a state that I might be in.
4. What a plan tells me to do depends only on what I've observed, and it has a branch for everything
   that I could observe.
5. I'm told that states can't be resolved only if no plan exists for them.
6. However tempting the wrong turns are, I get a plan within 1,000 + 100 × N sets, where some plan
   has depth d and a script could be in N different sets within d allowed actions.
7. If `find_flaw` finds no flaw, there was at least one start, and the plan works from every start.
8. Whatever the limit, if I leave any one state out of an `:unresolved` group of two or more, the
   rest have a plan.
9. No run of a plan from my starts costs more than its price, and some run costs exactly that.
10. If a plan is marked as cheapest, then wherever I've got to in it, no plan for the states that I
    might be in has a lower price than what's left of it.
11. `solve_cheapest` fails, or names starts that have no plan, exactly as `solve` does with that
    limit. Otherwise I get a working plan, whose price is no higher than that of `solve`'s.
12. A larger limit never gives a higher price or takes away the mark. With no limit, a plan is always
    marked.
13. A trimmed plan works from my starts, so rules 1 to 4 hold for it too. If the plan that I gave has
    a flaw from them, I get that flaw instead.
14. Every step and branch of a trimmed plan is taken by some run from my starts.
15. Trimming it again, to the same starts, changes nothing.
16. Every run of a trimmed plan is a run of the original, less some steps that changed nothing. So
    trimming never raises the price from my starts.
17. Steps that I save and read back make the same plan, and nothing that I read back can make a plan
    that goes round in a circle.

## Other rules
- A set counts against `max_sets` once in each search that meets it. Narrowing the starts is a new
  search for each group that it tries, and so is each try without last resorts. The search for the
  cheapest plan carries on from the ordinary one, so a set that was met there doesn't count again.
- An answer says only what was shown before the limit ran out. A group that happens to be minimal is
  still `:unresolved_among` if narrowing didn't finish, and a plan that happens to be cheapest is
  still `:best_so_far` if the limit kept any action from being weighed.
- When last resorts are left out, an action's dearest outcome counts even if it's in a state that the
  starts can't reach.
- A state with no actions needs no declaring, so a misspelled one is just a state with no way out.
- A plan may leave a goal state and come back, if it can't yet know that it's there.
- A run that's done refuses every observation.
- A cost that's out of range is refused as that, even if its action is misspelled too.
