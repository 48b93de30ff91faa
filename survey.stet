// A breadth-first search that keeps pace with the best-first one, whose guesses can be wrong for
// millions of sets.
//
// The survey tries every action in every set, nearest the root first. Say that the shortest plan
// has depth d, and call a set near if it's within d actions of the root. The survey reaches only
// near sets, since it has solved the root by the time that it's been through them. So a search that
// meets only so many sets for each near one can't be kept from a short plan.
//
// The two share their sets and what they solve. But the survey explores no set and makes none
// needed, so it never tempts the other into a new wrong turn.

part of search

// README.md promises these numbers. Smaller ones would spend more time on the survey.
const head_start = 1000
const sets_per_near_set = 100

type Survey {
  // No plan is shorter than this, so a set that's no deeper is near without being surveyed. Where
  // every plan is long, that saves trying all the actions of the large sets around the root.
  least_depth: Int = 0,
  near: Set<SetId> = Set(),

  reached: Set<SetId> = Set.of([root]),  // These are in order, nearest first.
  listed_count: Size = 0,                // How many of them have had their actions listed.
  untried: Deque<(SetId, ActionId)> = Deque(),
}

// Surveys until the search may meet another set, the root is solved, or nothing is left to try.
fn Search.catch_up_survey(edit self) {
  while @nodes.size >= head_start + sets_per_near_set * @survey.near.size {
    if @is_settled(root) { return }

    // What's solved has to get back to the root before the survey goes any further from it.
    if @resumed.pop_front() is some(attempt) {
      @advance(attempt)
    } else if @survey.untried.pop_front() is some((set, action)) {
      @survey_action(set, action)
    } else if @survey.listed_count < @survey.reached.size {
      set = @survey.reached.key_at(@survey.listed_count)
      @survey.listed_count += 1
      for action in @graph.actions_to_try(@nodes.key_at(set)) {
        @survey.untried.push_back((set, action))
      }
    } else {
      return
    }
  }
}

fn Search.survey_action(edit self, set: SetId, action: ActionId) {
  if @is_settled(set) { return }
  branches = @graph.split(@nodes.key_at(set), action) else return
  if branches.any(branch => @dead_ends.within(branch.states) is not none) { return }
  var sets = List<(ObservationId, SetId)>()
  for branch in branches {
    next = @intern(branch.states, depth: @depth(set) + 1)
    @survey.reached.add(next)
    @survey.near.add(next)
    if @graph.are_goals(branch.states) { @mark_solved(next, @add_step(none)) }
    sets.push((branch.seen, next))
  }

  @advance(Attempt { set, action, branches: sets, is_survey: true })
}
