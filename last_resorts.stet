// Doing without last resorts. The ordinary search likes an action that mends everything at once,
// however dear it is, and a limit may run out before the search for the cheapest plan has a rival.

part of lookfirst

// Runs the ordinary search without the plan's dearest action, or any that costs as much, and so on
// for as long as that gives a cheaper plan. The searches share an allowance of sets.
fn World.without_last_resorts(
  self,
  starts: [State],
  take ordinary: Plan<Action, Observation>,
  allowance: Size,
) -> Priced<Action, Observation> fails SolveError {
  require not starts.is_empty()
  proved require @works(starts, ordinary)

  claim succeeds and @is_priced(starts, result)
  claim before Search.new(_, limit) { limit is some(left) and left <= allowance }

  dearest = Map.of(@costs.keys(), action => (copy action, @dearest_cost(action)))
  price = @price_of_working(starts, ordinary)
  var best = Priced { plan: ordinary, price }, sets_left = allowance
  while best.plan.actions().map(action => dearest[action]).max() is some(ceiling) {
    var (numbering, search) = @start_search(starts, sets_left, action => dearest[action] < ceiling)
    found = search.find_plan(numbering.start_ids) catch OutOfSets(_) { break }
    sets_left -= search.sets_met

    rival = @priced(starts, numbering.plan_of(found else break))
    if rival.price >= best.price { break }
    best = rival
  }

  best
}

// Returns the cost of a listed action's dearest outcome, in any state.
fn World.dearest_cost(self, action: Action) -> Cost {
  @costs[action].when_seen.map((seen, _) => @cost(action, seen)).max()
    else panic("a listed action has an outcome")
}

fn Plan.actions(self) -> List<Action> {
  @steps.filter_map(step => if step is :act(action, _) { some(copy action) } else { none })
}
