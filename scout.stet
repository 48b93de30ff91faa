// A way to expand many sets in one round, for when circles of free actions hold the search up.
//
// Going round such a circle looks as cheap as anything until it has been expanded. So each one
// along a plan can take a round to itself, and each round goes over the whole plan. A scout takes
// the same wrong turns, but backs out of one without revising any bounds. As in A*, it always tries
// the move that looks cheapest, counting the way there from the root.
//
// It only chooses which sets to expand, so it can't make an answer wrong. But any needless set
// would count against the limit, so it follows one branch of a move at a time, and leaves a set
// once it has a way to the goal.

part of cheapest

// When to look for a free circle, and send a scout if there is one. Work is the sets that the
// rounds go over to find loose ends, and the moves that they go over to revise bounds. Counting it
// another way would change when scouts are sent, and so how some ties go.
type ScoutSchedule { total_work: Int = 0, work_since_due: Int = 0 }

// A scout may settle a tie differently, so a search that takes less work than this does without.
const work_before_scouting = 1_000_000

// Looking for a circle and scouting may each go over every set and move. So that they take only a
// small share of the time, the rounds in between do this much work for each.
const work_per_set_or_move = 8

fn ScoutSchedule.add_work(edit self, work: Int) {
  @total_work += work
  @work_since_due += work
}

fn ScoutSchedule.is_due(self, bounds: Bounds) -> Bool {
  @total_work >= work_before_scouting
    and @work_since_due >= work_per_set_or_move * (bounds.node_count() + bounds.move_count())
}

fn ScoutSchedule.restart(edit self) { @work_since_due = 0 }

// A move that a scout may try in a set. Its total counts the way there, which is `depth` actions
// long. The edges are those left to follow, with the dearest last.
type Lead { total: Bound, depth: Int, set: SetId, edges: List<Edge> }

// Among leads that look as good, the one that's furthest along goes first.
fn is_better(a: Lead, b: Lead) -> Bool { (a.total, b.depth) < (b.total, a.depth) }

// A set that a scout has come to, and the price and the number of actions of its first way there.
type Stop {
  price: Int,
  depth: Int,
  is_closed: Bool = false,
  waiting: List<Lead> = [],  // These go on once it's closed, so one that came in a circle is stuck.
  children: List<SetId> = [],  // The sets that were first reached from it.
}

type Scout {
  stops: Map<SetId, Stop> = Map(),
  leads: Heap<Lead> = Heap(),
  expanded: List<SetId> = [],
}

// Scouts until the root has a way to the goal, and returns the sets that it expanded. It stops
// sooner if that's as many as the search had met, since the bounds that guide it grow out of date.
fn CheapestSearch.scout(edit self) -> List<SetId> {
  allowance = @search.set_count()
  var scout = Scout {}
  @arrive(root, Stop { price: 0, depth: 0 }, edit scout)
  while scout.expanded.size < allowance {
    var lead = scout.leads.pop(is_better) else break
    if scout.is_closed(lead.set) { continue }
    while lead.edges.last() is some(last)
        and (not @bounds.is_estimate(last.to) or scout.is_closed(last.to)) {
      _ = lead.edges.pop()
    }

    edge = lead.edges.pop() else {
      scout.close(lead.set)
      continue
    }

    if not scout.stops.has(edge.to) {
      edit from = scout.stops[lead.set]
      from.children.push(edge.to)
      stop = Stop { price: from.price + edge.cost, depth: from.depth + 1 }
      @arrive(edge.to, stop, edit scout)
    }

    scout.stops[edge.to].waiting.push(lead)
  }

  scout.expanded
}

fn CheapestSearch.arrive(edit self, set: SetId, take stop: Stop, edit scout: Scout) {
  if @is_loose_end(set) {
    @expand(set)
    scout.expanded.push(set)
  }

  for (bound, edges) in take @bounds.hopeful_moves(set) {
    total = Bound { ..bound, price: stop.price + bound.price, depth: stop.depth + bound.depth }
    scout.leads.push(Lead { total, depth: stop.depth, set, edges }, is_better)
  }

  scout.stops[set] = stop
}

fn Scout.is_closed(self, set: SetId) -> Bool { @stops.get(set) is some(stop) and stop.is_closed }

// Leaves a set that has a way to the goal, along with the sets that were reached for its sake, and
// lets the leads that were waiting on them go on to their other branches.
fn Scout.close(edit self, solved: SetId) {
  var stack: List<SetId> = [solved]
  while stack.pop() is some(set) {
    edit stop = @stops[set]
    stop.is_closed = true
    stack.append(replace(edit stop.children, []))
    for lead in replace(edit stop.waiting, []) { @leads.push(lead, is_better) }
  }
}
