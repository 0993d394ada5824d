// Searches for the order of the distributor's slots, given each chute's share of them.
import sorted/numbers
import ./demand { Need }
import ./plan { ChuteIndex }
import ./ranking { Ranking }
import ./schedule { Scheduler }
import ./windows { Cost, Windows }

// A pattern, and exactly what each chute needs under it.
pub data Arrangement { pattern: List<ChuteIndex>, needs: List<Need> }

pub fn Arrangement.cost(self, capacity: Int) -> Cost {
  Cost {
    excess: @needs.sum(need => max(need.depth() - capacity, 0)),
    stock: @needs.sum(need => need.stock),
    slots: @pattern.size,
  }
}

// Returns the cheapest arrangement of any candidate. Those that could be cheapest are searched
// first, and most of the others then needn't be.
pub fn best_of(candidates: [Windows], capacity: Int) -> Arrangement {
  least_costs = candidates.map(windows => windows.least_cost(capacity))
  order = List.filled_by(candidates.size, i => i).sorted_by(i => least_costs[i])
  var best = arrange(candidates[order[0]], capacity)
  for i in order[1..] {
    if least_costs[i] > best.cost(capacity) { break }
    tried = arrange(candidates[i], capacity)
    if tried.cost(capacity) < best.cost(capacity) { best = tried }
  }

  best
}

// No order can help a chute that has no slot, so the search has only the lanes.
fn arrange(windows: Windows, capacity: Int) -> Arrangement {
  best = search(windows, capacity)
  var needs = copy windows.least
  for i, lane in windows.lanes { needs[lane.chute] = best.needs[i] }
  Arrangement { pattern: best.pattern.map(lane => windows.lanes[lane].chute), needs }
}

// Starts with each lane's slots evenly spread, and moves them for as long as that lets some lane
// do with a marble less.
fn search(windows: Windows, capacity: Int) -> Arrangement {
  var best = measure(spread(windows.lanes.map(lane => Int(lane.share))), windows)
  var cost = best.cost(capacity), scheduler = Scheduler.new(windows.length)
  var allowed = copy best.needs
  loop {
    cost_before = cost
    for i, lane in windows.lanes {
      // Both cuts are made from the needs as they were before either.
      all_fit = cost.excess == 0
      var better: Arrangement? = none
      for cut in cuts(best.needs[i], capacity) {
        if not windows.is_open(lane, cut) { continue }
        allow(edit allowed, best.needs, i, cut, capacity)
        if not scheduler.schedule(windows, allowed) { continue }
        tried = measure(scheduler.pattern, windows)
        if all_fit and scheduler.is_in_order() {
          return finish(Ranking.new(windows, tried.pattern, allowed, tried.needs), windows, i + 1)
        }

        tried_cost = tried.cost(capacity)
        if tried_cost < cost { (better, cost) = (tried, tried_cost) }
      }

      if take better is some(found) { best = found }
    }

    if cost == cost_before { return best }
  }
}

// Goes on with the same search, from the next lane, until every lane in a row has refused a cut.
fn finish(take ranking: Ranking, windows: Windows, next_lane: Int) -> Arrangement {
  count = windows.lanes.size
  var lane = next_lane % count, refusals = 0
  while refusals < count {
    refusals = if ranking.cut(windows, u16(lane)) { 0 } else { refusals + 1 }
    lane = (lane + 1) % count
  }

  measure(ranking.pattern(), windows)
}

// A lane's slot i belongs (i + 1/2) / share of the way along. That's kept to enough bits to tell
// any two such fractions apart.
fn spread(shares: [Int]) -> List<u16> {
  var keys = List<Int>()
  keys.reserve(shares.sum())
  for lane, share in shares {
    for i in 0..share { keys.push(((((2 * i + 1) << 34) / share) << 16) | lane) }
  }

  numbers.sort_ints(edit keys)
  keys.map(key => u16(key & 0xffff))
}

fn measure(take pattern: List<u16>, windows: Windows) -> Arrangement {
  needs = windows.measure(pattern)
  Arrangement { pattern, needs }
}

// Returns allowances to try, each with a marble less than a lane needs now. Only a lane that
// doesn't fit gives up some of its rise. One that isn't worth trying is below zero.
fn cuts(own: Need, capacity: Int) -> [Need; 2] {
  [
    Need { stock: own.stock - 1, rise: max(own.rise, capacity - own.stock + 1) },
    Need { ..own, rise: if own.depth() <= capacity { -1 } else { own.rise - 1 } },
  ]
}

// The other lanes may use up their free space. Only for a lane that doesn't fit may they take
// more stock.
fn allow(edit allowed: [Need], needs: [Need], lane: Int, cut: Need, capacity: Int) {
  fits = needs[lane].depth() <= capacity
  for i, need in needs {
    free = max(capacity - need.depth(), 0)
    more_stock = if fits { 0 } else { free / 2 }
    allowed[i] = Need { stock: need.stock + more_stock, rise: need.rise + free - more_stock }
  }

  allowed[lane] = cut
}
