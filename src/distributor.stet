// Searches for the order of the distributor's slots, given each chute's share of them.
import ./demand { Demand, Need, Window }
import ./plan { ChuteIndex }

// A pattern, and exactly what each chute needs under it.
pub data Arrangement { pattern: List<ChuteIndex>, needs: List<Need> }

// Less is better: first the marbles that don't fit in their chutes, then the stock, then the slots.
pub fn Arrangement.cost(self, capacity: Int) -> (Int, Int, Int) {
  excess = @needs.sum(need => max(need.depth() - capacity, 0))
  (excess, @needs.sum(need => need.stock), @pattern.size)
}

// No order can help a chute that has no slot, so the search leaves those out.
pub fn arrange(demands: [Demand], capacity: Int) -> Arrangement {
  refilled =
    List.filled_by(demands.size, chute => chute).filter(chute => demands[chute].share() > 0)
  best = search(refilled.map(chute => demands[chute]), capacity)
  measure(best.pattern.map(index => u16(refilled[index])), demands)
}

// Starts with each chute's slots evenly spread, and moves them for as long as that lets some chute
// do with a marble less.
fn search(demands: [Demand], capacity: Int) -> Arrangement {
  var best = measure(spread(demands.map(demand => Int(demand.share()))), demands)
  loop {
    cost_before = best.cost(capacity)
    for chute in 0..demands.size {
      for allowed in tighter_needs(best.needs, chute, capacity) {
        pattern = schedule(demands, allowed) else continue
        tried = measure(pattern, demands)
        if tried.cost(capacity) < best.cost(capacity) { best = tried }
      }
    }

    if best.cost(capacity) == cost_before { return best }
  }
}

fn spread(shares: [Int]) -> List<ChuteIndex> {
  var slots = List<(F64, ChuteIndex)>()
  for chute, share in shares {
    for i in 0..share { slots.push(((F64(i) + 0.5) / F64(share), u16(chute))) }
  }

  slots.sorted_by(((place, _)) => place).map(((_, chute)) => chute)
}

fn measure(take pattern: List<ChuteIndex>, demands: [Demand]) -> Arrangement {
  var slots = List.filled(demands.size, List<Int>())
  for slot, chute in pattern { slots[chute].push(slot) }
  needs = List.filled_by(demands.size, chute => demands[chute].need(slots[chute]))
  Arrangement { pattern, needs }
}

// Returns allowances to try, in each of which this chute gets less than it needs now. The others
// may use up their spare space. Only for a chute that doesn't fit may they take more stock.
fn tighter_needs(needs: [Need], chute: Int, capacity: Int) -> List<List<Need>> {
  own = needs[chute]
  fits = own.depth() <= capacity
  var cuts = List<Need>()
  if own.stock > 0 {
    cuts.push(Need { stock: own.stock - 1, room: max(own.room, capacity - own.stock + 1) })
  }

  if not fits and own.room > 0 { cuts.push(Need { ..own, room: own.room - 1 }) }

  cuts.map(cut => {
    var allowed = needs.map(need => {
      spare = max(capacity - need.depth(), 0)
      more_stock = if fits { 0 } else { spare / 2 }
      Need { stock: need.stock + more_stock, room: need.room + spare - more_stock }
    })

    allowed[chute] = cut
    allowed
  })
}

data Refill { window: Window, chute: ChuteIndex }

// Gives each slot to the most urgent refill that's allowed there. That finds a pattern within the
// allowances whenever there is one with these shares.
fn schedule(demands: [Demand], allowed: [Need]) -> List<ChuteIndex>? {
  var refills = List<Refill>()
  for chute, demand in demands {
    if demand.share() == 0 and demand.need([]).stock > allowed[chute].stock { return none }
    for window in demand.windows(allowed[chute]) {
      if window.first >= window.end { return none }
      refills.push(Refill { window, chute: u16(chute) })
    }
  }

  refills.sort_by_int(refill => refill.window.first)
  var pattern = List<ChuteIndex>(), ready = Heap<Refill>(), next = 0
  for slot in 0..refills.size {
    while next < refills.size and refills[next].window.first <= slot {
      ready.push(refills[next], is_more_urgent)
      next += 1
    }

    refill = try ready.pop(is_more_urgent)
    if slot >= refill.window.end { return none }
    pattern.push(refill.chute)
  }

  pattern
}

fn is_more_urgent(a: Refill, b: Refill) -> Bool {
  (a.window.end, a.chute) < (b.window.end, b.chute)
}
