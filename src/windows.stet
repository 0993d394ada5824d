// Says where in the pattern each chute's refills may go, for any stock and rise that it's allowed.
//
// A refill has to come before the drop that uses it, and after the one that makes room for it. With
// a marble more in stock, each refill takes over the next one's deadline. With one more of rise,
// each may come as early as the one before. So a chute's windows are two slices of two short lists.
import ./demand { Demand, Need }
import ./plan { ChuteIndex }

// A chute that has slots. No order of the slots lets it do with less stock or rise than `least`.
pub data Lane { chute: ChuteIndex, share: u16, at: u32, least: Need }

// What a pattern costs. Less is better, and the earlier fields count first.
pub data Cost {
  excess: Int,  // the marbles that don't fit in their chutes
  stock: Int,
  slots: Int,
}

pub Cost is Ordered

pub type Windows {
  pub readonly length: u16,
  pub readonly lanes: List<Lane>,
  pub readonly least: List<Need>,  // for every chute, and exact for one that has no slots

  // From its `at`, a lane has its windows for the least need, and as many again that are wide open.
  // Those come after the others in `ends`, and before them in `starts`.
  starts: List<u16>,
  ends: List<u16>,
}

pub fn Windows.new(demand: Demand) -> Windows {
  length = demand.length
  var lanes = List<Lane>(), least = List<Need>(), at = 0
  var starts = List.filled(2 * Int(length), u16(0)), ends = List.filled(2 * Int(length), length)
  for chute in 0..demand.chute_count() {
    share = Int(demand.share(chute))
    need = demand.least_need(chute)
    least.push(need)
    if share == 0 { continue }

    lanes.push(Lane { chute: u16(chute), share: u16(share), at: u32(at), least: need })
    demand.write_windows(chute, need, edit starts[at + share..][..share], edit ends[at..][..share])
    at += 2 * share
  }

  Windows { length, lanes, least, starts, ends }
}

// Returns the first slot that each of a lane's refills may have, given at least its least rise.
pub inline fn Windows.starts(self, lane: Lane, rise: Int) -> [u16] {
  @starts[lane.at + max(lane.share - (rise - lane.least.rise), 0)..][..lane.share]
}

// Returns the slot that each of a lane's refills has to come before, given at least its least
// stock.
pub inline fn Windows.ends(self, lane: Lane, stock: Int) -> [u16] {
  @ends[lane.at + min(stock - lane.least.stock, lane.share)..][..lane.share]
}

// Returns whether a lane could do with this allowance if it had the pattern to itself.
pub fn Windows.is_open(self, lane: Lane, allowed: Need) -> Bool {
  if allowed.stock < lane.least.stock or allowed.rise < lane.least.rise { return false }
  ends = @ends(lane, allowed.stock)
  for i, start in @starts(lane, allowed.rise) {
    if start >= ends[i] { return false }
  }

  true
}

// Returns a cost that no order of the slots can beat.
pub fn Windows.least_cost(self, capacity: Int) -> Cost {
  var excess = @least.sum(need => max(need.depth() - capacity, 0))
  var due_at = List.filled(Int(@length) + 1, u16(0))
  for lane in @lanes {
    // A lane has to be deep enough for each of its windows to start before it ends.
    starts = @starts(lane, lane.least.rise)
    var deeper = 0
    for i, end in @ends(lane, lane.least.stock) {
      while deeper <= i and starts[i - deeper] >= end { deeper += 1 }
      due_at[end] += 1
    }

    excess += max(deeper - max(capacity - lane.least.depth(), 0), 0)
  }

  // Each refill that's due before there's a slot for it takes a marble more in stock.
  var due = 0, shortage = 0
  for slot, count in due_at {
    due += count
    shortage = max(shortage, due - slot)
  }

  Cost { excess, stock: @least.sum(need => need.stock) + shortage, slots: @length }
}

// Returns exactly what each lane needs, for a pattern that has a lane's position in each slot.
pub fn Windows.measure(self, pattern: [u16]) -> List<Need> {
  // Each lane steps through its windows, and slips by one wherever a slot is outside them.
  var places = @lanes.map(lane => (Int(lane.at) + lane.share, Int(lane.at)))
  for slot, lane in pattern {
    var (start, end) = places[lane]
    while @starts[start] > slot { start -= 1 }
    while @ends[end] <= slot { end += 1 }
    places[lane] = (start + 1, end + 1)
  }

  List.filled_by(@lanes.size, i => {
    lane = @lanes[i]
    middle = Int(lane.at) + lane.share
    Need {
      stock: lane.least.stock + places[i].1 - middle,
      rise: lane.least.rise + middle + lane.share - places[i].0,
    }
  })
}
