// Finds a pattern that keeps every chute within an allowance of stock and rise.
import ./demand { Need }
import ./windows { Windows }

data Refill { start: u16, end: u16, lane: u16 }

// This is scratch space, apart from the pattern, which has a lane's position in each slot.
pub type Scheduler {
  pub readonly pattern: List<u16>,
  places: List<u16>,      // for each end of a window, where its next refill goes in `refills`
  refills: List<Refill>,  // the most urgent first, and then by lane
  free: List<u64>,        // a bit for each slot
}

pub fn Scheduler.new(length: u16) -> Scheduler {
  Scheduler {
    pattern: List.filled(length, 0),
    places: List.filled(Int(length) + 1, 0),
    refills: List.filled(length, Refill { start: 0, end: 0, lane: 0 }),
    free: List.filled(length / 64 + 1, 0),
  }
}

// Gives each refill, from the most urgent, the first free slot that it may have. That finds a
// pattern within the allowances whenever there is one with these shares. No allowance may be below
// its lane's least need.
pub fn Scheduler.schedule(edit self, windows: Windows, allowed: [Need]) -> Bool {
  if not @sort_refills(windows, allowed) { return false }

  // The bits past the last slot stay set, so a search always ends.
  @free.fill(u64.max_value())
  var first_word = 0
  for refill in @refills {
    var word = max(Int(refill.start / 64), first_word)
    var bits = @free[word]
    if word == refill.start / 64 { bits &= u64.max_value() <<% Int(refill.start % 64) }
    while bits == 0 {
      word += 1
      bits = @free[word]
    }

    slot = 64 * word + bits.trailing_zeros()
    if slot >= refill.end { return false }
    @pattern[slot] = refill.lane
    @free[word] ^= bits & (0 -% bits)
    while @free[first_word] == 0 { first_word += 1 }
  }

  true
}

// Returns whether the last pattern is simply the refills in order, with none held back.
pub fn Scheduler.is_in_order(self) -> Bool {
  for slot, refill in @refills {
    if refill.start > slot { return false }
  }

  true
}

// This is a counting sort. It returns false if more refills are due by some slot than fit before
// it.
fn Scheduler.sort_refills(edit self, windows: Windows, allowed: [Need]) -> Bool {
  @places.fill(0)
  for i, lane in windows.lanes {
    for end in windows.ends(lane, allowed[i].stock) { @places[end] += 1 }
  }

  var due = 0
  for end in 0..@places.size {
    due += replace(edit @places[end], u16(due))
    if due > end { return false }
  }

  for i, lane in windows.lanes {
    starts = windows.starts(lane, allowed[i].rise)
    for refill, end in windows.ends(lane, allowed[i].stock) {
      @refills[@places[end]] = Refill { start: starts[refill], end, lane: u16(i) }
      @places[end] += 1
    }
  }

  true
}
