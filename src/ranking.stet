// Finishes the search quickly, once every lane fits and the pattern is just the refills in order of
// urgency.
//
// Taking a marble from a lane's stock then moves a single slot: the lane's last refill goes, and a
// new one comes before its first. The refills between them are a slot later. So none of them can
// now be too early, and a lane that had no marble to spare still has none.
import ./demand { Need }
import ./windows { Windows }

pub type Ranking {
  keys: List<u32>,       // the refills in order, for the stocks in `placed`
  best_keys: List<u32>,  // the same, as it was after the last cut
  placed: List<Int>,
  needed: List<Int>,  // the stocks that `best_keys` turned out to need, which may be less
  moved: List<u16>,   // the lanes that may need less than they've been placed for
}

// Keys are in order of urgency: first the end of the window, and then the lane.
inline fn key(end: u16, lane: u16) -> u32 { (u32(end) << 16) | lane }

// The pattern was scheduled for `allowed`, which fills every lane to its capacity, and no refill
// had to wait for its window to start.
pub fn Ranking.new(windows: Windows, pattern: [u16], allowed: [Need], needs: [Need]) -> Ranking {
  var refills = List.filled(allowed.size, 0)
  keys = pattern.map(lane => {
    refills[lane] += 1
    key(windows.ends(windows.lanes[lane], allowed[lane].stock)[refills[lane] - 1], lane)
  })

  Ranking {
    keys,
    best_keys: keys,
    placed: allowed.map(need => need.stock),
    needed: needs.map(need => need.stock),
    moved: List.filled_by(allowed.size, lane => u16(lane)),
  }
}

pub fn Ranking.pattern(self) -> List<u16> { @best_keys.map(key => u16(key & 0xffff)) }

// Takes a marble from what a lane needs, and returns false if no pattern allows that.
pub fn Ranking.cut(edit self, windows: Windows, lane: u16) -> Bool {
  if @needed[lane] == windows.lanes[lane].least.stock { return false }
  for other in copy @moved {
    while @placed[other] > @needed[other] {
      if not @advance(windows, other) { panic("the best pattern does with this stock") }
    }
  }

  if not @advance(windows, lane) { return false }
  @moved.push_unique(lane)
  @best_keys.copy_from(@keys)
  for other in @moved {
    var stock = @placed[other]
    while @can_do_with(windows, other, stock - 1) { stock -= 1 }
    @needed[other] = stock
  }

  @moved = @moved.filter(other => @needed[other] < @placed[other])
  true
}

// Places a lane for a marble less, unless that would make some refill late.
fn Ranking.advance(edit self, windows: Windows, lane: u16) -> Bool {
  end = windows.ends(windows.lanes[lane], @placed[lane] - 1)[0]
  first = key(end, lane)
  last = key(windows.length, lane)
  to = @keys.partition_point(other => other < first)
  from = @keys.partition_point(other => other <= last) - 1
  if to >= end or not can_wait(@keys[to..from], u32(to)) { return false }

  @keys.copy_items(to, to + 1, from - to)
  @keys[to] = first
  @placed[lane] -= 1
  true
}

// Returns whether these refills, which begin at `first_slot`, could all be a slot later.
simd fn can_wait(keys: [u32], first_slot: u32) -> Bool {
  require keys.size <= 65_535, first_slot <= 65_535

  var late = u32(0)
  for i, key in keys { late |= u32(key >> 16 <= first_slot + u32(i) + 1) }
  late == 0
}

// Returns whether a lane's slots, as they are, come soon enough for a smaller stock. A refill is
// before its deadline if the slot just before that has its own key or a later one.
fn Ranking.can_do_with(self, windows: Windows, lane: u16, stock: Int) -> Bool {
  if stock < windows.lanes[lane].least.stock { return false }
  ends = windows.ends(windows.lanes[lane], @placed[lane])
  var twins = 0  // earlier refills with the same key
  for i, deadline in windows.ends(windows.lanes[lane], stock) {
    twins = if i > 0 and ends[i] == ends[i - 1] { twins + 1 } else { 0 }
    if deadline <= twins or @keys[deadline - 1 - twins] < key(ends[i], lane) { return false }
  }

  true
}
