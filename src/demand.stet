// What the chutes ask of the distributor over a whole run, in a table no longer than the pattern.
//
// If no drop is empty, the marbles reach the top of the lift at the same times whatever the pattern
// is. So all that matters about a drop is how many had come up by then. And if a chute has 3 of 10
// slots, then 3 drops and 10 marbles later it's in the same position. So a run of any length folds
// into 3 entries, which keep only the worst cases.

// The marbles that a chute starts with, and how far above that it rises.
pub data Need { stock: Int, rise: Int }

pub fn Need.depth(self) -> Int { @stock + @rise }

// How many marbles had come up the lift before a drop, beyond a base that's given with it.
pub type Lifted = i32 where it >= 0

// Drops are folded in rows of this many, and in pieces that are short enough for 32-bit sums.
const row_size = 8
const piece_size = 1 << 14

// The fewest and the most marbles that had come up in a cycle, by one of the cycle's drops.
data Entry { fewest: Int, most: Int }

data Tally { first_entry: u16, share: u16, drops: Int }

pub type Demand { pub readonly length: u16, tallies: List<Tally>, entries: List<Entry> }

// The run has to have at least as many drops from each chute as its share of the slots.
pub fn Demand.new(shares: [Int]) -> Demand {
  var length = u16(0)
  tallies = shares.map(share => {
    length += u16(share)
    Tally { first_entry: length - u16(share), share: u16(share), drops: 0 }
  })

  unseen = Entry { fewest: Int.max_value(), most: Int.min_value() }
  Demand { length, tallies, entries: List.filled(length, unseen) }
}

pub fn Demand.chute_count(self) -> Size { @tallies.size }

pub fn Demand.share(self, chute: Size) -> u16 { @tallies[chute].share }

pub fn Demand.drops(self, chute: Size) -> Int { @tallies[chute].drops }

fn Demand.entries_of(self, chute: Size) -> [Entry] {
  @entries[@tallies[chute].first_entry..][..@share(chute)]
}

// Takes a chute's next drops.
pub fn Demand.add_drops(edit self, chute: Size, base: Int, lifted: [Lifted]) {
  Tally { first_entry, share, drops } = @tallies[chute]
  @tallies[chute].drops += lifted.size
  if share == 0 { return }
  for at in 0..lifted.size by piece_size {
    piece = lifted[at..].first_items(piece_size)
    fold(edit @entries[first_entry..][..share], @length, drops + at, base, piece)
  }
}

// Takes `count` more drops, which repeat a chute's latest ones over and over, with `gain` more
// marbles lifted each time.
//
// After some number of repeats, the drops fall on the same entries again, all higher or lower by
// the same amount. So the worst cases are among that many at the start, and that many at the end.
pub fn Demand.add_repeats(
  edit self,
  chute: Size,
  base: Int,
  lifted: [Lifted],
  gain: Int,
  count: Int,
) {
  if count == 0 { return }
  share = Int(@share(chute))
  round = share / share.gcd(lifted.size)
  repeats = count / lifted.size
  skipped = max(repeats - 2 * round, 0)
  for repeat in 1..=min(round, repeats) { @add_drops(chute, base + repeat * gain, lifted) }
  @tallies[chute].drops += skipped * lifted.size
  for repeat in round + skipped + 1..=repeats { @add_drops(chute, base + repeat * gain, lifted) }
  @add_drops(chute, base + (repeats + 1) * gain, lifted[..count % lifted.size])
}

// Drops that are a whole number of cycles apart share an entry. So this finds the extremes of
// `row_size` such series at once, and then notes just those.
simd fn fold(edit entries: [Entry], length: u16, first_drop: Int, base: Int, lifted: [Lifted]) {
  require entries.size > 0, lifted.size <= piece_size

  cycles = max(row_size / entries.size, 1)
  stride = cycles * entries.size
  for column in 0..min(stride, lifted.size - row_size + 1) by row_size {
    var fewest = [i32.max_value(); row_size], most = [i32.min_value(); row_size]
    var at = column, cycle_start: Lifted = 0
    while at + row_size <= lifted.size {
      for k in 0..row_size { fewest[k] = min(fewest[k], lifted[at + k] - cycle_start) }
      for k in 0..row_size { most[k] = max(most[k], lifted[at + k] - cycle_start) }
      at += stride
      cycle_start += i32(cycles * length)
    }

    note(edit entries, length, first_drop + column, base, fewest, most)
  }

  at = max(lifted.size - row_size + 1, 0)
  note(edit entries, length, first_drop + at, base, lifted[at..], lifted[at..])
}

inline fn note(
  edit entries: [Entry],
  length: u16,
  first_drop: Int,
  base: Int,
  fewest: [i32],
  most: [i32],
) {
  var at = first_drop % entries.size, offset = base - first_drop / entries.size * length
  for i in 0..fewest.size {
    edit entry = entries[at]
    entry.fewest = min(entry.fewest, fewest[i] + offset)
    entry.most = max(entry.most, most[i] + offset)
    at += 1
    if at == entries.size { (at, offset) = (0, offset - length) }
  }
}

// A chute also has to have room for the marbles that come after its last drop.
pub fn Demand.finish(edit self, all_lifted: Int) {
  for tally in @tallies {
    if tally.share == 0 { continue }
    edit entry = @entries[tally.first_entry + tally.drops % tally.share]
    entry.most = max(entry.most, all_lifted - tally.drops / tally.share * @length)
  }
}

// Goes back to each chute's first drop, to take another run. The worst cases so far are kept.
pub fn Demand.rewind(edit self) {
  for edit tally in @tallies { tally.drops = 0 }
}

// Returns the least stock that gives a chute's first refill a slot to go in, and the least rise
// that gives its last one a slot. A chute with no slots plays from its stock alone.
pub fn Demand.least_need(self, chute: Size) -> Need {
  share = @share(chute)
  if share == 0 { return Need { stock: @drops(chute), rise: 0 } }
  var need = Need { stock: 0, rise: 0 }
  for i, entry in @entries_of(chute) {
    need.stock = max(need.stock, i + 1 + (-entry.fewest).floor_div(@length) * share)
    need.rise = max(need.rise, entry.most.floor_div(@length) * share - i)
  }

  need
}

// Writes where each of a chute's slots has to be if it's to need no more than `least`: from its
// start, up to but not including its end.
pub fn Demand.write_windows(self, chute: Size, least: Need, edit starts: [u16], edit ends: [u16]) {
  var earliest = 0
  @unfold(chute, -least.rise, (refill, entry) => {
    earliest = max(earliest, entry.most)
    starts[refill] = u16(earliest)
  })

  @unfold(chute, least.stock, (refill, entry) => { ends[refill] = u16(min(entry.fewest, @length)) })
}

// Looks up a cycle's worth of drops, from a drop of any cycle.
inline fn Demand.unfold(self, chute: Size, first_drop: Int, visit: fn(Int, Entry)) {
  entries = @entries_of(chute)
  var at = first_drop.floor_mod(entries.size), offset = first_drop.floor_div(entries.size) * @length
  for i in 0..entries.size {
    visit(i, Entry { fewest: entries[at].fewest + offset, most: entries[at].most + offset })
    at += 1
    if at == entries.size { (at, offset) = (0, offset + @length) }
  }
}
