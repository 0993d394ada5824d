// A slow, plain planner, for the tests to compare with. It rules out no search, rehearses every
// drop, searches every candidate, and makes each schedule from nothing. Of the real planner's code,
// it shares only the placing of pins, the wheel and the circuit. What looks like a copy has to stay
// one, so that a slip can't change both.
import ./model
import ./pinning { Method }
import ./plan { Chute, ChuteIndex, Plan }
import ./score { Count, Hardware, Score, Timing }
import ./search { NoPlan }
import ./wheel { Wheel }

const patience = 16
const max_candidates = 32
const max_candidate_slots = 8192

// Whatever the reason for a refusal, each smaller number of slots up to 256 is tried.
pub fn usual_plan(song: Score) -> Plan {
  search_for_plan(song) catch reason {
    for slots in reverse 1..=min(song.hardware.slots - 1, 256) {
      smaller = Score { ..song, hardware: Hardware { ..song.hardware, slots } }
      return search_for_plan(smaller) catch _ { continue }
    }

    fail reason
  }
}

// Whatever the reason for a refusal, the plan for each smaller capacity up to 64 is tried, and then
// those that they have with fewer slots.
pub fn make_plan(song: Score, spare: Int) -> Plan {
  plan_for_own_capacity(song, spare) catch reason {
    hardware = song.hardware
    for capacity in reverse 1..=min(hardware.capacity - 1, 64) {
      found = usual_plan(Score { ..song, hardware: Hardware { ..hardware, capacity } }) catch _ {
        continue
      }

      if topped_up(song, found, spare) is some(loaded) { return loaded }
    }

    for capacity in reverse 1..=min(hardware.capacity - 1, 64) {
      for slots in reverse 1..=min(hardware.slots - 1, 256) {
        smaller = Score { ..song, hardware: Hardware { ..hardware, capacity, slots } }
        found = search_for_plan(smaller) catch _ { continue }
        if topped_up(song, found, spare) is some(loaded) { return loaded }
      }
    }

    fail reason
  }
}

// The first of these that has room for the spares gets them: the usual plan, the one for chutes
// that are that much shallower, and those for each smaller number of slots.
fn plan_for_own_capacity(song: Score, spare: Int) -> Plan {
  hardware = song.hardware
  usual = usual_plan(song) catch :too_deep(part, depth) {
    fail NoPlan.too_deep(part, depth + spare)
  }

  if topped_up(song, usual, spare) is some(loaded) { return loaded }

  if Count.of(hardware.capacity - spare) is some(capacity) {
    {
      found = usual_plan(Score { ..song, hardware: Hardware { ..hardware, capacity } })
      return topped_up(song, found, spare) else panic("it was planned with rise for them")
    } catch _ {}
  }

  for slots in reverse 1..=min(hardware.slots - 1, 256) {
    found = search_for_plan(Score { ..song, hardware: Hardware { ..hardware, slots } }) catch _ {
      continue
    }

    if topped_up(song, found, spare) is some(loaded) { return loaded }
  }

  depths = model.run(song, usual, :earliest).extremes.map(extremes => Int(extremes.highest))
  deepest = depths.find_max_by(depth => depth) else panic("there's a chute")
  fail NoPlan.too_deep(usual.chutes[deepest].part, depths[deepest] + spare)
}

// Returns none if the spares would make a chute too full.
fn topped_up(song: Score, take bare: Plan, spare: Int) -> Plan? {
  for edit chute in bare.chutes { chute.stock += u32(spare) }
  run = model.run(song, bare, :earliest)
  if run.extremes.any(extremes => extremes.highest > song.hardware.capacity) { none } else { bare }
}

fn search_for_plan(song: Score) -> Plan {
  search_by(song, :fewest) catch reason {
    search_by(song, :rounds) catch _ { fail reason }
  }
}

data TooDeep { depth: Int, part: Size }

TooDeep is Ordered

fn search_by(song: Score, method: Method) -> Plan {
  hardware = song.hardware
  if hardware.reset * hardware.crank.fastest > song.turn * 100 { fail NoPlan.wheel_too_short }
  opening_times = plan.opening_times(song)
  var by_part = List.filled_by(
    song.parts.size,
    part => pinning.chutes_for(song, part, opening_times[part], 1, method),
  )
  if chute_count(by_part) > hardware.chutes { fail NoPlan.too_few_chutes(chute_count(by_part)) }

  var nearest = TooDeep { depth: Int.max_value(), part: 0 }, fruitless_tries = 0
  loop {
    chutes = by_part.flat_map(group => copy group)
    arrangement = best_arrangement(song, chutes)
    too_deep = parts_too_deep(chutes, arrangement, hardware.capacity)
    deepest = too_deep.first() else return with_stock(song, chutes, arrangement)
    fruitless_tries = if deepest.depth < nearest.depth { 0 } else { fruitless_tries + 1 }
    nearest = min(nearest, deepest)

    // More chutes share a part's ups and downs, and so each can be shallower.
    count_before = chute_count(by_part)
    for chute in too_deep {
      part = chute.part
      had = by_part[part].size
      unused = hardware.chutes - chute_count(by_part)
      wanted = had + min(1 + had / 8, unused)
      wider = pinning.chutes_for(song, part, opening_times[part], wanted, method)
      if wider.size - had <= unused { by_part[part] = wider }
    }

    if chute_count(by_part) == count_before or fruitless_tries == patience {
      fail NoPlan.too_deep(nearest.part, nearest.depth)
    }
  }
}

fn chute_count(by_part: [List<Chute>]) -> Int { by_part.sum(group => group.size) }

// Returns the depth and the part for each part that has a chute too deep, the deepest first.
fn parts_too_deep(chutes: [Chute], arrangement: Arrangement, capacity: Int) -> List<TooDeep> {
  var depths = Map<Size, Int>()
  for index, need in arrangement.needs {
    if need.depth() <= capacity { continue }
    edit depth = depths.get_or_insert(chutes[index].part, 0)
    depth = max(depth, need.depth())
  }

  depths.map((part, depth) => TooDeep { depth, part }).sorted_by(chute => -chute.depth)
}

fn best_arrangement(song: Score, chutes: [Chute]) -> Arrangement {
  hardware = song.hardware
  pins = chutes.map(chute => Int(chute.pins.size))
  var tables = candidates(pins, song.turns, hardware.slots, hardware.capacity).map(shares => {
    length = shares.sum()
    shares.map(share => Demand.new(length, share))
  })

  for timing in [Timing.latest, Timing.earliest] { rehearse(song, chutes, timing, edit tables) }
  arrangements = tables.map(demands => arrange(demands, hardware.capacity))
  arrangements.min_by(each => each.cost(hardware.capacity)) else panic("there's always a candidate")
}

fn rehearse(song: Score, chutes: [Chute], timing: Timing, edit tables: [List<Demand>]) {
  wheel = Wheel.new(song, chutes, timing)
  var circuit = wheel.circuit(song.hardware.lift), lifted = 0
  var drops = List.filled(chutes.size, List<Int>())
  wheel.each_trip(0, wheel.stops_at, (now, chute, travel) => {
    while circuit.is_due(now) { lifted += Int(circuit.step()) }
    circuit.drop(now, travel)
    if circuit.marbles > song.hardware.chutes * song.hardware.capacity {
      fail NoPlan.too_few_marbles(now)
    }

    drops[chute].push(lifted)
  })

  for edit demands in tables {
    for chute, counts in drops {
      demands[chute].add_drops(counts)
      demands[chute].finish(lifted + circuit.marbles)
    }
  }
}

fn with_stock(song: Score, take chutes: List<Chute>, arrangement: Arrangement) -> Plan {
  for index, need in arrangement.needs { chutes[index].stock = u16(need.stock) }
  Plan { chutes, pattern: arrangement.pattern, turn: song.turn }
}

// A pattern, and exactly what each chute needs under it.
data Arrangement { pattern: List<ChuteIndex>, needs: List<Need> }

// Less is better: first the marbles that don't fit in their chutes, then the stock, then the slots.
fn Arrangement.cost(self, capacity: Int) -> (Int, Int, Int) {
  excess = @needs.sum(need => max(need.depth() - capacity, 0))
  (excess, @needs.sum(need => need.stock), @pattern.size)
}

// Returns the most promising ways to share out up to `max_length` slots, each as a number of slots
// for each chute. `pins` has each chute's drops in one turn.
pub fn candidates(pins: [Int], turns: Int, max_length: Int, capacity: Int) -> List<List<Int>> {
  longest = Int(min(i128(pins.sum()) * turns, max_length))
  drifts = List.filled_by(longest, i => (drift(pins, apportion(pins, i + 1)), i + 1))

  var chosen = List<List<Int>>(), slots = 0
  for (per_turn, length) in drifts.sorted_by(candidate => candidate).first_items(max_candidates) {
    // In a long run, all but the exact shares are hopeless. The best is tried even so, since the
    // maker will want to know how far off it is.
    is_hopeless = per_turn * F64(turns) > F64(capacity + length)
    if not chosen.is_empty() and (is_hopeless or slots + length > max_candidate_slots) { continue }
    chosen.push(apportion(pins, length))
    slots += length
  }

  chosen
}

// Shares out slots in proportion to the pins, and gives what's left to the largest remainders.
fn apportion(pins: [Int], length: Int) -> List<Int> {
  total = pins.sum()
  var shares = pins.map(count => count * length / total)
  var order = List.filled_by(pins.size, chute => chute)
  order.sort_by_int(chute => -(pins[chute] * length % total))
  for chute in order[..length - shares.sum()] { shares[chute] += 1 }
  shares
}

// Returns the most marbles that any chute gains or loses in an average turn.
fn drift(pins: [Int], shares: [Int]) -> F64 {
  total = pins.sum()
  length = shares.sum()
  var worst = 0
  for chute, share in shares {
    worst = max(worst, (share * total - pins[chute] * length).abs())
  }

  F64(worst) / F64(length)
}

// No order can help a chute that has no slot, so the search leaves those out.
fn arrange(demands: [Demand], capacity: Int) -> Arrangement {
  refilled =
    List.filled_by(demands.size, chute => chute).filter(chute => demands[chute].share() > 0)
  best = search(refilled.map(chute => demands[chute]), capacity)
  measure(best.pattern.map(index => u16(refilled[index])), demands)
}

// Starts with each chute's slots evenly spread, and moves them for as long as that lets some chute
// do with a marble less.
fn search(demands: [Demand], capacity: Int) -> Arrangement {
  var best = measure(spread(demands.map(demand => Int(demand.share()))), demands)
  loop {
    cost_before = best.cost(capacity)
    for chute in 0..demands.size {
      for allowed in tighter_needs(best.needs, chute, capacity) {
        pattern = schedule(demands, allowed) else continue
        tried = measure(pattern, demands)
        if tried.cost(capacity) < best.cost(capacity) { best = tried }
      }
    }

    if best.cost(capacity) == cost_before { return best }
  }
}

fn spread(shares: [Int]) -> List<ChuteIndex> {
  var slots = List<(F64, ChuteIndex)>()
  for chute, share in shares {
    for i in 0..share { slots.push(((F64(i) + 0.5) / F64(share), u16(chute))) }
  }

  slots.sorted_by(((place, _)) => place).map(((_, chute)) => chute)
}

fn measure(take pattern: List<ChuteIndex>, demands: [Demand]) -> Arrangement {
  var slots = List.filled(demands.size, List<Int>())
  for slot, chute in pattern { slots[chute].push(slot) }
  needs = List.filled_by(demands.size, chute => demands[chute].need(slots[chute]))
  Arrangement { pattern, needs }
}

// Returns allowances to try, in each of which this chute gets less than it needs now. The others
// may use up their free space. Only for a chute that doesn't fit may they take more stock.
fn tighter_needs(needs: [Need], chute: Int, capacity: Int) -> List<List<Need>> {
  own = needs[chute]
  fits = own.depth() <= capacity
  var cuts = List<Need>()
  if own.stock > 0 {
    cuts.push(Need { stock: own.stock - 1, rise: max(own.rise, capacity - own.stock + 1) })
  }

  if not fits and own.rise > 0 { cuts.push(Need { ..own, rise: own.rise - 1 }) }

  cuts.map(cut => {
    var allowed = needs.map(need => {
      free = max(capacity - need.depth(), 0)
      more_stock = if fits { 0 } else { free / 2 }
      Need { stock: need.stock + more_stock, rise: need.rise + free - more_stock }
    })

    allowed[chute] = cut
    allowed
  })
}

data Refill { window: Window, chute: ChuteIndex }

// Gives each slot to the most urgent refill that's allowed there. That finds a pattern within the
// allowances whenever there is one with these shares.
fn schedule(demands: [Demand], allowed: [Need]) -> List<ChuteIndex>? {
  var refills = List<Refill>()
  for chute, demand in demands {
    if demand.share() == 0 and demand.need([]).stock > allowed[chute].stock { return none }
    for window in demand.windows(allowed[chute]) {
      if window.first >= window.end { return none }
      refills.push(Refill { window, chute: u16(chute) })
    }
  }

  refills.sort_by_int(refill => refill.window.first)
  var pattern = List<ChuteIndex>(), ready = Heap<Refill>(), next = 0
  for slot in 0..refills.size {
    while next < refills.size and refills[next].window.first <= slot {
      ready.push(refills[next], is_more_urgent)
      next += 1
    }

    refill = try ready.pop(is_more_urgent)
    if slot >= refill.window.end { return none }
    pattern.push(refill.chute)
  }

  pattern
}

fn is_more_urgent(a: Refill, b: Refill) -> Bool {
  (a.window.end, a.chute) < (b.window.end, b.chute)
}

// The marbles that a chute starts with, and how far above that it rises.
data Need { stock: Int, rise: Int }

fn Need.depth(self) -> Int { @stock + @rise }

// The slots, from `first` up to but not including `end`, where one of a chute's refills may go.
data Window { first: Int, end: Int }

type Demand {
  length: Int,        // of the pattern
  fewest: List<Int>,  // for each drop in a cycle, the fewest marbles that had come up in that cycle
  most: List<Int>,
  drops: Int,
}

// The run has to have at least `share` drops from this chute.
fn Demand.new(length: Int, share: Size) -> Demand {
  Demand {
    length,
    fewest: List.filled(share, Int.max_value()),
    most: List.filled(share, Int.min_value()),
    drops: 0,
  }
}

fn Demand.share(self) -> Size { @most.size }

// Takes the chute's drops in a run, each as the number of marbles that had come up before it.
fn Demand.add_drops(edit self, lifted: [Int]) {
  share = @share()
  if share > 0 {
    var entry = 0, cycle_start = 0
    for count in lifted {
      @fewest[entry] = min(@fewest[entry], count - cycle_start)
      @most[entry] = max(@most[entry], count - cycle_start)
      entry += 1
      if entry == share {
        entry = 0
        cycle_start += @length
      }
    }
  }

  @drops = lifted.size
}

// The chute also has to have room for the marbles that come after its last drop.
fn Demand.finish(edit self, all_lifted: Int) {
  share = @share()
  if share == 0 { return }
  edit most = @most[@drops % share]
  most = max(most, all_lifted - @drops / share * @length)
}

// Returns exactly what the chute needs if it has these slots, which are in order.
fn Demand.need(self, slots: [Int]) -> Need {
  require slots.size == @share()

  if slots.is_empty() { return Need { stock: @drops, rise: 0 } }
  var need = Need { stock: 0, rise: 0 }
  for entry in 0..slots.size {
    need.stock = max(need.stock, entry + 1 - @refills(slots, @fewest[entry]))
    need.rise = max(need.rise, @refills(slots, @most[entry]) - entry)
  }

  need
}

fn Demand.refills(self, slots: [Int], lifted: Int) -> Int {
  rest = lifted.floor_mod(@length)
  lifted.floor_div(@length) * slots.size + slots.partition_point(slot => slot < rest)
}

// Returns where each of the chute's slots has to be if it's to need no more than `allowed`.
fn Demand.windows(self, allowed: Need) -> List<Window> {
  var windows = List<Window>(), first = 0
  for refill in 0..@share() {
    // A refill has to come before the drop that uses it, and after the one that makes room for it.
    first = max(first, @unfold(@most, refill - allowed.rise))
    windows.push(Window { first, end: min(@unfold(@fewest, refill + allowed.stock), @length) })
  }

  windows
}

// Looks up a drop of any cycle.
fn Demand.unfold(self, entries: [Int], drop: Int) -> Int {
  entries[drop.floor_mod(entries.size)] + drop.floor_div(entries.size) * @length
}
