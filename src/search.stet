// Searches for a plan with one capacity and one number of slots. It only proposes: approval.stet
// has the last word.
import ./approval { Approved }
import ./demand { Demand }
import ./distributor { Arrangement }
import ./pinning { Method }
import ./plan { Chute, Plan, Spare }
import ./rehearsal
import ./score { Score }
import ./shares
import ./stock
import ./windows { Windows }

// The search gives up when adding chutes this many times in a row has brought it no nearer.
const patience = 16

pub type NoPlan =
  | wheel_too_short  // a gate can't reset within a turn
  | too_few_chutes(needed: Int)
  | too_few_marbles(at: Int)          // by then, more are away than all the chutes could hold
  | too_deep(part: Size, depth: Int)  // the deepest chute of the nearest plan that was found

// The most that a chute has to hold, and the part that it plays.
pub data DeepChute { depth: Int, part: Size }

pub DeepChute is Ordered

pub fn deepest_chute(approved: Approved) -> DeepChute {
  chute = approved.highest.find_max_by(level => level) else panic("a song with notes has a chute")
  DeepChute { depth: approved.highest[chute], part: approved.plan.chutes[chute].part }
}

// Returns how many of the machine's slots a search can use. It tries no pattern longer than the
// run.
pub fn most_slots(song: Score) -> Int {
  min(song.hardware.slots, song.notes_per_turn() * song.turns)
}

// Looks for a plan whose pattern has no more than `slots`. If woven chutes come out too deep, the
// extra ones that it takes to play in rounds may not.
pub fn find_plan(song: Score, slots: Int) -> Approved {
  claim if succeeds {
    identical(result.song, song) and stock.has_spares(song, result.plan, 0)
  }

  search_by(song, slots, :fewest) catch reason {
    if not (reason is :too_deep(_, _) and has_woven_part(song)) { fail reason }
    search_by(song, slots, :rounds) catch _ { fail reason }
  }
}

fn has_woven_part(song: Score) -> Bool {
  chute_count(first_chutes(song, :fewest)) < chute_count(first_chutes(song, :rounds))
}

fn first_chutes(song: Score, method: Method) -> List<List<Chute>> {
  opening_times = plan.opening_times(song)
  List.filled_by(
    song.parts.size,
    part => pinning.chutes_for(song, part, opening_times[part], 1, method),
  )
}

fn search_by(song: Score, slots: Int, method: Method) -> Approved {
  claim if succeeds {
    identical(result.song, song) and stock.has_spares(song, result.plan, 0)
  }

  hardware = song.hardware
  if hardware.pin_gap() > song.turn { fail NoPlan.wheel_too_short }
  opening_times = plan.opening_times(song)
  var by_part = first_chutes(song, method)
  if chute_count(by_part) > hardware.chutes { fail NoPlan.too_few_chutes(chute_count(by_part)) }

  var nearest = DeepChute { depth: Int.max_value(), part: 0 }, fruitless_tries = 0
  loop {
    chutes = by_part.flat_map(group => copy group)
    arrangement = best_arrangement(song, chutes, slots)
    too_deep = parts_too_deep(chutes, arrangement, hardware.capacity)
    deepest = too_deep.first() else return approve(song, with_stock(song, chutes, arrangement), 0)
    fruitless_tries = if deepest.depth < nearest.depth { 0 } else { fruitless_tries + 1 }
    nearest = min(nearest, deepest)

    // More chutes share a part's ups and downs, and so each can be shallower.
    count_before = chute_count(by_part)
    for chute in too_deep {
      part = chute.part
      had = by_part[part].size
      unused = hardware.chutes - chute_count(by_part)
      if unused == 0 { break }
      wanted = had + min(1 + had / 8, unused)
      wider = pinning.chutes_for(song, part, opening_times[part], wanted, method)
      if wider.size - had <= unused { by_part[part] = wider }
    }

    if chute_count(by_part) == count_before or fruitless_tries == patience {
      fail NoPlan.too_deep(nearest.part, nearest.depth)
    }
  }
}

fn chute_count(by_part: [List<Chute>]) -> Int { by_part.sum(group => group.size) }

// Returns the deepest chute of each part that has one too deep, the deepest first.
fn parts_too_deep(chutes: [Chute], arrangement: Arrangement, capacity: Int) -> List<DeepChute> {
  var depths = Map<Size, Int>()
  for index, need in arrangement.needs {
    if need.depth() <= capacity { continue }
    edit depth = depths.get_or_insert(chutes[index].part, 0)
    depth = max(depth, need.depth())
  }

  depths.map((part, depth) => DeepChute { depth, part }).sorted_by(chute => -chute.depth)
}

fn best_arrangement(song: Score, chutes: [Chute], slots: Int) -> Arrangement {
  hardware = song.hardware
  pins = chutes.map(chute => Int(chute.pins.size))
  var candidates =
    shares.candidates(pins, song.turns, slots, hardware.capacity).map(counts => Demand.new(counts))

  rehearsal.rehearse(song, chutes, edit candidates) catch e { fail NoPlan.too_few_marbles(e.at) }
  distributor.best_of(candidates.map(demand => Windows.new(demand)), hardware.capacity)
}

fn with_stock(song: Score, take chutes: List<Chute>, arrangement: Arrangement) -> Plan {
  for index, need in arrangement.needs { chutes[index].stock = u32(need.stock) }
  Plan { chutes, pattern: arrangement.pattern, turn: song.turn }
}

pub fn approve(song: Score, plan: Plan, spare: Spare) -> Approved {
  claim identical(result.song, song) and stock.has_spares(song, result.plan, spare)

  match approval.judge(song, plan) {
    :approved(approved) if stock.is_exact(approved, spare) => approved
    :approved(_) => panic("the planner left a chute with the wrong number of marbles to spare")
    :misfit(_) | :failed_run(_) => panic("the planner made a plan that doesn't work")
  }
}
