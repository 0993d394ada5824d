// Chooses which search's plan a song gets.
import ./approval { Approved }
import ./plan { Spare }
import ./score { Count, Score }
import ./search { DeepChute, NoPlan, approve, deepest_chute }
import ./shares
import ./stock
import ./survey { Survey }

// If the score's own slots give no plan, smaller numbers up to this are tried.
pub const max_fallback_slots = 256

// Loads each chute with `spare` more marbles than it needs. The pins and the pattern only change if
// a chute has no room for them. If the score's own capacity gives no plan, smaller ones are tried.
pub fn make_plan_with_spares(song: Score, spare: Spare) -> Approved {
  require song.notes_per_turn() > 0
  claim if succeeds {
    identical(result.song, song) and stock.has_spares(song, result.plan, spare)
  }

  plan_for_own_capacity(song, spare) catch :too_deep(part, depth) {
    var searches = Survey.new(song)
    trial = searches.choose(song.hardware.capacity, spare) else fail NoPlan.too_deep(part, depth)
    bare = search.find_plan(song.with_capacity(trial.capacity), trial.slots)
    approve(song, bare.plan.with_spares(spare), spare)
  }
}

// This is quick, and usually enough.
fn plan_for_own_capacity(song: Score, spare: Spare) -> Approved {
  require song.notes_per_turn() > 0
  claim if succeeds {
    identical(result.song, song) and stock.has_spares(song, result.plan, spare)
  }

  usual = make_plan(song) catch :too_deep(part, depth) { fail NoPlan.too_deep(part, depth + spare) }
  if spare == 0 { return usual }

  DeepChute { depth, part } = deepest_chute(usual)
  bare = if depth + spare <= song.hardware.capacity {
    usual
  } else {
    leave_room(song, spare) else fail NoPlan.too_deep(part, depth + spare)
  }

  approve(song, bare.plan.with_spares(spare), spare)
}

// Looks for a plan with no spares, in which every chute has room for them.
fn leave_room(song: Score, spare: Spare) -> Approved? {
  capacity = try Count.of(song.hardware.capacity - spare)
  shallow = song.with_capacity(capacity)
  make_plan(shallow) catch reason {
    if reason is not :too_deep(_, _) { return none }

    // With fewer slots, the usual plan may have had the room, and more slots mustn't lose it.
    for slots in fallback_slots(shallow) {
      found = search.find_plan(song, slots) catch _ { continue }
      if deepest_chute(found).depth <= capacity { return found }
    }

    return none
  }
}

// A search with more slots tries other patterns, and can miss a plan that one with fewer finds.
pub fn make_plan(song: Score) -> Approved {
  require song.notes_per_turn() > 0
  claim if succeeds {
    identical(result.song, song) and stock.has_spares(song, result.plan, 0)
  }

  search.find_plan(song, song.hardware.slots) catch reason {
    // The other reasons don't depend on the slots.
    if reason is :too_deep(_, _) {
      for slots in fallback_slots(song) {
        return search.find_plan(song, slots) catch _ { continue }
      }
    }

    fail reason
  }
}

// Returns the smaller numbers of slots that might give a plan, the greatest first. A long run takes
// the longest to search, and is the likeliest to have none.
fn fallback_slots(song: Score) -> List<Int> {
  hardware = song.hardware
  drops = song.parts.map(part => part.notes.size * song.turns)
  total_depth = hardware.chutes * hardware.capacity

  // No search tries a pattern that's longer than the run.
  most = min(min(hardware.slots, drops.sum()) - 1, max_fallback_slots)
  var fewest = 1
  while fewest <= most and shares.least_imbalance(drops, fewest) > total_depth { fewest += 1 }
  List.filled_by(most + 1 - fewest, i => most - i)
}
