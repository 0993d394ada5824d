// Searches for a song's plan with each capacity up to a limit, and each number of slots.
//
// The search goes another way for each capacity, so one for shallower chutes can find a plan that
// it misses for the real ones. No search here depends on the real capacity or the spares. So deeper
// chutes, fewer spares and more slots can only add to the plans that have room.
import ./planner
import ./score { Count, Score }
import ./search
import ./shares
import ./swings { Swings }

pub const max_capacity = 64

// What a search is told about the machine.
pub data Trial { capacity: Count, slots: Int }

// No plan with up to this many slots has chutes that are all shallower than `least_depth`.
data Length { slots: Int, least_depth: Int }

pub type Survey {
  song: read Score,
  lengths: List<Length>,     // the longest first
  depths: Map<Trial, Int?>,  // the deepest chute of each search so far, or none if it had no plan
  too_shallow: Int,          // more marbles are away than chutes this deep could hold
}

pub fn Survey.new(song: Score) -> Survey {
  drops = song.parts.map(part => part.notes.size * song.turns)
  longest = min(song.hardware.slots, drops.sum())
  first_turn = Swings.new(song)
  var lengths = List<Length>(), least = Int.max_value()
  for slots in 1..=longest {
    is_short = slots <= planner.max_fallback_slots
    var total_depth = shares.least_imbalance(drops, slots)
    if is_short {
      total_depth = max(total_depth, first_turn.least_total_depth(slots))
    }

    least = min(least, total_depth)
    if is_short or slots == longest {
      lengths.push(Length { slots, least_depth: least.ceil_div(song.hardware.chutes) })
    }
  }

  lengths.reverse()
  Survey { song, lengths, depths: Map(), too_shallow: 0 }
}

// Returns a search whose plan leaves room for the spares in chutes of this capacity. The plan that
// a capacity gives by itself is preferred to any with fewer slots, and then the greatest capacity.
pub fn Survey.choose(edit self, capacity: Int, spare: Int) -> Trial? {
  if not @has_room(capacity, spare) { return none }

  var with_fewer_slots: Trial? = none
  for smaller in reverse 1..=min(capacity, max_capacity) {
    trial = @first_within(smaller, capacity - spare) else continue
    if trial == @first_within(smaller, smaller) { return trial }
    with_fewer_slots = with_fewer_slots else trial
  }

  with_fewer_slots
}

// Returns whether the planner would find a plan with this capacity and these spares.
pub fn Survey.has_plan(edit self, capacity: Count, spare: Int) -> Bool {
  depth = Count.of(capacity - spare) else return false

  // Up to the limit, `has_room` has all the searches of `planner.plan_for_own_capacity` too.
  if capacity > max_capacity and @first_within(capacity, capacity) is not none {
    if (@first_within(capacity, depth) else @first_within(depth, depth)) is not none { return true }
  }

  @has_room(capacity, spare)
}

// The shallowest searches come first. They're the likeliest to leave room, or to show that none
// can.
fn Survey.has_room(edit self, capacity: Int, spare: Int) -> Bool {
  for smaller in 1..=min(capacity, max_capacity) {
    if @first_within(smaller, capacity - spare) is not none { return true }
  }

  false
}

// Returns the search with the most slots, for this capacity, that has no chute deeper than `depth`.
fn Survey.first_within(edit self, capacity: Count, depth: Int) -> Trial? {
  for length in copy @lengths {
    if min(capacity, depth) < max(length.least_depth, @too_shallow + 1) { break }
    trial = Trial { capacity, slots: length.slots }
    if @depth_of(trial) is some(found) and found <= depth { return trial }
  }

  none
}

fn Survey.depth_of(edit self, trial: Trial) -> Int? {
  if @depths.get(trial) is some(known) { return known }
  found = search.find_plan(@song.with_capacity(trial.capacity), trial.slots) catch reason {
    if reason is :too_few_marbles(_) { @too_shallow = max(@too_shallow, trial.capacity) }
    @depths[trial] = none
    return none
  }

  depth = search.deepest_chute(found).depth
  @depths[trial] = depth
  depth
}
