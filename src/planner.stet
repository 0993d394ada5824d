// Chooses which plan a song gets, from the searches for it with various capacities and slots.
//
// The search goes another way for each capacity and each number of slots, so one that's given less
// can find a plan that it misses when it's given more. Every search is made without spares, and its
// plan "has room" if no chute is deeper than the real capacity less the spares.
import ./approval { Approved }
import ./plan { Spare }
import ./score { Count, Score }
import ./search { DeepChute, NoPlan }
import ./stock
import ./survey { Survey, Trial }

// Smaller numbers than the score's own are tried, up to these.
const max_fallback_slots = 256
pub const max_fallback_capacity = 64

// Returns the preferred plan, with `spare` more marbles in each chute than it needs.
pub fn make_plan(song: Score, spare: Spare = 0) -> Approved {
  require song.notes_per_turn() > 0
  claim if succeeds {
    identical(result.song, song) and stock.has_spares(song, result.plan, spare)
  }

  // Fewer slots or shallower chutes can only help if the trouble is a chute's depth.
  var survey = Survey.new(song)
  if survey.outcome(first_trial(song)) is :refused(reason) and reason is not :too_deep(_, _) {
    fail reason
  }

  capacity = song.hardware.capacity
  trial = for_own_capacity(edit survey, capacity, capacity - spare)
    else for_shallower_chutes(edit survey, capacity, capacity - spare)
    else fail refusal(edit survey, spare)

  bare = survey.into_plan(trial)
  if spare == 0 and trial.capacity == capacity { return bare }
  search.approve(song, bare.plan.with_spares(spare), spare)
}

// Returns whether `make_plan` would find a plan if the song had this capacity and these spares. It
// takes the same two steps, but needn't find out which plan is preferred.
pub fn has_plan(edit survey: Survey, capacity: Count, spare: Spare) -> Bool {
  survey.tighten_bounds()

  // Up to the limit, all the searches of the first step are among those of the second.
  depth = capacity - spare
  (capacity > max_fallback_capacity and for_own_capacity(edit survey, capacity, depth) is not none)
    or has_shallower_plan(edit survey, capacity, depth)
}

// The first step, which is quick and usually enough. It prefers the usual plan, then the usual one
// for chutes that hold only `depth`, and then one for the real chutes with fewer slots.
fn for_own_capacity(edit survey: Survey, capacity: Count, depth: Int) -> Trial? {
  usual = try usual_trial(edit survey, capacity)
  if survey.fits(usual, depth) { return usual }

  usual_trial(edit survey, try Count.of(depth)) else with_most_slots(edit survey, capacity, depth)
}

// The second step. It prefers any capacity's usual plan to one with fewer slots, and then the
// greatest capacity.
fn for_shallower_chutes(edit survey: Survey, capacity: Count, depth: Int) -> Trial? {
  survey.tighten_bounds()
  if not has_shallower_plan(edit survey, capacity, depth) { return none }

  var with_fewer_slots: Trial? = none
  for smaller in reverse 1..=min(capacity, max_fallback_capacity) {
    trial = with_most_slots(edit survey, smaller, depth) else continue
    if trial == usual_trial(edit survey, smaller) { return trial }
    with_fewer_slots = with_fewer_slots else trial
  }

  with_fewer_slots
}

// Returns whether the second step has a plan to choose. None of its searches depends on the real
// capacity or the spares, so deeper chutes, fewer spares and more slots can only add to them. The
// shallowest come first, as they're the likeliest to have room, or to show that none can.
fn has_shallower_plan(edit survey: Survey, capacity: Count, depth: Int) -> Bool {
  for smaller in 1..=min(capacity, max_fallback_capacity) {
    if with_most_slots(edit survey, smaller, depth) is not none { return true }
  }

  false
}

// A capacity's usual plan is the one that it gets without spares, with as many slots as give one.
fn usual_trial(edit survey: Survey, capacity: Count) -> Trial? {
  with_most_slots(edit survey, capacity, capacity)
}

// Returns the search with the most slots, for this capacity, that has no chute deeper than `depth`.
fn with_most_slots(edit survey: Survey, capacity: Count, depth: Int) -> Trial? {
  var slots = search.most_slots(survey.song)
  while slots > 0 and not survey.rules_out(slots, min(capacity, depth)) {
    trial = Trial { capacity, slots }
    if survey.fits(trial, depth) { return trial }
    slots = next_slots(slots)
  }

  none
}

// After the score's own slots comes each smaller number up to the limit, from the greatest down.
fn next_slots(slots: Int) -> Int { min(slots - 1, max_fallback_slots) }

fn first_trial(song: Score) -> Trial {
  Trial { capacity: song.hardware.capacity, slots: search.most_slots(song) }
}

// The nearest plan is the usual one if there is one, and otherwise the first search's best.
fn refusal(edit survey: Survey, spare: Spare) -> NoPlan {
  nearest = usual_trial(edit survey, survey.song.hardware.capacity) else first_trial(survey.song)
  match survey.outcome(nearest) {
    :found(DeepChute { depth, part }) | :refused(:too_deep(part, depth)) =>
      :too_deep(part, depth + spare)
    :refused(reason) => reason
  }
}
