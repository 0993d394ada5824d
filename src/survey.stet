// Makes a song's searches for any capacity and slots, and remembers how each came out. It has no
// say in which plan is preferred.
import ./approval { Approved }
import ./bounds { Bounds }
import ./score { Count, Score }
import ./search { DeepChute, NoPlan }
import ./stock

// What a search is told about the machine.
pub data Trial { capacity: Count, slots: Int }

pub type Outcome = found(deepest: DeepChute) | refused(NoPlan)

data Found { trial: Trial, approved: Approved }

pub type Survey {
  pub readonly song: read Score,
  bounds: Bounds,
  outcomes: Map<Trial, Outcome>,
  latest: Found?,  // the last search's plan, which is usually the one that's wanted
}
  claim if @latest is some(found) { is_plan_for(found.approved, @song, found.trial) }
  claim every method { identical(@song, old @song) }

pub spec fn is_plan_for(approved: Approved, song: Score, trial: Trial) -> Bool {
  identical(approved.song, song.with_capacity(trial.capacity))
    and stock.has_spares(approved.song, approved.plan, 0)
}

pub fn Survey.new(song: Score) -> Survey {
  Survey { song, bounds: Bounds.new(song), outcomes: Map(), latest: none }
}

pub fn Survey.outcome(edit self, trial: Trial) -> Outcome {
  if @outcomes.get(trial) is some(known) { return known }

  @latest = none
  approved = make_search(@song, trial) catch reason {
    if reason is :too_few_marbles(_) { @bounds.rule_out_depth(trial.capacity) }
    @outcomes[trial] = :refused(reason)
    return :refused(reason)
  }

  deepest = search.deepest_chute(approved)
  @outcomes[trial] = :found(deepest)
  @latest = Found { trial, approved }
  :found(deepest)
}

// Returns whether a search finds a plan that has no chute deeper than `depth`.
pub fn Survey.fits(edit self, trial: Trial, depth: Int) -> Bool {
  @outcome(trial) is :found(deepest) and deepest.depth <= depth
}

// Returns true only if no search with up to this many slots could fit.
pub fn Survey.rules_out(edit self, slots: Int, depth: Int) -> Bool {
  @bounds.rules_out(slots, depth)
}

// Takes some time to rule out more. That pays if there are many searches to come.
pub fn Survey.tighten_bounds(edit self) { @bounds.tighten(@song) }

pub fn Survey.into_plan(take self, trial: Trial) -> Approved {
  claim if succeeds { is_plan_for(result, (old self).song, trial) }

  Survey { song, latest, .. } = take self
  if take latest is some(found) and found.trial == trial { return found.approved }
  make_search(song, trial)
}

fn make_search(song: Score, trial: Trial) -> Approved {
  claim if succeeds { is_plan_for(result, song, trial) }

  // Giving the song another capacity copies all its notes.
  if trial.capacity == song.hardware.capacity { return search.find_plan(song, trial.slots) }
  search.find_plan(song.with_capacity(trial.capacity), trial.slots)
}
