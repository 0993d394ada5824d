// Decides whether a plan is approved. The planner's plans get the same test as a hand-made one.
part proofs/approval

import ./machine { Fault, Machine }
import ./plain_machine { State, outcome }
import ./plan { Chute, ChuteIndex, Plan }
import ./ranges { is_clean }
import ./score { Hardware, Part, Score, Timing, TurnTime }
import ./timetable { Mix, strikes }

// Why a plan can't be built on the machine, or isn't for this song.
pub type Misfit =
  | wrong_wheel(turn: TurnTime)  // it was drilled for a song of another length
  | too_many_chutes
  | too_many_slots
  | overloaded(ChuteIndex)
  | gate_too_slow(ChuteIndex)  // two of its pins are too close
  | wheel_too_short            // a gate can't reset within a turn
  | wrong_notes(part: Size)

// Only `judge` can make one of these.
pub type Approved {
  pub readonly plan: Plan,
  pub readonly run: Machine,        // the latest, in which each chute is at its lowest
  pub readonly highest: List<u32>,  // the most that each chute holds in any run
  pub readonly song: ProofOnly<Score>,
}
  // It can be built, and is for this song.
  claim is_drilled_for(@song, @plan)
    and can_be_built(@song, @plan)
    and has_the_notes(@song, @plan.chutes)

  // With any mix, it has no fault, and plays every note, on time, and nothing else.
  claim always_works(@song, @plan)

  // The run that's reported is the latest. No mix takes a chute lower, or leaves it with another
  // number.
  claim identical(@run.plain, outcome(@song, @plan, :all(:latest)))
    and every mix: Mix { is_within(outcome(@song, @plan, mix), @run.plain) }

  // The maker isn't left with a silent pin, a lost marble or a chute that's too full.
  claim @run.empty_drops == 0
    and @run.overflows == 0
    and @run.trips == @song.turns * note_count(@song)
    and @run.landings == @run.trips
    and @run.levels.sum() == @plan.chutes.sum(chute => chute.stock)
    and every level in @run.levels { level <= @song.hardware.capacity }

pub type Verdict = approved(Approved) | misfit(Misfit) | failed_run(Machine)

pub fn judge(song: Score, plan: Plan) -> Verdict {
  // A plan is approved exactly when it fits, and is clean with every mix of returns and cranking.
  claim (result is :approved(_))
    == (find_misfit(song, plan) is none and every mix: Mix { is_clean(outcome(song, plan, mix)) })

  // An approval is for this very plan and score. `Approved` says what it promises of them.
  claim if result is :approved(approved) {
    approved.plan == plan and identical(approved.song, song)
  }

  // A misfit is real, and its reason sends the maker to something that's really wrong. No reason
  // comes before the wrong wheel.
  claim if result is :misfit(reason) {
    is_misfit(song, plan)
      and is_true_of(reason, song, plan)
      and (reason is :wrong_wheel(_) or is_drilled_for(song, plan))
  }

  // A failed run is of the right wheel, has a trip for each note of each turn, and really has a
  // fault. If the score varies, it's the latest if that has an empty drop, and otherwise the
  // earliest.
  claim if result is :failed_run(run) {
    is_drilled_for(song, plan)
      and run.trips == song.turns * note_count(song)
      and identical(run.plain, outcome(song, plan, :all(run.timing)))
      and not is_clean(run.plain)
      and if song.varies() {
        (run.timing is :latest) == (outcome(song, plan, :all(:latest)).empty_drops > 0)
      }
  }

  if find_misfit(song, plan) is some(misfit) { return :misfit(misfit) }

  // A marble that's back sooner never leaves a chute with fewer. So the latest run is the first to
  // have an empty drop, and if it has none, the earliest is the first to overflow.
  run = machine.simulate(song, plan, :latest)
  prove outcome(song, plan, :all(:latest)).levels.sum() == plan.chutes.sum(chute => chute.stock)
  proof a_pin_for_each_note(song, plan.chutes)
  if run.empty_drops > 0 { return :failed_run(run) }

  var highest = run.highest_levels()
  if song.varies() {
    early = machine.simulate(song, plan, :earliest)
    if early.overflows > 0 { return :failed_run(early) }
    highest = early.highest_levels()
  } else if run.overflows > 0 {
    return :failed_run(run)
  }

  proof every_mix_works(song, plan, if song.varies() { :earliest } else { :latest })
  :approved(Approved { plan, run, highest, song: proof_only(song) })
}

fn find_misfit(song: Score, plan: Plan) -> Misfit? {
  claim if result is none {
    can_be_built(song, plan) and has_the_notes(song, plan.chutes)
  }

  claim (result is some(:wrong_wheel(_))) == not is_drilled_for(song, plan)

  claim if result is some(reason) { is_misfit(song, plan) and is_true_of(reason, song, plan) }

  if plan.turn is some(turn) and turn != song.turn { return :wrong_wheel(turn) }

  hardware = song.hardware
  if plan.chutes.size > hardware.chutes { return :too_many_chutes }
  if plan.pattern.size > hardware.slots { return :too_many_slots }
  for index, chute in plan.chutes {
    if chute.stock > hardware.capacity { return :overloaded(u16(index)) }
    if not is_spaced(chute.pins, song.turn, hardware) {
      return if chute.pins.size == 1 { :wheel_too_short } else { :gate_too_slow(u16(index)) }
    }
  }

  :wrong_notes(try find_wrong_part(song, plan.chutes))
}

// The last pin of one turn is followed by the first pin of the next.
fn is_spaced(pins: [Int], turn: Int, hardware: Hardware) -> Bool {
  claim result == has_time_to_reset(pins, turn, hardware)

  gap = hardware.pin_gap()
  last = pins.last() else return true
  for i in 1..pins.size {
    if pins[i] - pins[i - 1] < gap { return false }
  }

  pins[0] + turn - last >= gap
}

// Works out when each pin's marble lands, and compares that with the score.
fn find_wrong_part(song: Score, chutes: [Chute]) -> Size? {
  claim if result is none { has_the_notes(song, chutes) }

  // A part is never blamed if its pins are right.
  claim if result is some(index) and song.parts[index].notes.is_sorted() {
    not is_permutation(struck_at(song, chutes, index), song.parts[index].notes)
  }

  lead_in = song.lead_in()
  var played = List.filled(song.parts.size, List<Int>())
  for done, chute in chutes {
    invariant every part, times in played { times == struck_at(song, chutes[..done], part) }

    fall = song.parts[chute.part].fall()
    spec before = played
    for at, pin in chute.pins {
      invariant played[chute.part]
        == before[chute.part] + shifted(chute.pins[..at], fall - lead_in, song.turn)

      played[chute.part].push((pin + fall - lead_in).floor_mod(song.turn))
    }
  }

  for index, part in song.parts {
    invariant every i in index..played.size { played[i] == struck_at(song, chutes, i) }

    played[index].sort_by_int(time => time)
    if played[index] != part.notes { return index }
  }

  none
}

// The rest defines the claims' terms, and never runs. Some of it looks like the code above, and has
// to stay separate, so that one slip can't change both.

spec fn always_works(song: Score, plan: Plan) -> Bool {
  every mix: Mix {
    is_clean(outcome(song, plan, mix)) and plays_the_song(song, plan, mix)
  }
}

spec fn is_within(run: State, reported: State) -> Bool {
  ranges.is_no_lower(run, reported) and run.levels == reported.levels
}

spec fn plays_the_song(song: Score, plan: Plan, mix: Mix) -> Bool {
  every part in 0..song.parts.size {
    every time: Int {
      plain_machine.landings_at(song, plan, mix, part, time)
        == notes_at(song, song.parts[part], time)
    }
  }
}

// Returns how many notes the score has for a part, at a time after the wheel starts.
spec fn notes_at(song: Score, part: Part, time: Int) -> Int {
  in_song = time - song.lead_in()
  if 0 <= in_song < song.turns * song.turn { part.notes.count_of(in_song % song.turn) } else { 0 }
}

spec fn note_count(song: Score) -> Int { song.parts.sum(part => part.notes.size) }

// A score that's read from a file always has its notes in order.
spec fn is_misfit(song: Score, plan: Plan) -> Bool {
  not is_drilled_for(song, plan)
    or not can_be_built(song, plan)
    or not has_the_notes(song, plan.chutes)
    or any part in song.parts { not part.notes.is_sorted() }
}

spec fn is_true_of(reason: Misfit, song: Score, plan: Plan) -> Bool {
  hardware = song.hardware
  match reason {
    :wrong_wheel(turn) => plan.turn == turn and turn != song.turn
    :too_many_chutes => plan.chutes.size > hardware.chutes
    :too_many_slots => plan.pattern.size > hardware.slots
    :overloaded(index) => plan.chutes.get(index) is some(chute) and chute.stock > hardware.capacity
    :gate_too_slow(index) => plan.chutes.get(index) is some(chute)
      and chute.pins.size >= 2
      and not has_time_to_reset(chute.pins, song.turn, hardware)
    :wheel_too_short => not resets_within(song.turn, hardware)
    :wrong_notes(index) => song.parts.get(index) is some(part)
      and not (part.notes.is_sorted()
        and is_permutation(struck_at(song, plan.chutes, index), part.notes))
  }
}

spec fn is_drilled_for(song: Score, plan: Plan) -> Bool {
  if plan.turn is some(turn) { turn == song.turn }
}

spec fn can_be_built(song: Score, plan: Plan) -> Bool {
  plan.chutes.size <= song.hardware.chutes
    and plan.pattern.size <= song.hardware.slots
    and every chute in plan.chutes {
      chute.stock <= song.hardware.capacity
        and has_time_to_reset(chute.pins, song.turn, song.hardware)
    }
}

spec fn has_time_to_reset(pins: [Int], turn: Int, hardware: Hardware) -> Bool {
  (every i in 1..pins.size { resets_within(pins[i] - pins[i - 1], hardware) })
    and (pins.size == 0 or resets_within(pins[0] + turn - pins[pins.size - 1], hardware))
}

// Even at the fastest crank, the wheel turns no further than this while a gate resets.
spec fn resets_within(gap: Int, hardware: Hardware) -> Bool {
  hardware.reset * hardware.crank.fastest <= gap * 100
}

// Each part is struck at the times of its notes, once for each, and at no other.
spec fn has_the_notes(song: Score, chutes: [Chute]) -> Bool {
  every index, part in song.parts { is_permutation(struck_at(song, chutes, index), part.notes) }
}

// Returns the times in the song at which a part's pins land their marbles.
spec fn struck_at(song: Score, chutes: [Chute], part: Int) -> [Int] {
  require 0 <= part < song.parts.size

  last = chutes.last() else return []
  earlier = struck_at(song, chutes[..chutes.size - 1], part)
  if last.part != part { return earlier }
  earlier + shifted(last.pins, song.parts[part].fall() - song.lead_in(), song.turn)
}

spec fn shifted(pins: [Int], delay: Int, turn: TurnTime) -> [Int] {
  pins.map(pin => (pin + delay).floor_mod(turn))
}
