// Why pins that have the score's notes play them, in every turn.
part of approval

// Returns how many pins the first `parts` parts have between them.
spec fn struck_count(song: Score, chutes: [Chute], parts: Int) -> Int {
  require 0 <= parts <= song.parts.size

  if parts == 0 { return 0 }
  struck_count(song, chutes, parts - 1) + struck_at(song, chutes, parts - 1).size
}

proof fn last_chute_counts(song: Score, chutes: [Chute], parts: Int) {
  require 0 <= parts <= song.parts.size
  claim struck_count(song, chutes, parts)
    == if chutes.last() is some(last) {
      struck_count(song, chutes[..chutes.size - 1], parts)
        + if last.part < parts { last.pins.size } else { 0 }
    } else {
      0
    }

  if parts > 0 { last_chute_counts(song, chutes, parts - 1) }
}

proof fn counts_pins(song: Score, chutes: [Chute]) {
  require every chute in chutes { chute.part < song.parts.size }
  claim struck_count(song, chutes, song.parts.size) == chutes.sum(chute => chute.pins.size)

  last_chute_counts(song, chutes, song.parts.size)
  if chutes.size > 0 { counts_pins(song, chutes[..chutes.size - 1]) }
}

proof fn a_pin_for_each_note(song: Score, chutes: [Chute]) {
  require has_the_notes(song, chutes), timetable.are_for(song, chutes)
  claim chutes.sum(chute => chute.pins.size) == note_count(song)

  counts_pins(song, chutes)
}

proof fn one_pin(pin: Int, delay: Int, turn: TurnTime, now: Int) {
  require 0 <= pin < turn, now >= 0, now + delay >= 0
  claim ((pin + delay).floor_mod(turn) == (now + delay) % turn) == (pin == now % turn)
}

proof fn one_chute(pins: [Int], delay: Int, turn: TurnTime, now: Int) {
  require now >= 0, now + delay >= 0, every pin in pins { 0 <= pin < turn }
  claim shifted(pins, delay, turn).count_of((now + delay) % turn)
    == pins.count(pin => pin == now % turn)

  if pins.last() is some(last) {
    one_chute(pins[..pins.size - 1], delay, turn, now)
    one_pin(last, delay, turn, now)
  }
}

// These are the trips of the first `count` chutes.
proof fn one_moment(song: Score, chutes: [Chute], mix: Mix, count: Int, part: Int, now: Int) {
  require timetable.are_for(song, chutes),
    0 <= count <= chutes.size,
    0 <= part < song.parts.size,
    now >= 0

  spec time = now + song.parts[part].fall()

  decreases count

  claim strikes(song, chutes, timetable.trips_at(song, chutes[..count], mix, now), part, time)
    == if timetable.is_in_song(song, time) {
      struck_at(song, chutes[..count], part).count_of((time - song.lead_in()) % song.turn)
    } else {
      0
    }

  if count > 0 {
    last = chutes[count - 1]
    one_moment(song, chutes, mix, count - 1, part, now)
    prove chutes[..count][..count - 1] == chutes[..count - 1]
    if timetable.is_in_song(song, time) {
      one_chute(last.pins, song.parts[part].fall() - song.lead_in(), song.turn, now)
    }
  }
}

// Only the trips of one moment can land on a part at a given time.
proof fn one_landing(song: Score, chutes: [Chute], mix: Mix, until: Int, part: Int, time: Int) {
  require 0 <= part < song.parts.size

  spec now = time - song.parts[part].fall()

  decreases max(until, 0)

  claim strikes(song, chutes, timetable.trips(song, chutes, mix, 0, until), part, time)
    == if 0 <= now < until {
      strikes(song, chutes, timetable.trips_at(song, chutes, mix, now), part, time)
    } else {
      0
    }

  if until > 0 { one_landing(song, chutes, mix, until - 1, part, time) }
}

proof fn lands_on_a_note(song: Score, plan: Plan, mix: Mix, part: Int, time: Int) {
  require has_the_notes(song, plan.chutes), timetable.are_for(song, plan.chutes)
  require plain_machine.outcome(song, plan, mix).empty_drops == 0, 0 <= part < song.parts.size
  claim plain_machine.landings_at(song, plan, mix, part, time)
    == notes_at(song, song.parts[part], time)

  now = time - song.parts[part].fall()
  plain_machine.makes_every_trip(song, plan, mix, Int.max_value())
  one_landing(song, plan.chutes, mix, Int.max_value(), part, time)
  if now >= 0 {
    one_moment(song, plan.chutes, mix, plan.chutes.size, part, now)
  }
}

proof fn lands_on_the_notes(song: Score, plan: Plan, mix: Mix) {
  require has_the_notes(song, plan.chutes), timetable.are_for(song, plan.chutes)
  require plain_machine.outcome(song, plan, mix).empty_drops == 0
  claim every part in 0..song.parts.size {
    every time: Int {
      plain_machine.landings_at(song, plan, mix, part, time)
        == notes_at(song, song.parts[part], time)
    }
  } by {
    lands_on_a_note(song, plan, mix, part, time)
  }
}

proof fn every_mix_works(song: Score, plan: Plan, soonest: Timing) {
  spec late = outcome(song, plan, :all(:latest))

  require has_the_notes(song, plan.chutes), timetable.are_for(song, plan.chutes)
  require can_be_built(song, plan), soonest is :earliest or not song.varies()
  require late.empty_drops == 0, outcome(song, plan, :all(soonest)).overflows == 0
  require late.levels.sum() == plan.chutes.sum(chute => chute.stock)

  claim always_works(song, plan) and every mix: Mix { is_within(outcome(song, plan, mix), late) }

  prove every mix: Mix {
    is_clean(outcome(song, plan, mix))
      and plays_the_song(song, plan, mix)
      and is_within(outcome(song, plan, mix), late)
  } by {
    ranges.lies_between(song, plan, soonest, mix)
    lands_on_the_notes(song, plan, mix)
  }
}
