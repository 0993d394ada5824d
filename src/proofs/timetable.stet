// What follows from the timetable.
part of timetable

pub proof fn trips_join(
  song: Score,
  chutes: [Chute],
  mix: Mix,
  from: Int,
  middle: Int,
  until: Int,
) {
  require from <= middle <= until
  claim trips(song, chutes, mix, from, middle) + trips(song, chutes, mix, middle, until)
    == trips(song, chutes, mix, from, until)
}

pub proof fn no_trips_after(song: Score, chutes: [Chute], mix: Mix, from: Int, until: Int) {
  require from >= song.lead_in() + song.turns * song.turn
  decreases max(until - from, 0)
  claim trips(song, chutes, mix, from, until) == []

  if until > from { no_trips_after(song, chutes, mix, from, until - 1) }
}

// Each pin trips its gate once for each turn, even if it's past the zero mark.
pub proof fn each_pin_trips_each_turn(song: Score, chutes: [Chute], mix: Mix, until: Int) {
  require are_for(song, chutes), until >= song.lead_in() + song.turns * song.turn
  claim trips(song, chutes, mix, 0, until).size == song.turns * chutes.sum(chute => chute.pins.size)

  counts_trips(song, chutes, mix, until)
  all_tripped(song, chutes, until)
}

// Returns how often some pins have passed their gate before `now`, whether it was latched or not.
spec fn passes(pins: [Int], turn: TurnTime, now: Int) -> Int {
  pins.sum(pin => (now + turn - 1 - pin) / turn)
}

spec fn tripped(song: Score, chutes: [Chute], now: Int) -> Int {
  last = chutes.last() else return 0
  part = song.parts.get(last.part) else return 0
  opens_at = song.lead_in() - part.fall()
  open_until = min(max(now, opens_at), opens_at + song.turns * song.turn)
  tripped(song, chutes[..chutes.size - 1], now)
    + passes(last.pins, song.turn, open_until)
    - passes(last.pins, song.turn, opens_at)
}

proof fn one_pass(pin: Int, turn: TurnTime, now: Int) {
  require now >= 0, 0 <= pin < turn
  claim (now + turn - 1 - pin) / turn == now / turn + Int(pin < now % turn)
  claim (now + turn - pin) / turn == now / turn + Int(pin <= now % turn)
}

proof fn passes_in_a_moment(pins: [Int], turn: TurnTime, now: Int) {
  require now >= 0, every pin in pins { 0 <= pin < turn }
  claim passes(pins, turn, now + 1)
    == passes(pins, turn, now) + pins.count(pin => pin == now % turn)

  if pins.last() is some(last) {
    passes_in_a_moment(pins[..pins.size - 1], turn, now)
    one_pass(last, turn, now)
  }
}

proof fn passes_in_turns(pins: [Int], turn: TurnTime, now: Int, turns: Int) {
  require now >= 0, turns >= 0, every pin in pins { 0 <= pin < turn }
  claim passes(pins, turn, now + turns * turn) == passes(pins, turn, now) + turns * pins.size

  if pins.last() is some(last) { passes_in_turns(pins[..pins.size - 1], turn, now, turns) }
}

proof fn tripped_in_a_moment(song: Score, chutes: [Chute], mix: Mix, now: Int) {
  require are_for(song, chutes), now >= 0
  claim tripped(song, chutes, now + 1)
    == tripped(song, chutes, now) + trips_at(song, chutes, mix, now).size

  if chutes.last() is some(last) {
    tripped_in_a_moment(song, chutes[..chutes.size - 1], mix, now)
    passes_in_a_moment(last.pins, song.turn, now)
  }
}

proof fn none_tripped(song: Score, chutes: [Chute]) {
  require are_for(song, chutes)
  claim tripped(song, chutes, 0) == 0

  if chutes.size > 0 { none_tripped(song, chutes[..chutes.size - 1]) }
}

proof fn counts_trips(song: Score, chutes: [Chute], mix: Mix, until: Int) {
  require are_for(song, chutes), until >= 0
  decreases until
  claim trips(song, chutes, mix, 0, until).size == tripped(song, chutes, until)

  if until == 0 {
    none_tripped(song, chutes)
  } else {
    counts_trips(song, chutes, mix, until - 1)
    tripped_in_a_moment(song, chutes, mix, until - 1)
  }
}

proof fn all_tripped(song: Score, chutes: [Chute], until: Int) {
  require are_for(song, chutes), until >= song.lead_in() + song.turns * song.turn
  claim tripped(song, chutes, until) == song.turns * chutes.sum(chute => chute.pins.size)

  if chutes.last() is some(last) {
    all_tripped(song, chutes[..chutes.size - 1], until)
    opens_at = song.lead_in() - song.parts[last.part].fall()
    if last.pins.size > 0 { passes_in_turns(last.pins, song.turn, opens_at, song.turns) }
  }
}
