// Why the wheel's one sorted list of pins trips the gates as the timetable says.
part of wheel

const pins_per_position = 1 << chute_bits

spec fn fits_the_wheel(song: Score, chutes: [Chute]) -> Bool {
  chutes.size <= pins_per_position and every chute in chutes {
    every pin in chute.pins { 0 <= pin < song.turn }
  }
}

spec fn are_gates_of(gates: [Gate], song: Score, chutes: [Chute], timing: Timing) -> Bool {
  gates.size == chutes.size
    and every i in 0..gates.size { is_gate_of(gates[i], song, chutes[i], timing) }
}

spec fn is_gate_of(gate: Gate, song: Score, chute: Chute, timing: Timing) -> Bool {
  song.parts.get(chute.part) is some(part)
    and gate.opens_at == song.lead_in() - part.fall()
    and gate.closes_at == gate.opens_at + song.turns * song.turn
    and gate.travel == timetable.travel_of(song, part, timing)
}

spec fn is_ascending(pins: [Int]) -> Bool {
  every j in 0..pins.size {
    every i in 0..j { pins[i] <= pins[j] }
  }
}

// Returns the pins before they're sorted.
spec fn packed(chutes: [Chute]) -> [Int] {
  last = chutes.last() else return []
  packed(chutes[..chutes.size - 1]) + packed_for(last.pins, chutes.size - 1)
}

spec fn packed_for(positions: [Int], chute: Int) -> [Int] {
  positions.map(position => position * pins_per_position + chute)
}

spec fn count_before(pins: [Int], position: Int) -> Int {
  claim 0 <= result <= pins.size

  pins.count(pin => pin < position * pins_per_position)
}

spec fn at_position(pins: [Int], position: Int) -> [Int] {
  pins.filter(pin => position * pins_per_position <= pin < (position + 1) * pins_per_position)
}

// Returns the trips that some pins make in the turn that begins at `start`.
spec fn trips_of(gates: [Gate], pins: [Int], start: Int) -> [Trip] {
  pins.flat_map(pin => trip_of(gates, pin, start))
}

spec fn trip_of(gates: [Gate], pin: Int, start: Int) -> [Trip] {
  at = start + pin / pins_per_position
  chute = pin % pins_per_position
  gate = gates.get(chute) else return []
  if gate.opens_at <= at < gate.closes_at { [Trip { at, chute, travel: gate.travel }] } else { [] }
}

proof fn first_pin(gates: [Gate], pins: [Int], start: Int) {
  require pins.size > 0
  claim trips_of(gates, pins, start)
    == trip_of(gates, pins[0], start) + trips_of(gates, pins[1..], start)
}

proof fn next_turn(start: Int, turn: Int) {
  require start >= 0, turn > 0, start % turn == 0
  claim (start + turn) % turn == 0
}

proof fn packed_range(song: Score, chutes: [Chute]) {
  require fits_the_wheel(song, chutes)
  claim every pin in packed(chutes) { 0 <= pin < song.turn * pins_per_position }

  if chutes.size > 0 { packed_range(song, chutes[..chutes.size - 1]) }
}

proof fn pins_are_on_the_wheel(wheel: Wheel) {
  claim every pin in wheel.pins { pin < wheel.turn * pins_per_position }

  packed_range(wheel.song, wheel.chutes)
}

proof fn splits_at(pins: [Int], position: Int) {
  require is_ascending(pins)
  claim every i in 0..pins.size {
    (i < count_before(pins, position)) == (pins[i] < position * pins_per_position)
  }

  if pins.size > 0 { splits_at(pins[..pins.size - 1], position) }
}

// In the sorted list, the pins of one position are together.
proof fn are_together(pins: [Int], position: Int) {
  require is_ascending(pins)

  spec from = count_before(pins, position)
  spec to = count_before(pins, position + 1)
  claim from <= to and pins[from..to] == at_position(pins, position)

  splits_at(pins, position)
  splits_at(pins, position + 1)
  prove at_position(pins[from..to], position) == pins[from..to]
}

proof fn one_chute(positions: [Int], chute: Int, position: Int) {
  require 0 <= chute < pins_per_position
  claim at_position(packed_for(positions, chute), position)
    == positions.filter(pin => pin == position).map(_ => position * pins_per_position + chute)

  if positions.size > 0 { one_chute(positions[..positions.size - 1], chute, position) }
}

// They were already in order, so the sort leaves them as they were.
proof fn were_in_order(chutes: [Chute], position: Int) {
  require chutes.size <= pins_per_position

  spec pins = at_position(packed(chutes), position)
  claim is_ascending(pins)
  claim every pin in pins { pin < position * pins_per_position + chutes.size }

  if chutes.last() is some(last) {
    were_in_order(chutes[..chutes.size - 1], position)
    one_chute(last.pins, chutes.size - 1, position)
  }
}

proof fn same_trips(gates: [Gate], pins: [Int], start: Int, trip: Trip, others: [Int]) {
  require pins.size == others.size, every pin in pins { trip_of(gates, pin, start) == [trip] }
  claim trips_of(gates, pins, start) == others.map(_ => trip)

  if pins.size > 0 {
    same_trips(gates, pins[..pins.size - 1], start, trip, others[..others.size - 1])
  }
}

proof fn unsorted_trips(
  gates: [Gate],
  song: Score,
  chutes: [Chute],
  timing: Timing,
  start: Int,
  position: Int,
) {
  require chutes.size <= pins_per_position, chutes.size <= gates.size
  require every i in 0..chutes.size { is_gate_of(gates[i], song, chutes[i], timing) }
  require position >= 0, (start + position) % song.turn == position
  claim trips_of(gates, at_position(packed(chutes), position), start)
    == timetable.trips_at(song, chutes, :all(timing), start + position)

  if chutes.last() is some(last) {
    index = chutes.size - 1
    earlier = at_position(packed(chutes[..index]), position)
    own = at_position(packed_for(last.pins, index), position)
    unsorted_trips(gates, song, chutes[..index], timing, start, position)
    one_chute(last.pins, index, position)
    prove at_position(packed(chutes), position) == earlier + own
    prove trips_of(gates, earlier + own, start)
      == trips_of(gates, earlier, start) + trips_of(gates, own, start)
    prove is_gate_of(gates[index], song, last, timing)
    prove every pin in own { pin == position * pins_per_position + index }
    if gates[index].opens_at <= start + position < gates[index].closes_at {
      trip = Trip { at: start + position, chute: index, travel: gates[index].travel }
      same_trips(gates, own, start, trip, last.pins.filter(pin => pin == position))
    } else {
      prove trips_of(gates, own, start) == []
    }
  }
}

proof fn one_position(wheel: Wheel, start: Int, position: Int) {
  require start >= 0, start % wheel.turn == 0, 0 <= position < wheel.turn
  claim trips_of(wheel.gates, at_position(wheel.pins, position), start)
    == timetable.trips_at(wheel.song, wheel.chutes, :all(wheel.timing), start + position)

  sorted = at_position(wheel.pins, position)
  unsorted = at_position(packed(wheel.chutes), position)
  were_in_order(wheel.chutes, position)
  permutation_sorted(sorted, unsorted, (a, b) => a < b)
  unsorted_trips(wheel.gates, wheel.song, wheel.chutes, wheel.timing, start, position)
}

proof fn within_turn(wheel: Wheel, start: Int, from: Int, until: Int) {
  require start >= 0, start % wheel.turn == 0, 0 <= from <= until <= wheel.turn
  decreases until - from

  spec first = count_before(wheel.pins, from)
  spec end = count_before(wheel.pins, until)
  claim first <= end
    and trips_of(wheel.gates, wheel.pins[first..end], start)
      == timetable.trips(wheel.song, wheel.chutes, :all(wheel.timing), start + from, start + until)

  if from < until {
    within_turn(wheel, start, from, until - 1)
    are_together(wheel.pins, until - 1)
    one_position(wheel, start, until - 1)
  }
}

proof fn rest_of_turn(wheel: Wheel, start: Int, from: Int, until: Int) {
  require start >= 0, start % wheel.turn == 0, start <= from < start + wheel.turn, from <= until

  spec first = count_before(wheel.pins, from - start)
  spec end = count_before(wheel.pins, until - start)
  claim first <= end
    and trips_of(wheel.gates, wheel.pins[first..end], start)
        + timetable.trips(wheel.song, wheel.chutes, :all(wheel.timing), start + wheel.turn, until)
      == timetable.trips(wheel.song, wheel.chutes, :all(wheel.timing), from, until)

  within_turn(wheel, start, from - start, min(until - start, wheel.turn))
  if until > start + wheel.turn {
    pins_are_on_the_wheel(wheel)
    timetable.trips_join(
      wheel.song,
      wheel.chutes,
      :all(wheel.timing),
      from,
      start + wheel.turn,
      until,
    )
  }
}
