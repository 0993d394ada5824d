// The program wheel, which trips a chute's gate each time that one of its pins comes round.
part proofs/wheel

import sorted/numbers
import ./circuit { Circuit }
import ./plan { Chute, ChuteIndex }
import ./score { Delay, Score, Timing, TurnTime }
import ./timetable { Trip }

// A pin is its position and then its chute, in one number, which is quick to sort.
const chute_bits = 16

inline fn position_of(pin: u64) -> u32 { u32.wrap(pin >> chute_bits) }
inline fn chute_of(pin: u64) -> ChuteIndex { u16.wrap(pin) }

// A gate is unlatched for exactly as many turns as are played.
data Gate { opens_at: Int, closes_at: Int, travel: u32 }

pub type Wheel {
  turn: TurnTime,
  pins: List<u64>,  // in order of position
  gates: List<Gate>,
  pub readonly timing: Timing,
  pub readonly all_open_at: Int,
  pub readonly all_open_until: Int,
  pub readonly stops_at: Int,
  pub readonly song: ProofOnly<Score>,
  pub readonly chutes: ProofOnly<List<Chute>>,
}
  claim @turn == @song.turn and are_gates_of(@gates, @song, @chutes, @timing)
  claim fits_the_wheel(@song, @chutes)
  claim is_ascending(@pins) and is_permutation<Int>(@pins, packed(@chutes))
  claim @all_open_at == @song.lead_in()
    and @all_open_until == @song.turns * @song.turn
    and @stops_at == @all_open_until + @all_open_at

pub fn Wheel.new(song: Score, chutes: [Chute], timing: Timing) -> Wheel {
  require chutes.size <= 1 << chute_bits
  require chutes.all(chute => chute.pins.all(pin => 0 <= pin < song.turn))
  require chutes.all(chute => chute.pins.is_empty() or not song.parts[chute.part].notes.is_empty())
  claim identical(result.song, song) and result.chutes == chutes and result.timing == timing
  claim timetable.are_for(song, chutes)

  opening_times = plan.opening_times(song)
  var pins = List<u64>(), gates = List<Gate>()
  pins.reserve(chutes.sum(chute => chute.pins.size))
  for index, chute in chutes {
    invariant pins == packed(chutes[..index]) and are_gates_of(gates, song, chutes[..index], timing)

    for at, position in chute.pins {
      invariant pins == packed(chutes[..index]) + packed_for(chute.pins[..at], index)

      pins.push((u64(u32(position)) << chute_bits) | u16(index))
    }

    opens_at = opening_times[chute.part]
    gates.push(Gate {
      opens_at,
      closes_at: opens_at + song.turns * song.turn,
      travel: u32(circuit.travel_time(song.hardware, song.parts[chute.part], timing)),
    })
  }

  numbers.sort_u64s(edit pins)
  all_open_at = song.lead_in()
  all_open_until = song.turns * song.turn
  Wheel {
    turn: song.turn,
    pins,
    gates,
    timing,
    all_open_at,
    all_open_until,
    stops_at: all_open_until + all_open_at,
    song: proof_only(song),
    chutes: proof_only(chutes),
  }
}

pub fn Wheel.longest_travel(self) -> Size {
  claim every gate in @gates { gate.travel <= result }

  @gates.map(gate => gate.travel).max() else 0
}

// Returns an empty circuit that has room for the longest way back from any of these gates.
pub fn Wheel.circuit(self, step_time: Delay) -> Circuit {
  Circuit.new(step_time, @longest_travel())
}

// Returns a time by which the circuit has probably forgotten that it started empty.
pub fn Wheel.settles_at(self) -> Int { min(@all_open_at + 2 * @longest_travel(), @stops_at) }

// Returns a number of turns after which the pins meet the lift's buckets in the same way again. So
// if the machine is as it was that long ago, it will repeat itself until the gates begin to close.
// There are at least `cost` trips or steps of the lift in that time, to pay for the comparison.
pub fn Wheel.period(self, step_time: Delay, cost: Int) -> Int {
  claim if cost >= 0 { result >= 0 and result * @turn % step_time == 0 }

  // However few the pins, it's no longer than that many steps of the lift and one more meeting.
  claim if cost > 0 { 0 < result and result * @turn <= (cost + @turn) * step_time }

  shared = step_time.gcd(@turn)
  (turns, steps) = (step_time / shared, @turn / shared)
  meetings = cost.ceil_div(max(turns * @pins.size, steps))
  prove turns * @turn == steps * step_time and 0 < steps <= @turn
  prove turns * meetings * @turn == meetings * steps * step_time
  turns * meetings
}

// A place in a run of the wheel. The pins from `at` to `end` are still to come in the turn that
// began at `start`.
pub type Cursor { pub readonly now: Int, start: Int, at: Size, end: Size, until: Int }

pub spec fn Wheel.has(self, cursor: Cursor) -> Bool {
  @has_place(cursor)
    and cursor.now >= 0
    and timetable.is_in_order(@remaining(cursor))
    and every trip in @remaining(cursor) { trip.at >= cursor.now }
}

spec fn Wheel.has_place(self, cursor: Cursor) -> Bool {
  cursor.at <= cursor.end <= @pins.size and cursor.start >= 0 and cursor.start % @turn == 0
}

// Returns the trips that a cursor hasn't come to.
pub spec fn Wheel.remaining(self, cursor: Cursor) -> [Trip] {
  require @has_place(cursor)

  trips_of(@gates, @pins[cursor.at..cursor.end], cursor.start)
    + timetable.trips(@song, @chutes, :all(@timing), cursor.start + @turn, cursor.until)
}

// Returns a cursor for the trips from `from` up to but not including `until`.
pub fn Wheel.cursor(self, from: Int, until: Int) -> Cursor {
  proved require 0 <= from <= until
  claim result.now == from
    and @has(result)
    and @remaining(result) == timetable.trips(@song, @chutes, :all(@timing), from, until)

  start = from - from % @turn
  proof rest_of_turn(self, start, from, until)
  Cursor {
    now: from,
    start,
    at: @pins_before(from - start),
    end: @pins_before(until - start),
    until,
  }
}

// Moves on to the next pin that opens a gate. Returns the time, the chute and how long a marble
// would travel for.
pub inline fn Wheel.next_trip(self, edit cursor: Cursor) -> (Int, ChuteIndex, u32)? {
  proved require @has(cursor)
  claim @has(cursor)
  claim if result is some((at, chute, travel)) {
    @remaining(old cursor) == [Trip { at, chute, travel }] + @remaining(cursor)
      and old cursor.now <= at
      and at == cursor.now
      and travel <= @longest_travel()
  } else {
    @remaining(old cursor).size == 0
      and @remaining(cursor).size == 0
      and cursor.now == old cursor.now
  }

  loop {
    invariant @has_place(cursor) and @remaining(cursor) == @remaining(old cursor)
    invariant cursor.now == old cursor.now

    if cursor.at < cursor.end {
      proof first_pin(@gates, @pins[cursor.at..cursor.end], cursor.start)
      pin = @pins[cursor.at]
      cursor.at += 1
      now = cursor.start + position_of(pin)
      gate = @gates[chute_of(pin)]
      if gate.opens_at <= now < gate.closes_at {
        cursor.now = now
        return (now, chute_of(pin), gate.travel)
      }
    } else {
      if cursor.start + @turn >= cursor.until { return none }
      proof next_turn(cursor.start, @turn)
      cursor.start += @turn
      proof rest_of_turn(self, cursor.start, cursor.start, cursor.until)
      (cursor.at, cursor.end) = (0, @pins_before(cursor.until - cursor.start))
    }
  }
}

// Calls `trip` for each trip from `from` up to but not including `until`, in order.
pub inline fn Wheel.each_trip<E>(
  self,
  from: Int,
  until: Int,
  trip: fn(Int, ChuteIndex, u32) fails E,
) {
  require 0 <= from <= until

  var cursor = @cursor(from, until)
  while @next_trip(edit cursor) is some((now, chute, travel)) { trip(now, chute, travel) }
}

fn Wheel.pins_before(self, position: Int) -> Size {
  claim result == count_before(@pins, position)

  proof pins_are_on_the_wheel(self)
  if position <= 0 { return 0 }
  if position >= @turn { return @pins.size }
  @pins.partition_point(pin => position_of(pin) < position)
}
