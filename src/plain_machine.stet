// The machine with no shortcuts: it plays every millisecond, and remembers every marble that has
// fallen. This is for the claims, and never runs. machine.stet is proved to agree with it.
part proofs/plain_machine

import ./plan { Plan }
import ./score { Delay, Score }
import ./timetable { Mix, Trip }

pub spec data State {
  lift: Delay,
  capacity: Int,
  pattern: List<Int>,
  levels: List<Int>,
  lowest: List<Int>,  // the fewest marbles that each chute has held
  slot: Int = 0,
  bucket: Int = 0,          // the next one, which reaches the distributor at `bucket * lift`
  fallen: List<Trip> = [],  // each trip that let a marble go
  waiting: Int = 0,         // the marbles that would be back by now, if each had had a bucket
  empty_drops: Int = 0,
  overflows: Int = 0,
}

pub spec fn State.is_built_as(self, other: State) -> Bool {
  @lift == other.lift and @capacity == other.capacity and @pattern == other.pattern
}

// Returns how many marbles land on a part at a time, in the whole run.
pub spec fn landings_at(song: Score, plan: Plan, mix: Mix, part: Int, time: Int) -> Int {
  timetable.strikes(song, plan.chutes, outcome(song, plan, mix).fallen, part, time)
}

// Returns the state when every marble is long since back.
pub spec fn outcome(song: Score, plan: Plan, mix: Mix) -> State {
  state_at(song, plan, mix, Int.max_value())
}

// Returns the state at a time, after any bucket that comes then, and before any pin.
pub spec fn state_at(song: Score, plan: Plan, mix: Mix, now: Int) -> State {
  decreases max(now, 0)
  claim result.is_built_as(loaded(song, plan)) and result.bucket == max(now, 0) / result.lift + 1
  claim result.lowest.size == plan.chutes.size

  if now <= 0 { return loaded(song, plan).lift_until(0) }
  trips = timetable.trips_at(song, plan.chutes, mix, now - 1)
  state_at(song, plan, mix, now - 1).trip_all(trips).lift_until(now)
}

pub spec fn loaded(song: Score, plan: Plan) -> State {
  State {
    lift: song.hardware.lift,
    capacity: song.hardware.capacity,
    pattern: plan.pattern,
    levels: plan.chutes.map(chute => Int(chute.stock)),
    lowest: plan.chutes.map(chute => Int(chute.stock)),
  }
}

pub spec fn State.trip_all(self, trips: [Trip]) -> State {
  claim result.is_built_as(self) and result.bucket == @bucket
  claim result.lowest.size == @lowest.size

  last = trips.last() else return self
  @trip_all(trips[..trips.size - 1]).trip(last)
}

// A gate opens, and a marble falls if its chute has one.
pub spec fn State.trip(self, trip: Trip) -> State {
  if @levels.get(trip.chute) is some(level) and level > 0 {
    State {
      ..self,
      levels: @levels.with_item_at(trip.chute, level - 1),
      lowest: lowered(@lowest, trip.chute, level - 1),
      fallen: @fallen + [trip],
    }
  } else {
    State { ..self, empty_drops: @empty_drops + 1 }
  }
}

spec fn lowered(lowest: [Int], chute: Int, level: Int) -> [Int] {
  if lowest.get(chute) is some(was) { lowest.with_item_at(chute, min(was, level)) } else { lowest }
}

pub spec fn State.lift_until(self, now: Int) -> State {
  decreases max(now / @lift + 1 - @bucket, 0)
  claim result.is_built_as(self) and result.bucket == max(@bucket, now / @lift + 1)
  claim result.fallen == @fallen and result.lowest == @lowest and result.empty_drops == @empty_drops

  if @bucket > now / @lift { self } else { @step().lift_until(now) }
}

// A bucket comes. If a marble is ready for it, that goes where the pattern says.
pub spec fn State.step(self) -> State {
  claim result.is_built_as(self) and result.bucket == @bucket + 1

  ready = @waiting + @due(@bucket)
  if ready > 0 and @pattern.get(@slot) is some(chute) and @levels.get(chute) is some(level) {
    return State {
      ..self,
      levels: @levels.with_item_at(chute, level + 1),
      slot: if @slot + 1 == @pattern.size { 0 } else { @slot + 1 },
      bucket: @bucket + 1,
      waiting: ready - 1,
      overflows: @overflows + Int(level >= @capacity),
    }
  }

  State { ..self, bucket: @bucket + 1, waiting: ready }
}

// Returns how many marbles could come back in this bucket, and in none before it.
pub spec fn State.due(self, bucket: Int) -> Int { count_due(@fallen, @lift, bucket) }

pub spec fn count_due(fallen: [Trip], lift: Delay, bucket: Int) -> Int {
  fallen.count(trip => first_bucket(trip, lift) == bucket)
}

pub spec fn first_bucket(trip: Trip, lift: Delay) -> Int { (trip.at + trip.travel).ceil_div(lift) }
