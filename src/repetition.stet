// Why repeats can be counted and not played: while every gate is open, a machine that's back in a
// state that it has been in does all the same things again. None of this runs.
import ./plain_machine { State, count_due, first_bucket, state_at }
import ./plan { Chute, Plan }
import ./score { Delay, Score, Timing }
import ./timetable { Trip }

// After this time, the pins meet the lift's buckets in the same way again.
pub spec fn is_period(song: Score, time: Int) -> Bool {
  time >= 0 and time % song.turn == 0 and time % song.hardware.lift == 0
}

// The two have the same marbles in the same places, whatever they've counted on the way.
pub spec fn are_alike(early: State, late: State) -> Bool {
  0 <= early.bucket <= late.bucket
    and early.levels == late.levels
    and early.slot == late.slot
    and early.waiting == late.waiting
    and every bucket: Int {
      if bucket >= late.bucket {
        late.due(bucket) == early.due(bucket - (late.bucket - early.bucket))
      }
    }
}

spec data Gain { buckets: Int, landings: Int, empty_drops: Int, overflows: Int }

spec fn gain(from: State, to: State, times: Int) -> Gain {
  Gain {
    buckets: times * (to.bucket - from.bucket),
    landings: times * (to.fallen.size - from.fallen.size),
    empty_drops: times * (to.empty_drops - from.empty_drops),
    overflows: times * (to.overflows - from.overflows),
  }
}

spec fn is_ahead(early: State, late: State, lead: Gain) -> Bool {
  late.is_built_as(early) and are_alike(early, late) and gain(early, late, 1) == lead
}

// From `end` to `later`, what happened from `start` to `end` has happened `repeats` times more.
pub spec fn is_repeated(start: State, end: State, later: State, repeats: Int) -> Bool {
  is_ahead(end, later, gain(start, end, repeats))
}

// The cycle is from `from` to `from + cycle`, and its repeats end before any gate is latched.
pub proof fn cycle_repeats(
  song: Score,
  plan: Plan,
  timing: Timing,
  from: Int,
  cycle: Int,
  repeats: Int,
) {
  spec start = state_at(song, plan, :all(timing), from)
  spec end = state_at(song, plan, :all(timing), from + cycle)

  require is_period(song, cycle), are_alike(start, end), repeats >= 0
  require timetable.are_for(song, plan.chutes)
  require song.lead_in() <= from, from + cycle + repeats * cycle <= song.turns * song.turn
  decreases repeats

  claim is_repeated(
    start,
    end,
    state_at(song, plan, :all(timing), from + cycle + repeats * cycle),
    repeats,
  )
  claim cycle == (end.bucket - start.bucket) * end.lift

  whole_buckets(from, cycle / end.lift, end.lift)
  if repeats > 0 {
    last = from + repeats * cycle
    cycle_repeats(song, plan, timing, from, cycle, repeats - 1)
    stays_ahead(song, plan, timing, from, cycle, gain(start, end, 1), last)
  }
}

pub proof fn periods_add_up(song: Score, first: Int, second: Int) {
  require is_period(song, first), is_period(song, second)
  claim is_period(song, first + second)
}

proof fn whole_buckets(time: Int, buckets: Int, lift: Int) {
  require time >= 0, buckets >= 0, lift > 0
  claim (time + buckets * lift) / lift == time / lift + buckets
  claim (time + buckets * lift) % lift == time % lift
}

proof fn stays_ahead(
  song: Score,
  plan: Plan,
  timing: Timing,
  from: Int,
  cycle: Int,
  lead: Gain,
  now: Int,
) {
  require is_period(song, cycle), cycle == lead.buckets * song.hardware.lift
  require timetable.are_for(song, plan.chutes)
  require song.lead_in() <= from <= now, now + cycle <= song.turns * song.turn
  require is_ahead(
    state_at(song, plan, :all(timing), from),
    state_at(song, plan, :all(timing), from + cycle),
    lead,
  )
  decreases now - from
  claim is_ahead(
    state_at(song, plan, :all(timing), now),
    state_at(song, plan, :all(timing), now + cycle),
    lead,
  )

  if now > from {
    early = state_at(song, plan, :all(timing), now - 1)
    late = state_at(song, plan, :all(timing), now - 1 + cycle)
    trips = timetable.trips_at(song, plan.chutes, :all(timing), now - 1)
    stays_ahead(song, plan, timing, from, cycle, lead, now - 1)
    same_trips(song, plan.chutes, timing, now - 1, cycle)
    ahead_after_trips(early, late, lead, trips)
    ahead_after_lift(early.trip_all(trips), late.trip_all(delayed(trips, cycle)), lead, now)
  }
}

spec fn delayed(trips: [Trip], time: Int) -> [Trip] {
  trips.map(trip => Trip { ..trip, at: trip.at + time })
}

proof fn same_trips(song: Score, chutes: [Chute], timing: Timing, now: Int, cycle: Int) {
  require timetable.are_for(song, chutes)
  require is_period(song, cycle), song.lead_in() <= now, now + cycle < song.turns * song.turn
  claim timetable.trips_at(song, chutes, :all(timing), now + cycle)
    == delayed(timetable.trips_at(song, chutes, :all(timing), now), cycle)

  whole_buckets(now, cycle / song.turn, song.turn)
  if chutes.size > 0 {
    same_trips(song, chutes[..chutes.size - 1], timing, now, cycle)
  }
}

proof fn ahead_after_trips(early: State, late: State, lead: Gain, trips: [Trip]) {
  require is_ahead(early, late, lead)

  spec time = lead.buckets * early.lift
  claim is_ahead(early.trip_all(trips), late.trip_all(delayed(trips, time)), lead)

  if trips.last() is some(last) {
    earlier = trips[..trips.size - 1]
    ahead_after_trips(early, late, lead, earlier)
    prove delayed(trips, time)[..trips.size - 1] == delayed(earlier, time)
    ahead_after_trip(early.trip_all(earlier), late.trip_all(delayed(earlier, time)), lead, last)
  }
}

proof fn ahead_after_trip(early: State, late: State, lead: Gain, trip: Trip) {
  require is_ahead(early, late, lead)

  spec later = Trip { ..trip, at: trip.at + lead.buckets * early.lift }
  claim is_ahead(early.trip(trip), late.trip(later), lead)

  prove first_bucket(later, early.lift) == first_bucket(trip, early.lift) + lead.buckets
}

proof fn ahead_after_lift(early: State, late: State, lead: Gain, now: Int) {
  spec later = now + lead.buckets * early.lift

  require is_ahead(early, late, lead), now >= 0, later <= Int.max_value()
  decreases max(now / early.lift + 1 - early.bucket, 0)

  claim is_ahead(early.lift_until(now), late.lift_until(later), lead)

  whole_buckets(now, lead.buckets, early.lift)
  if early.bucket <= now / early.lift { ahead_after_lift(early.step(), late.step(), lead, now) }
}

// No chute gets lower in the repeats than it had by the end of the cycle.
pub proof fn no_new_low(song: Score, plan: Plan, timing: Timing, from: Int, cycle: Int, now: Int) {
  spec start = state_at(song, plan, :all(timing), from)
  spec end = state_at(song, plan, :all(timing), from + cycle)

  require is_period(song, cycle), cycle > 0, are_alike(start, end)
  require timetable.are_for(song, plan.chutes)
  require song.lead_in() <= from, from + cycle <= now <= song.turns * song.turn
  decreases now - from

  claim state_at(song, plan, :all(timing), now).lowest == end.lowest

  if now > from + cycle {
    earlier = now - 1 - cycle
    trips = timetable.trips_at(song, plan.chutes, :all(timing), earlier)
    no_new_low(song, plan, timing, from, cycle, now - 1)
    cycle_repeats(song, plan, timing, from, cycle, 0)
    stays_ahead(song, plan, timing, from, cycle, gain(start, end, 1), earlier)
    same_trips(song, plan.chutes, timing, earlier, cycle)
    lows_only_fall(song, plan, timing, earlier + 1, now - 1)
    same_lows(
      state_at(song, plan, :all(timing), earlier),
      state_at(song, plan, :all(timing), now - 1),
      trips,
      cycle,
    )
  }
}

spec fn is_as_low(late: State, early: State) -> Bool {
  late.lowest.size == early.lowest.size and every i, low in late.lowest { low <= early.lowest[i] }
}

proof fn trips_lower(state: State, trips: [Trip]) {
  claim is_as_low(state.trip_all(trips), state)

  if trips.size > 0 { trips_lower(state, trips[..trips.size - 1]) }
}

proof fn lows_only_fall(song: Score, plan: Plan, timing: Timing, from: Int, until: Int) {
  require 0 <= from <= until
  decreases until - from
  claim is_as_low(
    state_at(song, plan, :all(timing), until),
    state_at(song, plan, :all(timing), from),
  )

  if from < until {
    lows_only_fall(song, plan, timing, from, until - 1)
    trips_lower(
      state_at(song, plan, :all(timing), until - 1),
      timetable.trips_at(song, plan.chutes, :all(timing), until - 1),
    )
  }
}

proof fn same_lows(early: State, late: State, trips: [Trip], time: Int) {
  require early.levels == late.levels, is_as_low(late, early.trip_all(trips))

  spec after = late.trip_all(delayed(trips, time))
  claim after.lowest == late.lowest and after.levels == early.trip_all(trips).levels

  if trips.last() is some(last) {
    earlier = trips[..trips.size - 1]
    same_lows(early, late, earlier, time)
  }
}
