// Why the plain machine can go from one trip to the next, without the milliseconds between.
part of plain_machine

// Moves the lift on to each trip, and makes it.
pub spec fn State.play(self, trips: [Trip]) -> State {
  claim result.lift == @lift

  first = trips.first() else return self
  @lift_until(first.at).trip(first).play(trips[1..])
}

pub proof fn lifts_join(state: State, first: Int, second: Int) {
  require 0 <= first <= second
  decreases max(first / state.lift + 1 - state.bucket, 0)
  claim identical(state.lift_until(first).lift_until(second), state.lift_until(second))

  if state.bucket <= first / state.lift { lifts_join(state.step(), first, second) }
}

// With no marble on its way back, the buckets change nothing.
pub proof fn lifts_nothing(state: State, now: Int) {
  require state.waiting == 0, state.bucket >= 0, 0 <= now <= Int.max_value()
  require every bucket: Int {
    if bucket >= state.bucket { state.due(bucket) == 0 }
  }

  decreases max(now / state.lift + 1 - state.bucket, 0)
  claim identical(state.lift_until(now), State {
    ..state,
    bucket: max(state.bucket, now / state.lift + 1),
  })

  if state.bucket <= now / state.lift { lifts_nothing(state.step(), now) }
}

pub proof fn plays_join(state: State, first: [Trip], second: [Trip]) {
  decreases first.size
  claim identical(state.play(first + second), state.play(first).play(second))

  if first.size > 0 {
    plays_join(state.lift_until(first[0].at).trip(first[0]), first[1..], second)
  }
}

proof fn plays_a_moment(state: State, trips: [Trip], now: Int) {
  require now >= 0, every trip in trips { trip.at == now }
  decreases trips.size
  claim identical(state.play(trips).lift_until(now), state.lift_until(now).trip_all(trips))

  if trips.last() is some(last) {
    plays_a_moment(state, trips[..trips.size - 1], now)
    plays_join(state, trips[..trips.size - 1], [last])
  }
}

pub proof fn plays_by_trips(song: Score, plan: Plan, mix: Mix, from: Int, until: Int) {
  require 0 <= from <= until
  decreases until - from
  claim identical(
    state_at(song, plan, mix, from)
      .play(timetable.trips(song, plan.chutes, mix, from, until))
      .lift_until(until),
    state_at(song, plan, mix, until),
  )

  if from < until {
    start = state_at(song, plan, mix, from)
    earlier = timetable.trips(song, plan.chutes, mix, from, until - 1)
    latest = timetable.trips_at(song, plan.chutes, mix, until - 1)
    plays_by_trips(song, plan, mix, from, until - 1)
    plays_join(start, earlier, latest)
    plays_a_moment(start.play(earlier), latest, until - 1)
    lifts_join(start.play(earlier).play(latest), until - 1, until)
  }
}

// Once every gate is latched, only the lift moves.
pub proof fn runs_down(song: Score, plan: Plan, mix: Mix, stops_at: Int) {
  require stops_at == song.lead_in() + song.turns * song.turn
  claim identical(
    state_at(song, plan, mix, stops_at).lift_until(Int.max_value()),
    outcome(song, plan, mix),
  )

  timetable.no_trips_after(song, plan.chutes, mix, stops_at, Int.max_value())
  plays_by_trips(song, plan, mix, stops_at, Int.max_value())
}

proof fn trips_fall_or_not(state: State, trips: [Trip]) {
  spec after = state.trip_all(trips)
  claim after.fallen.size + after.empty_drops == state.fallen.size + state.empty_drops + trips.size
  claim after.empty_drops >= state.empty_drops
  claim if after.empty_drops == state.empty_drops { after.fallen == state.fallen + trips }

  if trips.size > 0 { trips_fall_or_not(state, trips[..trips.size - 1]) }
}

// Each trip in the timetable is an empty drop or lets a marble fall.
pub proof fn makes_every_trip(song: Score, plan: Plan, mix: Mix, now: Int) {
  spec state = state_at(song, plan, mix, now)
  spec trips = timetable.trips(song, plan.chutes, mix, 0, now)

  decreases max(now, 0)

  claim state.empty_drops >= 0 and state.fallen.size + state.empty_drops == trips.size
  claim if state.empty_drops == 0 { state.fallen == trips }

  if now > 0 {
    makes_every_trip(song, plan, mix, now - 1)
    trips_fall_or_not(
      state_at(song, plan, mix, now - 1),
      timetable.trips_at(song, plan.chutes, mix, now - 1),
    )
  }
}

pub proof fn keeps_the_fallen(state: State, trips: [Trip]) {
  decreases trips.size
  claim state.fallen.is_prefix_of(state.play(trips).fallen)

  if trips.first() is some(first) {
    keeps_the_fallen(state.lift_until(first.at).trip(first), trips[1..])
  }
}
