// Why two runs are enough for every mix of returns and cranking. Until a drop is empty, the same
// marbles fall in every run, and the distributor deals them in the same order. So a chute's level
// depends only on how many have come up the lift, and sooner marbles never make that fewer. None of
// this runs.
import ./plain_machine { State, first_bucket, loaded, outcome, state_at }
import ./plan { Chute, Plan }
import ./score { Delay, Part, Score, Timing }
import ./timetable { Mix, Trip }

pub spec fn is_clean(run: State) -> Bool { run.empty_drops == 0 and run.overflows == 0 }

// No chute has been lower in this run than in the other.
pub spec fn is_no_lower(run: State, other: State) -> Bool {
  run.lowest.size == other.lowest.size and every i, low in run.lowest { low >= other.lowest[i] }
}

// `soonest` is the run that was tried for overflows, which is the only one if nothing varies.
pub proof fn lies_between(song: Score, plan: Plan, soonest: Timing, mix: Mix) {
  spec late = outcome(song, plan, :all(:latest))
  spec run = outcome(song, plan, mix)

  require is_within_capacity(loaded(song, plan)), soonest is :earliest or not song.varies()
  require late.empty_drops == 0, outcome(song, plan, :all(soonest)).overflows == 0
  require late.levels.sum() == loaded(song, plan).levels.sum()

  claim is_clean(run) and is_no_lower(run, late) and run.levels == late.levels

  stays_behind(song, plan, :all(:latest), mix, Int.max_value())
  stays_behind(song, plan, mix, :all(soonest), Int.max_value())
  ends_alike(loaded(song, plan), late, run)
}

pub spec fn is_within_capacity(state: State) -> Bool {
  every level in state.levels { level <= state.capacity }
}

spec fn due_before(fallen: [Trip], lift: Delay, bucket: Int) -> Int {
  claim 0 <= result <= fallen.size

  fallen.count(trip => first_bucket(trip, lift) < bucket)
}

// Returns how many marbles have come up the lift.
spec fn lifted(state: State) -> Int {
  due_before(state.fallen, state.lift, state.bucket) - state.waiting
}

spec fn slot_after(pattern: [Int], marbles: Int) -> Int {
  decreases max(marbles, 0)

  if marbles <= 0 { return 0 }
  next = slot_after(pattern, marbles - 1) + 1
  if next == pattern.size { 0 } else { next }
}

// Returns how many of the first `marbles` to come up go to a chute.
spec fn refills(pattern: [Int], marbles: Int, chute: Int) -> Int {
  decreases max(marbles, 0)

  if marbles <= 0 { return 0 }
  is_refill = pattern.get(slot_after(pattern, marbles - 1)) is some(to) and to == chute
  refills(pattern, marbles - 1, chute) + Int(is_refill)
}

spec fn drops(fallen: [Trip], chute: Int) -> Int { fallen.count(trip => trip.chute == chute) }

// Each chute has what it started with and has been dealt, less what it has dropped.
spec fn adds_up(start: State, state: State) -> Bool {
  state.is_built_as(start)
    and state.waiting >= 0
    and state.empty_drops >= 0
    and state.overflows >= 0
    and (state.overflows > 0 or is_within_capacity(state))
    and lifted(state) >= 0
    and state.slot == slot_after(start.pattern, lifted(state))
    and state.levels.sum() == start.levels.sum() + lifted(state) - state.fallen.size
    and state.levels.size == start.levels.size
    and state.lowest.size == start.levels.size
    and every chute in 0..start.levels.size {
      state.levels[chute]
        == start.levels[chute]
          + refills(start.pattern, lifted(state), chute)
          - drops(state.fallen, chute)
    }
}

proof fn adds_up_after_step(start: State, state: State) {
  require adds_up(start, state)

  spec is_dealt = state.waiting + state.due(state.bucket) > 0
    and state.pattern.get(state.slot) is some(chute)
    and 0 <= chute < state.levels.size
  claim lifted(state.step()) == lifted(state) + Int(is_dealt)
  claim adds_up(start, state.step())
}

proof fn adds_up_after_trip(start: State, state: State, trip: Trip) {
  require adds_up(start, state), first_bucket(trip, state.lift) >= state.bucket
  claim lifted(state.trip(trip)) == lifted(state)
  claim adds_up(start, state.trip(trip))
}

// The two have the same drops, and no marble of `late` can be back before it can in `soon`.
spec fn are_no_sooner(late: [Trip], soon: [Trip]) -> Bool {
  late.size == soon.size and every i in 0..late.size { is_no_sooner(late[i], soon[i]) }
}

spec fn is_no_sooner(late: Trip, soon: Trip) -> Bool {
  late.at == soon.at and late.chute == soon.chute and late.travel >= soon.travel > 0
}

proof fn fewer_are_due(late: [Trip], soon: [Trip], lift: Delay, bucket: Int) {
  require are_no_sooner(late, soon)
  claim due_before(late, lift, bucket) <= due_before(soon, lift, bucket)

  if late.size > 0 {
    last = late.size - 1
    fewer_are_due(late[..last], soon[..last], lift, bucket)
  }
}

proof fn same_drops(late: [Trip], soon: [Trip], chute: Int) {
  require are_no_sooner(late, soon)
  claim drops(late, chute) == drops(soon, chute)

  if late.size > 0 {
    same_drops(late[..late.size - 1], soon[..late.size - 1], chute)
  }
}

spec fn has_lifted_no_more(start: State, late: State, soon: State) -> Bool {
  adds_up(start, late)
    and adds_up(start, soon)
    and are_no_sooner(late.fallen, soon.fallen)
    and lifted(late) <= lifted(soon)
}

proof fn holds_no_more(start: State, late: State, soon: State, chute: Int) {
  require has_lifted_no_more(start, late, soon), 0 <= chute < start.levels.size
  claim late.levels[chute] <= soon.levels[chute]

  // It has dropped as many in both.
  same_drops(late.fallen, soon.fallen, chute)

  // And it has been dealt no more.
  prove refills(start.pattern, lifted(late), chute) <= refills(start.pattern, lifted(soon), chute)
}

// Once every marble is back in the later run, they all are in the other, and in the same chutes.
proof fn ends_alike(start: State, late: State, soon: State) {
  require has_lifted_no_more(start, late, soon), late.levels.sum() == start.levels.sum()
  claim soon.levels == late.levels

  prove every chute in 0..start.levels.size { soon.levels[chute] == late.levels[chute] } by {
    same_drops(late.fallen, soon.fallen, chute)
  }
}

// Until the later run has an empty drop, the sooner one has none, and is the first to overflow.
spec fn is_behind(start: State, late: State, soon: State) -> Bool {
  late.empty_drops > 0
    or (has_lifted_no_more(start, late, soon)
      and late.bucket == soon.bucket
      and soon.empty_drops == 0
      and is_no_lower(soon, late)
      and (late.overflows == 0 or soon.overflows > 0))
}

proof fn behind_after_step(start: State, late: State, soon: State) {
  require is_behind(start, late, soon), late.empty_drops <= 0
  claim is_behind(start, late.step(), soon.step())

  adds_up_after_step(start, late)
  adds_up_after_step(start, soon)
  fewer_are_due(late.fallen, soon.fallen, late.lift, late.bucket + 1)
  if late.pattern.get(late.slot) is some(chute) and 0 <= chute < start.levels.size {
    holds_no_more(start, late.step(), soon.step(), chute)
  }
}

proof fn behind_after_lift(start: State, late: State, soon: State, now: Int) {
  require is_behind(start, late, soon)
  decreases max(now / late.lift + 1 - late.bucket, 0)
  claim is_behind(start, late.lift_until(now), soon.lift_until(now))

  if late.empty_drops <= 0 and late.bucket <= now / late.lift {
    behind_after_step(start, late, soon)
    behind_after_lift(start, late.step(), soon.step(), now)
  }
}

proof fn behind_after_trip(start: State, late: State, soon: State, slow: Trip, quick: Trip) {
  require is_behind(start, late, soon), is_no_sooner(slow, quick)
  require slow.at >= 0, late.bucket == slow.at / late.lift + 1
  claim is_behind(start, late.trip(slow), soon.trip(quick))

  if late.empty_drops <= 0 and 0 <= slow.chute < start.levels.size {
    prove first_bucket(quick, late.lift) >= late.bucket
    adds_up_after_trip(start, late, slow)
    adds_up_after_trip(start, soon, quick)
    holds_no_more(start, late, soon, slow.chute)
  }
}

proof fn behind_after_trips(
  start: State,
  late: State,
  soon: State,
  slow: [Trip],
  quick: [Trip],
  now: Int,
) {
  require is_behind(start, late, soon), are_no_sooner(slow, quick)
  require now >= 0, late.bucket == now / late.lift + 1, every trip in slow { trip.at == now }
  decreases slow.size
  claim is_behind(start, late.trip_all(slow), soon.trip_all(quick))

  if slow.size > 0 {
    last = slow.size - 1
    behind_after_trips(start, late, soon, slow[..last], quick[..last], now)
    behind_after_trip(
      start,
      late.trip_all(slow[..last]),
      soon.trip_all(quick[..last]),
      slow[last],
      quick[last],
    )
  }
}

spec fn are_in_order(song: Score, late: Mix, soon: Mix) -> Bool {
  late is :all(:latest) or soon is :all(:earliest) or not song.varies()
}

proof fn trips_are_no_sooner(song: Score, chutes: [Chute], late: Mix, soon: Mix, now: Int) {
  require are_in_order(song, late, soon)
  claim are_no_sooner(
    timetable.trips_at(song, chutes, late, now),
    timetable.trips_at(song, chutes, soon, now),
  )

  if chutes.last() is some(last) {
    trips_are_no_sooner(song, chutes[..chutes.size - 1], late, soon, now)
  }
}

proof fn stays_behind(song: Score, plan: Plan, late: Mix, soon: Mix, now: Int) {
  spec start = loaded(song, plan)

  require are_in_order(song, late, soon), is_within_capacity(start), now >= 0
  decreases now

  claim is_behind(start, state_at(song, plan, late, now), state_at(song, plan, soon, now))

  if now == 0 {
    // Both runs start alike.
    behind_after_lift(start, start, start, 0)
  } else {
    behind = state_at(song, plan, late, now - 1)
    ahead = state_at(song, plan, soon, now - 1)
    slow = timetable.trips_at(song, plan.chutes, late, now - 1)
    quick = timetable.trips_at(song, plan.chutes, soon, now - 1)
    stays_behind(song, plan, late, soon, now - 1)
    trips_are_no_sooner(song, plan.chutes, late, soon, now - 1)
    behind_after_trips(start, behind, ahead, slow, quick, now - 1)

    // The same marbles have fallen, so the later run has no more ready for any bucket.
    behind_after_lift(start, behind.trip_all(slow), ahead.trip_all(quick), now)
  }
}
