// Why a chute that has been down to its spares would run dry without them and one more.
part of stock

proof fn only_spares_can_go(song: Score, plan: Plan, spare: Spare) {
  spec mix = Mix.all(:latest)
  claim if gets_down_to(song, plan, spare) { needs_the_rest(song, plan, spare) }

  prove every index, chute in plan.chutes {
    if chute.stock > spare {
      is_short(
        outcome(song, plan, mix),
        outcome(song, short_by(plan, index, spare + 1), mix),
        index,
        spare + 1,
      )
    }
  } by {
    stays_short(song, plan, mix, index, spare + 1, Int.max_value())
  }
}

// Until it has an empty drop, the poorer machine does the same, with `count` marbles fewer in a
// chute.
spec fn is_short(rich: State, poor: State, chute: Int, count: Int) -> Bool {
  poor.empty_drops > 0
    or (rich.lowest.get(chute) is some(lowest)
      and lowest >= count
      and rich.levels.get(chute) is some(level)
      and level >= count
      and poor.levels == rich.levels.with_item_at(chute, level - count)
      and poor.empty_drops == 0
      and poor.is_built_as(rich)
      and poor.slot == rich.slot
      and poor.bucket == rich.bucket
      and poor.fallen == rich.fallen
      and poor.waiting == rich.waiting)
}

proof fn stays_short(song: Score, plan: Plan, mix: Mix, index: Int, count: Int, now: Int) {
  require 0 <= index < plan.chutes.size, 0 < count <= plan.chutes[index].stock, now >= 0

  spec poorer = short_by(plan, index, count)

  decreases now

  claim is_short(state_at(song, plan, mix, now), state_at(song, poorer, mix, now), index, count)

  if now == 0 {
    // It starts that many short, and the first bucket doesn't change that.
    short_after_lift(
      plain_machine.loaded(song, plan),
      plain_machine.loaded(song, poorer),
      index,
      count,
      0,
    )
  } else {
    rich = state_at(song, plan, mix, now - 1)
    poor = state_at(song, poorer, mix, now - 1)
    trips = timetable.trips_at(song, plan.chutes, mix, now - 1)
    stays_short(song, plan, mix, index, count, now - 1)
    same_trips(song, plan.chutes, poorer.chutes, mix, now - 1)
    short_after_trips(rich, poor, index, count, trips)

    // The same marbles have fallen, so the same ones come back.
    short_after_lift(rich.trip_all(trips), poor.trip_all(trips), index, count, now)
  }
}

proof fn same_trips(song: Score, chutes: [Chute], others: [Chute], mix: Mix, now: Int) {
  require chutes.size == others.size
  require every i, chute in chutes {
    chute.part == others[i].part and chute.pins == others[i].pins
  }

  claim timetable.trips_at(song, chutes, mix, now) == timetable.trips_at(song, others, mix, now)

  if chutes.size > 0 {
    same_trips(song, chutes[..chutes.size - 1], others[..others.size - 1], mix, now)
  }
}

proof fn short_after_trips(rich: State, poor: State, chute: Int, count: Int, trips: [Trip]) {
  require count > 0, is_short(rich, poor, chute, count)
  claim is_short(rich.trip_all(trips), poor.trip_all(trips), chute, count)

  if trips.size > 0 {
    short_after_trips(rich, poor, chute, count, trips[..trips.size - 1])
  }
}

proof fn short_after_lift(rich: State, poor: State, chute: Int, count: Int, now: Int) {
  require count > 0, is_short(rich, poor, chute, count)
  decreases max(now / rich.lift + 1 - rich.bucket, 0)
  claim is_short(rich.lift_until(now), poor.lift_until(now), chute, count)

  if poor.empty_drops == 0 and rich.bucket <= now / rich.lift {
    short_after_lift(rich.step(), poor.step(), chute, count, now)
  }
}
