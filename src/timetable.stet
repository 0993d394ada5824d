// When a plan's pins trip its gates, put as plainly as possible. This is for the claims, and never
// runs. wheel.stet is proved to keep to it.
part proofs/timetable

import ./plan { Chute }
import ./score { Part, Score, Timing, TurnTime }

// A gate opens at `at`. If a marble falls, it can be back at the distributor `travel` later.
pub spec data Trip { at: Int, chute: Int, travel: Int }

// How the returns and the cranking turn out in a run. All that they change is each marble's travel.
// `each` gives that by the marble's time and chute, whatever the others take, and a travel that's
// missing or out of range stands for the nearest one in range. So every Mix is allowed, and every
// way of rolling and cranking that the score allows is some Mix.
pub spec type Mix = all(Timing) | each(SpecMap<(Int, Int), Int>)

// Returns the trips from `from` up to but not including `until`, in order.
pub spec fn trips(song: Score, chutes: [Chute], mix: Mix, from: Int, until: Int) -> [Trip] {
  decreases max(until - from, 0)
  claim every trip in result { from <= trip.at < until }
  claim is_in_order(result)

  if until <= from { return [] }
  trips(song, chutes, mix, from, until - 1) + trips_at(song, chutes, mix, until - 1)
}

pub spec fn is_in_order(trips: [Trip]) -> Bool {
  every j in 0..trips.size {
    every i in 0..j { trips[i].at <= trips[j].at }
  }
}

// Returns a trip for each pin that's passing an unlatched gate, in the order of the chutes.
pub spec fn trips_at(song: Score, chutes: [Chute], mix: Mix, now: Int) -> [Trip] {
  claim every trip in result { trip.at == now and 0 <= trip.chute < chutes.size }

  last = chutes.last() else return []
  earlier = trips_at(song, chutes[..chutes.size - 1], mix, now)
  part = song.parts.get(last.part) else return earlier
  if not is_in_song(song, now + part.fall()) { return earlier }
  trip = Trip {
    at: now,
    chute: chutes.size - 1,
    travel: mix.travel(song, part, now, chutes.size - 1),
  }

  earlier + last.pins.filter(pin => pin == now % song.turn).map(_ => trip)
}

// A gate is unlatched when its marble would land during the song.
pub spec fn is_in_song(song: Score, time: Int) -> Bool {
  song.lead_in() <= time < song.lead_in() + song.turns * song.turn
}

pub spec fn Mix.travel(self, song: Score, part: Part, at: Int, chute: Int) -> Int {
  match self {
    :all(timing) => travel_of(song, part, timing)
    :each(travels) => min(
      max(travels.get((at, chute)) else 0, travel_of(song, part, :earliest)),
      travel_of(song, part, :latest),
    )
  }
}

// A marble falls and rolls to the lift in real time, and rides for a whole number of buckets. Pins
// and buckets come at whole milliseconds, so a part of one is as bad as all of it.
pub spec fn travel_of(song: Score, part: Part, timing: Timing) -> Int {
  roll = part.return_time + if timing is :latest { part.dawdle } else { 0 }
  speed = if timing is :latest { song.hardware.crank.fastest } else { song.hardware.crank.slowest }
  buckets = song.hardware.ride.ceil_div(song.hardware.lift)
  ((part.fall() + roll) * speed).ceil_div(100) + buckets * song.hardware.lift
}

// Every pin is on the wheel, and every chute is above a part of the song. One that has pins is
// above a part that plays, so its gate is unlatched only once the wheel has started.
pub spec fn are_for(song: Score, chutes: [Chute]) -> Bool {
  every chute in chutes {
    chute.part < song.parts.size
      and (chute.pins.is_empty() or not song.parts[chute.part].notes.is_empty())
      and every pin in chute.pins { 0 <= pin < song.turn }
  }
}

// Returns how many of the marbles that fell in `trips` land on a part at a time.
pub spec fn strikes(song: Score, chutes: [Chute], trips: [Trip], part: Int, time: Int) -> Int {
  claim result >= 0

  trips.count(trip => lands_on(song, chutes, trip, part, time))
}

pub spec fn lands_on(song: Score, chutes: [Chute], trip: Trip, part: Int, time: Int) -> Bool {
  chutes.get(trip.chute) is some(chute)
    and chute.part == part
    and song.parts.get(part) is some(below)
    and trip.at + below.fall() == time
}
