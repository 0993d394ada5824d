import random
import ./model { Outcome }
import ./performance { Performance }
import ./plan { Chute }
import ./samples
import ./score { Crank, Hardware, Part }

fn outcome(song: Score, plan: Plan, timing: Timing = :latest) -> Outcome {
  notes = Performance.new(song, plan, timing).map(flight => (flight.lands_at, Int(flight.part)))
  run = simulate(song, plan, timing)
  expect run.landings == notes.size
  expect notes.map(((time, _)) => time).is_sorted()
  Outcome {
    notes: notes.sorted(),
    levels: run.levels,
    extremes: run.extremes,
    empty_drops: run.empty_drops,
    overflows: run.overflows,
    first_fault: run.first_fault,
  }
}

// A marble falls for 319 ms and rolls for 81, so with the ride it's back after 500.
const one_bar = Score {
  hardware: Hardware { capacity: 1, lift: 100, ride: 100 },
  parts: [Part { name: "A4", sound: :bar(69), height: 500, return_time: 81, notes: [0] }],
  turn: 1000,
}

fn one_chute(pins: [Int]) -> Plan {
  Plan { chutes: [Chute { part: 0, stock: 1, pins }], pattern: [0] }
}

test "a marble that's back just in time plays again" {
  found = outcome(one_bar, one_chute([0, 500]))
  expect found.notes == [(319, 0), (819, 0)] and found.first_fault is none
}

test "a pin that's a millisecond too soon makes no sound" {
  found = outcome(one_bar, one_chute([0, 499]))
  expect found.notes == [(319, 0)]
  expect found.first_fault == Fault { trouble: :empty_drop, chute: 0, at: 499 }
}

test "the crank stretches a fall and a return, but not the ride or the note's time" {
  song = Score {
    ..one_bar,
    hardware: Hardware { ..one_bar.hardware, crank: Crank { slowest: 50, fastest: 125 } },
  }

  expect outcome(song, one_chute([0, 600]), :latest).notes == [(319, 0), (919, 0)]
  expect outcome(song, one_chute([0, 599]), :latest).notes == [(319, 0)]
  expect outcome(song, one_chute([0, 300]), :earliest).notes == [(319, 0), (619, 0)]
  expect outcome(song, one_chute([0, 299]), :earliest).notes == [(319, 0)]
}

test "a marble that's late for a bucket by a hundredth of a millisecond misses it" {
  // It's at the lift after 401 ms, or 405.01 of the wheel.
  var song = one_bar
  song.hardware = Hardware { lift: 5, ride: 5, crank: Crank { fastest: 101 } }
  song.parts[0].dawdle = 1
  expect outcome(song, one_chute([0, 414])).empty_drops == 1
  expect outcome(song, one_chute([0, 415])).empty_drops == 0
}

test "an overflow after the last note is counted" {
  chutes = [Chute { part: 0, stock: 1, pins: [900] }, Chute { part: 0, stock: 1, pins: [] }]
  found = outcome(one_bar, Plan { chutes, pattern: [1] })
  expect found.levels == [0, 2]
  expect found.first_fault == Fault { trouble: :overflow, chute: 1, at: 1400 }
}

test "the machine agrees with one that follows each marble" (seed: u64) {
  var rng = random.new(seed)
  song = samples.song_that(each(false, true), edit rng)
  plan = samples.careless_plan(edit rng, song)
  for timing in Timing.all {
    expect outcome(song, plan, timing) == model.run(song, plan, timing)
  }
}

// Plays every pin, and looks for no cycle.
fn plain_simulate(song: Score, plan: Plan, timing: Timing) -> Machine {
  wheel = Wheel.new(song, plan.chutes, timing)
  var machine = Machine.new(song, plan, wheel)
  machine.play(wheel, 0, wheel.stops_at)
  machine.lift_until(Int.max_value())
  machine
}

fn expect_same_as_plain(song: Score, plan: Plan, timing: Timing) {
  run = simulate(song, plan, timing)
  plain = plain_simulate(song, plan, timing)
  expect run.levels == plain.levels and run.extremes == plain.extremes
  expect run.trips == plain.trips and run.landings == plain.landings
  expect run.empty_drops == plain.empty_drops and run.overflows == plain.overflows
  expect run.first_fault == plain.first_fault
}

test "counting the repeats gives the same run as playing them" (seed: u64) {
  var rng = random.new(seed)
  (varies, timing) = each((false, Timing.latest), (true, Timing.latest), (true, Timing.earliest))
  song = Score { ..samples.song_that(varies, edit rng), turns: rng.between(1, 400) }
  var plan = samples.careless_plan(edit rng, song)
  expect_same_as_plain(song, plan, timing)

  // With a slot for each pin, nothing drifts.
  plan.pattern.clear()
  for index, chute in plan.chutes { plan.pattern.grow_by(chute.pins.size, u16(index)) }
  expect_same_as_plain(song, plan, timing)
}

test "a billion turns are counted" {
  // The one marble is back in time for every other pin.
  song = Score { ..one_bar, turn: 300, turns: 1_000_000_000 }
  run = simulate(song, one_chute([0]), :latest)
  expect run.landings == 500_000_000 and run.empty_drops == 500_000_000
}
