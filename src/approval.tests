import random { Rng }
import ./model
import ./pinning
import ./samples
import ./score { Crank, Hardware, Part, Timing }

// The high bar's marble falls for 681 ms longer than the low one's.
const duet = Score {
  hardware: Hardware { chutes: 3, capacity: 2, slots: 3, reset: 100, lift: 10, ride: 10 },
  parts: [
    Part { name: "low", sound: :bar(60), height: 500, return_time: 10, notes: [0, 1900] },
    Part { name: "high", sound: :bar(72), height: 4903, return_time: 10, notes: [500] },
  ],
  turn: 2000,
  turns: 3,
}

const low = Chute { part: 0, stock: 2, pins: [581, 681] }
const high = Chute { part: 1, stock: 1, pins: [500] }
const unused = Chute { part: 1, stock: 0, pins: [] }

fn verdict(chutes: [Chute], pattern: [u16] = [0, 1, 0], song: Score = duet) -> Text {
  match judge(song, Plan { chutes, pattern }) {
    :approved(_) => "approved"
    :misfit(misfit) => "{misfit}"
    :failed_run(run) => "{run.empty_drops} empty, {run.overflows} over"
  }
}

test "a plan at every limit of the machine is approved" {
  expect verdict([low, high, unused]) == "approved"
}

test "a plan that's past a limit of the machine is refused" {
  expect verdict([low, high, unused, unused]) == "too_many_chutes"
  expect verdict([low, high], [0, 1, 0, 0]) == "too_many_slots"
  expect verdict([low, Chute { ..high, stock: 3 }]) == "overloaded(1)"

  slower = Score { ..duet, hardware: Hardware { ..duet.hardware, reset: 101 } }
  expect verdict([low, high], song: slower) == "gate_too_slow(0)"
  expect verdict([Chute { ..low, pins: [0, 1901] }, high]) == "gate_too_slow(0)"
}

test "a plan for another wheel is refused for that, before any other reason" {
  plan = Plan { chutes: [low, high, unused, unused], pattern: [0], turn: 1999 }
  expect judge(duet, plan) is :misfit(reason) and reason == :wrong_wheel(1999)
}

fn cranked(reset: Int, crank: Crank) -> Score {
  Score { ..duet, hardware: Hardware { ..duet.hardware, reset, crank } }
}

test "gates have to reset at the fastest crank, across the zero mark too" {
  expect verdict([low, high], song: cranked(100, Crank { slowest: 50 })) == "approved"
  expect verdict([low, high], song: cranked(80, Crank { fastest: 125 })) == "approved"

  // That's 100.1 ms of the wheel.
  hasty = cranked(91, Crank { fastest: 110 })
  expect verdict([low, high], song: hasty) == "gate_too_slow(0)"
  expect verdict([Chute { ..low, pins: [0, 1900] }, high], song: hasty) == "gate_too_slow(0)"
  expect verdict([high], song: cranked(1001, Crank { fastest: 200 })) == "wheel_too_short"
}

test "a plan with a late, missing or doubled note is refused" {
  expect verdict([Chute { ..low, pins: [581, 682] }, high]) == "wrong_notes(0)"
  expect verdict([low, unused]) == "wrong_notes(1)"
  expect verdict([low, high, high]) == "wrong_notes(1)"
}

test "an empty drop alone or an overflow alone is enough to refuse a plan" {
  expect verdict([Chute { ..low, stock: 1 }, high]) == "2 empty, 0 over"
  expect verdict([low, high], [0, 1], Score { ..duet, turns: 1 }) == "approved"

  // The low chute is full when the high bar's marble comes, and again when its own last one does.
  expect verdict([low, high], [0], Score { ..duet, turns: 1 }) == "0 empty, 2 over"
}

// A marble falls for 319 ms, and is at the lift after 400 to 600 at the score's own tempo.
const dawdler = Score {
  hardware: Hardware { capacity: 1, lift: 100, ride: 100 },
  parts: [
    Part {
      name: "A4",
      sound: :bar(69),
      height: 500,
      return_time: 81,
      dawdle: 200,
      notes: [0, 600],
    },
  ],
  turn: 2000,
}

test "a plan is refused if just the latest run has an empty drop, or just the earliest overflows" {
  alone = Plan { chutes: [Chute { part: 0, stock: 1, pins: [0, 600] }], pattern: [0] }
  expect judge(dawdler, alone) is :failed_run(late)
    and late.timing == :latest
    and late.empty_drops == 1

  // The first marble goes to the second chute, which is full until its pin comes.
  chutes = [Chute { part: 0, stock: 1, pins: [0] }, Chute { part: 0, stock: 1, pins: [600] }]
  expect judge(dawdler, Plan { chutes, pattern: [1, 0] }) is :failed_run(early)
    and early.timing == :earliest
    and early.first_fault == Fault { trouble: :overflow, chute: 1, at: 500 }
  expect judge(dawdler, Plan { chutes, pattern: [0, 1] }) is :approved(_)
}

// Returns a plan that has the song's notes and about a slot for each, and a stock that may just do.
fn hopeful_plan(song: Score, edit rng: Rng) -> Plan {
  var chutes = List<Chute>(), pattern = List<u16>()
  for part, opens_at in plan.opening_times(song) {
    chutes.append(pinning.chutes_for(song, part, opens_at, 1))
  }

  for index, chute in chutes { pattern.grow_by(chute.pins.size + rng.below(3), u16(index)) }
  rng.shuffle(edit pattern)
  for edit chute in chutes { chute.stock = u16(song.turns * chute.pins.size) }

  var plan = Plan { chutes, pattern }
  for index, extremes in model.run(song, plan, :latest).extremes {
    plan.chutes[index].stock -= u16(extremes.lowest)
  }

  edit stock = plan.chutes[rng.below(plan.chutes.size)].stock
  if stock > 0 and rng.below(4) == 0 { stock -= 1 }
  plan
}

test "on the model, no uneven run of an approved plan fails, and a refused run does" {
  set_time_limit(120s)
  var rng = random.new(1), verdicts = Map<Text, Int>()
  for _ in 0..600 {
    var song = samples.song_that(true, edit rng)
    song.hardware = Hardware { ..song.hardware, chutes: 99, capacity: 99, slots: 99, reset: 1 }
    song.turn += 1
    plan = hopeful_plan(song, edit rng)

    // The fullest chute just fits, or just doesn't.
    fullest = model.run(song, plan, :earliest).extremes.map(extremes => Int(extremes.highest)).max()
    stock = plan.chutes.map(chute => Int(chute.stock)).max()
    song.hardware.capacity = max(max((fullest else 0) - rng.below(2), stock else 0), 1)
    late = model.run(song, plan, :latest)
    early = model.run(song, plan, :earliest)
    match judge(song, plan) {
      :misfit(reason) => panic("the plan fits, but was refused as {reason}")
      :failed_run(run) => {
        verdicts.increment(run.timing.name)
        expected = if late.empty_drops > 0 { late } else { early }
        expect run.timing == if late.empty_drops > 0 { Timing.latest } else { Timing.earliest }
        expect expected.first_fault is some(fault) and run.first_fault == fault
        expect run.extremes == expected.extremes
      }
      :approved(approved) => {
        verdicts.increment("approved")
        expect approved.run.extremes == late.extremes
        expect approved.highest == early.extremes.map(extremes => extremes.highest)
        for _ in 0..3 {
          expect_within(approved, model.run_unevenly(song, plan, edit rng), late.notes)
        }
      }
    }
  }

  expect verdicts.size == 3 and verdicts.all((_, count) => count >= 25)
}

fn expect_within(approved: Approved, uneven: model.Outcome, notes: [(Int, Int)]) {
  expect uneven.first_fault is none
    and uneven.notes == notes
    and uneven.levels == approved.run.levels
  for chute, extremes in uneven.extremes {
    expect approved.run.extremes[chute].lowest <= extremes.lowest
    expect extremes.highest <= approved.highest[chute]
  }
}
