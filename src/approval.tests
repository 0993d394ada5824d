import ./score { Crank, Hardware, Part }

// The high bar's marble falls for 681 ms longer than the low one's.
const duet = Score {
  hardware: Hardware { chutes: 3, capacity: 2, slots: 3, reset: 100, lift: 10, ride: 10 },
  parts: [
    Part { name: "low", sound: :bar(60), height: 500, return_time: 10, notes: [0, 1900] },
    Part { name: "high", sound: :bar(72), height: 4903, return_time: 10, notes: [500] },
  ],
  turn: 2000,
  turns: 3,
}

const low = Chute { part: 0, stock: 2, pins: [581, 681] }
const high = Chute { part: 1, stock: 1, pins: [500] }
const unused = Chute { part: 1, stock: 0, pins: [] }

fn verdict(chutes: [Chute], pattern: [u16] = [0, 1, 0], song: Score = duet) -> Text {
  match judge(song, Plan { chutes, pattern }) {
    :approved(_) => "approved"
    :misfit(misfit) => "{misfit}"
    :failed_run(run) => "{run.empty_drops} empty, {run.overflows} over"
  }
}

test "a plan at every limit of the machine is approved" {
  expect verdict([low, high, unused]) == "approved"
}

test "a plan that's past a limit of the machine is refused" {
  expect verdict([low, high, unused, unused]) == "too_many_chutes"
  expect verdict([low, high], [0, 1, 0, 0]) == "too_many_slots"
  expect verdict([low, Chute { ..high, stock: 3 }]) == "overloaded(1)"

  slower = Score { ..duet, hardware: Hardware { ..duet.hardware, reset: 101 } }
  expect verdict([low, high], song: slower) == "gate_too_slow(0)"
  expect verdict([Chute { ..low, pins: [0, 1901] }, high]) == "gate_too_slow(0)"
}

fn cranked(reset: Int, crank: Crank) -> Score {
  Score { ..duet, hardware: Hardware { ..duet.hardware, reset, crank } }
}

test "gates have to reset at the fastest crank, across the zero mark too" {
  expect verdict([low, high], song: cranked(100, Crank { slowest: 50 })) == "approved"
  expect verdict([low, high], song: cranked(80, Crank { fastest: 125 })) == "approved"

  // That's 100.1 ms of the wheel.
  hasty = cranked(91, Crank { fastest: 110 })
  expect verdict([low, high], song: hasty) == "gate_too_slow(0)"
  expect verdict([Chute { ..low, pins: [0, 1900] }, high], song: hasty) == "gate_too_slow(0)"
  expect verdict([high], song: cranked(1001, Crank { fastest: 200 })) == "wheel_too_short"
}

test "a plan with a late, missing or doubled note is refused" {
  expect verdict([Chute { ..low, pins: [581, 682] }, high]) == "wrong_notes(0)"
  expect verdict([low, unused]) == "wrong_notes(1)"
  expect verdict([low, high, high]) == "wrong_notes(1)"
}

test "an empty drop alone or an overflow alone is enough to refuse a plan" {
  expect verdict([Chute { ..low, stock: 1 }, high]) == "2 empty, 0 over"
  expect verdict([low, high], [0, 1], Score { ..duet, turns: 1 }) == "approved"

  // The low chute is full when the high bar's marble comes, and again when its own last one does.
  expect verdict([low, high], [0], Score { ..duet, turns: 1 }) == "0 empty, 2 over"
}
