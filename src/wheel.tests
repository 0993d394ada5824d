import ./score { Part }

// These fall for 319 ms and 1000 ms, so the low one's gate is unlatched 681 ms after the start.
const low = Part { name: "low", sound: :bar(60), height: 500, return_time: 1, notes: [0] }
const high = Part { name: "high", sound: :bar(72), height: 4903, return_time: 1, notes: [0] }

fn trips(song: Score, chutes: [Chute]) -> List<(Int, ChuteIndex, Int)> {
  var found = List<(Int, ChuteIndex, Int)>()
  wheel = Wheel.new(song, chutes, :latest)
  wheel.each_trip(0, wheel.stops_at, (now, chute, travel) => {
    // After its landing, a marble rolls for 1 ms and rides for 2 s.
    found.push((now, chute, now + travel - 2001))
  })

  found
}

test "a pin that passes before its gate is unlatched plays at the end instead" {
  song = Score { parts: [low, high], turn: 2000, turns: 2 }
  chutes = [Chute { part: 0, stock: 0, pins: [680, 681] }, Chute { part: 1, stock: 0, pins: [0] }]
  expect trips(song, chutes) == [
    (0, 1, 1000),
    (681, 0, 1000),
    (2000, 1, 3000),
    (2680, 0, 2999),
    (2681, 0, 3000),
    (4680, 0, 4999),
  ]
}

test "a wheel may turn several times before a gate is unlatched" {
  song = Score { parts: [low, high], turn: 100, turns: 2 }
  expect trips(song, [Chute { part: 0, stock: 0, pins: [81] }]) == [(681, 0, 1000), (781, 0, 1100)]
}
