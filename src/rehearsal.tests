import random
import ./samples
import ./score { Crank, Hardware }

// Plays every drop of both runs, and looks for no period.
fn plain_demand(song: Score, chutes: [Chute], shares: [Int]) -> Demand {
  var demand = Demand.new(shares)
  for timing in Timing.all {
    demand.rewind()
    wheel = Wheel.new(song, chutes, timing)
    var circuit = wheel.circuit(song.hardware.lift), lifted = 0
    wheel.each_trip(0, wheel.stops_at, (now, chute, travel) => {
      while circuit.is_due(now) { lifted += Int(circuit.step()) }
      circuit.drop(now, travel)
      demand.add_drops(chute, lifted, [0])
    })

    demand.finish(lifted + circuit.marbles)
  }

  demand
}

// At half speed, a high part's last marbles are back while the low parts are still dropping theirs.
test "a slow crank brings back no marble from after the end of the song" (seed: u64) {
  var rng = random.new(seed)
  var song = Score { ..samples.song(edit rng), turns: rng.between(20, 150) }
  song.parts[0].height = rng.between(1, 3000)
  song.turns *= each(1, 20)
  song.hardware = Hardware { ..song.hardware, capacity: 65_535, crank: Crank { slowest: 50 } }
  chutes =
    List.filled_by(song.parts.size, part => Chute { part, stock: 0, pins: song.parts[part].notes })
  shares = chutes.map(_ => rng.between(1, 12))

  var candidates = List.filled(1, Demand.new(shares))
  rehearse(song, chutes, edit candidates)
  expect candidates[0] == plain_demand(song, chutes, shares)
}
