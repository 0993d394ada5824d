// Says how deep the chutes have to be for a length of pattern, however the parts are divided.
//
// In each cycle of the pattern, a part's chutes get back the same number of marbles, whether it's
// busy or resting. So what they hold between them swings, and they need room for that.
import ./plan { Chute }
import ./score { Score }
import ./wheel { Wheel }

pub type Swings {
  by_part: List<List<Int>>,  // how many marbles had come up the lift before each of a part's drops
  lifted: Int,               // and by the end
}

// Plays just the first turn, with a chute for each part that never runs dry.
pub fn Swings.new(song: Score) -> Swings {
  opening_times = plan.opening_times(song)
  chutes = List
    .filled_by(song.parts.size, part => {
      pins = song.parts[part].notes.map(note => (note + opening_times[part]) % song.turn)
      Chute { part, stock: 0, pins }
    })
    .filter(chute => chute.pins.size > 0)

  wheel = Wheel.new(song, chutes, :latest)
  var circuit = wheel.circuit(song.hardware.lift)
  var by_part = List.filled(chutes.size, List<Int>()), lifted = 0
  wheel.each_trip(0, song.turn + wheel.all_open_at, (now, chute, travel) => {
    while circuit.is_due(now) { lifted += Int(circuit.step()) }
    circuit.drop(now, travel)
    by_part[chute].push(lifted)
  })

  Swings { by_part, lifted }
}

// Returns how many marbles all the chutes have to be able to hold between them, at the least.
pub fn Swings.least_total_depth(self, length: Int) -> Int {
  @by_part.sum(drops => {
    dropped = List.filled_by(
      @lifted / length + 1,
      cycle => Int(drops.partition_point(lifted => lifted < cycle * length)),
    )

    // As the share grows, the swing falls to its least, and never falls again.
    var share = 0
    while swing(dropped, share + 1) < swing(dropped, share) { share += 1 }
    swing(dropped, share)
  })
}

// `dropped` has a part's drops so far, as each cycle begins, and `share` is its slots.
fn swing(dropped: [Int], share: Int) -> Int {
  var lowest = 0, highest = 0
  for cycle, count in dropped {
    level = cycle * share - count
    (lowest, highest) = (min(lowest, level), max(highest, level))
  }

  highest - lowest
}
