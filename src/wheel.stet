// The program wheel, which trips a chute's gate each time that one of its pins comes round.
import ./circuit { Circuit }
import ./plan { Chute, ChuteIndex }
import ./score { Delay, Score, TurnTime }

data Pin { position: u32, chute: ChuteIndex }

// A gate is unlatched for exactly as many turns as are played.
data Gate { opens_at: Int, closes_at: Int, travel: u32 }

pub type Wheel {
  turn: TurnTime,
  turns: Int,       // with those that the lead-in adds
  pins: List<Pin>,  // in order of position
  gates: List<Gate>,
}

pub fn Wheel.new(song: Score, chutes: [Chute]) -> Wheel {
  opening_times = plan.opening_times(song)
  var pins = List<Pin>(), gates = List<Gate>()
  for index, chute in chutes {
    for position in chute.pins {
      pins.push(Pin { position: u32(position), chute: u16(index) })
    }

    opens_at = opening_times[chute.part]
    gates.push(Gate {
      opens_at,
      closes_at: opens_at + song.turns * song.turn,
      travel: u32(circuit.travel_time(song.hardware, song.parts[chute.part])),
    })
  }

  pins.sort_by_int(pin => pin.position)
  Wheel { turn: song.turn, turns: song.turns + song.lead_in().ceil_div(song.turn), pins, gates }
}

// Returns an empty circuit that has room for the longest way back from any of these gates.
pub fn Wheel.circuit(self, step_time: Delay) -> Circuit {
  Circuit.new(step_time, @gates.map(gate => gate.travel).max() else 0)
}

// Calls `trip` each time that a pin opens a gate, in order, with the time, the chute and how long
// a marble would travel for.
pub inline fn Wheel.each_trip<E>(self, trip: fn(Int, ChuteIndex, u32) fails E) {
  for turn in 0..@turns {
    start = turn * @turn
    for pin in @pins {
      now = start + pin.position
      gate = @gates[pin.chute]
      if gate.opens_at <= now < gate.closes_at { trip(now, pin.chute, gate.travel) }
    }
  }
}
