// The program wheel, which trips a chute's gate each time that one of its pins comes round.
import ./circuit { Flight }
import ./plan { Chute, ChuteIndex }
import ./score { Score, TurnTime }

data Pin { position: u32, chute: ChuteIndex }

// A gate is unlatched for exactly as many turns as are played.
data Gate { opens_at: Int, closes_at: Int, fall: Int, part: u32, return_time: u32 }

pub type Wheel {
  turn: TurnTime,
  turns: Int,       // with those that the lead-in adds
  pins: List<Pin>,  // in order of position
  gates: List<Gate>,
}

pub fn Wheel.new(song: Score, chutes: [Chute]) -> Wheel {
  opening_times = plan.opening_times(song)
  var pins = List<Pin>(), gates = List<Gate>()
  for index, chute in chutes {
    for position in chute.pins {
      pins.push(Pin { position: u32(position), chute: u16(index) })
    }

    part = song.parts[chute.part]
    opens_at = opening_times[chute.part]
    gates.push(Gate {
      opens_at,
      closes_at: opens_at + song.turns * song.turn,
      fall: part.fall(),
      part: u32(chute.part),
      return_time: u32(part.return_time),
    })
  }

  pins.sort_by_int(pin => pin.position)
  Wheel { turn: song.turn, turns: song.turns + song.lead_in().ceil_div(song.turn), pins, gates }
}

// Calls `trip` each time that a pin opens a gate, in order, with the time, the chute and the
// flight that a marble would make.
pub inline fn Wheel.each_trip<E>(self, trip: fn(Int, ChuteIndex, Flight) fails E) {
  for turn in 0..@turns {
    start = turn * @turn
    for pin in @pins {
      now = start + pin.position
      gate = @gates[pin.chute]
      if gate.opens_at <= now < gate.closes_at {
        flight = Flight {
          lands_at: now + gate.fall,
          part: gate.part,
          return_time: gate.return_time,
        }

        trip(now, pin.chute, flight)
      }
    }
  }
}
