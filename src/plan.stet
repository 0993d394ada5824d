// What the maker builds: the chutes, their pins on the wheel, and the distributor's pattern.
import ./score { Score, TurnTime }

// A chute's position in its plan.
pub type ChuteIndex = u16

// How many marbles to load into each chute, beyond its stock.
pub type Spare = Int where 0 <= it <= 100

pub data Chute {
  part: Size,       // the position in the score of the drum or bar that it's above
  stock: u32,       // the marbles that are loaded into it before the run
  pins: List<Int>,  // milliseconds from the wheel's zero mark, in order
}

pub data Plan {
  chutes: List<Chute>,
  pattern: List<ChuteIndex>,  // where each marble from the lift goes, over and over
  turn: TurnTime? = none,     // what the wheel was drilled for, which an old plan file doesn't say
}

pub fn Plan.stock(self) -> Int { @chutes.sum(chute => chute.stock) }

pub fn Plan.with_spares(take self, spare: Spare) -> Plan {
  claim result.pattern == (old self).pattern and result.chutes.size == (old self).chutes.size
  claim result.turn == (old self).turn
  claim every i, chute in (old self).chutes {
    result.chutes[i].stock == chute.stock + spare
      and result.chutes[i].part == chute.part
      and result.chutes[i].pins == chute.pins
  }

  for edit chute in @chutes { chute.stock += u32(spare) }
  self
}

// Returns how long after the wheel starts a part's gates are unlatched. A marble that's dropped
// just then lands on the song's first step. Until then, the pins that pass belong to the end of the
// song. For a part with no notes, which has no pins, the time may be below 0.
pub fn opening_times(song: Score) -> List<Int> {
  lead_in = song.lead_in()
  song.parts.map(part => lead_in - part.fall())
}
