// A song, and the machine that has to play it. All times are in whole milliseconds.
//
// The crank drives the wheel and the lift, so the clock is the wheel's: a millisecond is how far it
// turns in one at the score's own tempo. Only falls, returns and a gate's reset are in real time.

// These ranges are far beyond any real machine. They keep the counters small, and every time in
// the longest run within an Int.
pub const max_count = 65_535
pub type Count = Int where 1 <= it <= max_count
pub type Delay = Int where 1 <= it <= 3_600_000  // an hour
pub type Dawdle = Int where 0 <= it < 3_600_000
pub const max_turn = 3_600_000_000  // a thousand hours
pub type TurnTime = Int where 1 <= it <= max_turn
pub type Turns = Int where 1 <= it <= 1_000_000_000
pub type Millimeters = Int where 1 <= it <= 1_000_000
pub type Pitch = Int where 0 <= it <= 127  // a MIDI note number, in which 69 is A4

// These are in percents of the tempo.
pub type SlowSpeed = Int where 50 <= it <= 100
pub type FastSpeed = Int where 100 <= it <= 200

// The speed may be anywhere between these, and may change at any moment.
pub data Crank { slowest: SlowSpeed = 100, fastest: FastSpeed = 100 }

pub data Hardware {
  chutes: Count = 24,    // how many chutes there's room for
  capacity: Count = 24,  // how many marbles a chute holds
  slots: Count = 64,     // the longest pattern that the distributor takes
  reset: Delay = 200,    // how long a gate needs between one pin and the next
  lift: Delay = 50,      // the time from one bucket of the lift to the next
  ride: Delay = 2000,    // how long a bucket takes to reach the distributor
  crank: Crank = Crank {},
}

// Returns how far apart a chute's pins have to be, for its gate to reset at the fastest crank.
pub fn Hardware.pin_gap(self) -> Int { (@reset * @crank.fastest).ceil_div(100) }

pub type Drum = kick | snare | hat | tom | block | cymbal
pub type Sound = drum(Drum) | bar(Pitch)

// A drum or a bar, and what it plays.
pub data Part {
  name: Text,
  sound: Sound,
  height: Millimeters,
  return_time: Delay,     // the least that a marble takes to roll from here to the foot of the lift
  dawdle: Dawdle = 0,     // how much longer it may take
  notes: List<Int> = [],  // times from the start of the song, in order and all different
}

pub data Score {
  title: Text = "Untitled",
  hardware: Hardware = Hardware {},
  parts: List<Part>,
  turn: TurnTime,  // the length of the song, which is one turn of the wheel
  turns: Turns = 1,
}

// The two ends of a score's ranges. Every other run lies between them.
pub type Timing =
  | latest    // the longest returns, and the fastest crank throughout
  | earliest  // the shortest returns, and the slowest crank throughout

// Returns how long a marble takes to fall, which is sqrt(2h / g), to the nearest millisecond.
pub fn fall_time(height: Millimeters) -> Delay {
  // Half a millisecond sooner it hasn't fallen that far, and half a millisecond later it has.
  claim distance_fallen(2 * result - 1) <= height * 800_000_000
    and height * 800_000_000 < distance_fallen(2 * result + 1)

  // g is 9.80665 m/s^2. Working in half milliseconds lets the last step round.
  half_milliseconds = (height * 800_000_000 / 980_665).isqrt()
  (half_milliseconds + 1) / 2
}

// This is g * t^2 / 2, in 800-millionths of a millimeter.
spec fn distance_fallen(half_milliseconds: Int) -> Int {
  980_665 * half_milliseconds * half_milliseconds
}

pub fn Part.fall(self) -> Delay { fall_time(@height) }

// Returns how long the wheel turns before the song begins, so that the highest marble that's played
// can land on the first beat.
pub fn Score.lead_in(self) -> Int {
  claim every part in @parts { part.notes.is_empty() or part.fall() <= result }
  claim result == 0 or any part in @parts { not part.notes.is_empty() and part.fall() == result }

  @parts.map(part => if part.notes.is_empty() { 0 } else { Int(part.fall()) }).max() else 0
}

pub fn Score.with_capacity(self, capacity: Count) -> Score {
  Score { ..self, hardware: Hardware { ..@hardware, capacity } }
}

pub fn Score.varies(self) -> Bool {
  @hardware.crank.slowest != @hardware.crank.fastest or @parts.any(part => part.dawdle > 0)
}

pub fn Score.notes_per_turn(self) -> Int { @parts.sum(part => part.notes.size) }

test fall_time {
  1         => 14
  500       => 319
  4903      => 1000
  1_000_000 => 14_281
}

test "a fall takes the time that physics gives" (height: Millimeters) {
  exact = (2.0 * F64(height) / 9806.65).sqrt() * 1000.0
  expect (F64(fall_time(height)) - exact).abs() <= 0.5
}
