// Runs a plan on the simulated machine, and records what goes wrong.
import ./circuit { Circuit, Flight }
import ./plan { ChuteIndex, Plan }
import ./score { Score }
import ./wheel { Wheel }

pub type Trouble = empty_drop | overflow
pub data Fault { trouble: Trouble, chute: ChuteIndex, at: Int }

// The fewest and the most marbles that a chute has held.
pub data Extremes { lowest: u32, highest: u32 }

// A marble that reaches a full chute is counted as an overflow and piles up on top, so that the
// run can go on and show how large the chute would have to be.
pub type Machine {
  circuit: Circuit,
  pattern: List<ChuteIndex>,
  slot: Size,
  pub readonly capacity: Int,
  pub readonly stock: Int,
  pub readonly levels: List<u32>,
  pub readonly extremes: List<Extremes>,
  pub readonly trips: Size,
  pub readonly empty_drops: Size,
  pub readonly overflows: Size,
  pub readonly first_fault: Fault?,
}
  // No marble appears or vanishes.
  claim @levels.sum() + @circuit.marbles == @stock

  // Each pin that has tripped a gate has found it empty, or has a marble that's falling or landed.
  claim @trips == @empty_drops + @circuit.in_flight() + @circuit.landings

  // No chute is over its capacity unless an overflow has been counted.
  claim if @overflows == 0 {
    every level in @levels { level <= @capacity }
  }

pub fn Machine.landings(self) -> Size { @circuit.landings }

// Plays the whole run, and goes on until the last marble is back. Calls `strike` for each marble
// that lands, in order.
pub fn perform<E>(song: Score, plan: Plan, strike: fn(Flight) fails E) -> Machine {
  // The run ends with every marble in a chute, and a landing for each pin that had a marble.
  claim if succeeds {
    result.levels.sum() == plan.stock()
      and result.landings() == result.trips - result.empty_drops
      and result.capacity == song.hardware.capacity
  }

  // allow(slow-guard): the chutes are checked once for a whole run
  var machine = Machine.new(song, plan)
  Wheel.new(song, plan.chutes).each_trip((now, chute, flight) => {
    while machine.circuit.is_due(now) { machine.step(strike) }
    machine.trip(now, chute, flight)
  })

  while machine.circuit.marbles > 0 { machine.step(strike) }
  machine
}

pub fn simulate(song: Score, plan: Plan) -> Machine {
  perform(song, plan, _ => {})
}

fn Machine.new(song: Score, plan: Plan) -> Machine {
  require plan.chutes.all(chute => chute.stock <= song.hardware.capacity)

  Machine {
    circuit: Circuit.new(song.hardware, song.longest_return()),
    pattern: plan.pattern,
    slot: 0,
    capacity: song.hardware.capacity,
    stock: plan.stock(),
    levels: plan.chutes.map(chute => u32(chute.stock)),
    extremes: plan.chutes.map(chute => Extremes { lowest: chute.stock, highest: chute.stock }),
    trips: 0,
    empty_drops: 0,
    overflows: 0,
    first_fault: none,
  }
}

inline fn Machine.trip(edit self, now: Int, chute: ChuteIndex, flight: Flight) {
  // A marble falls only if this chute had one, and otherwise the empty drop is counted.
  claim if old @levels[chute] == 0 {
    @empty_drops == old @empty_drops + 1 and @circuit.marbles == old @circuit.marbles
  } else {
    @empty_drops == old @empty_drops and @levels[chute] == old @levels[chute] - 1
  }

  @trips += 1
  if @levels[chute] == 0 {
    @empty_drops += 1
    @first_fault = @first_fault else Fault { trouble: :empty_drop, chute, at: now }
    return
  }

  @levels[chute] -= 1
  @extremes[chute].lowest = min(@extremes[chute].lowest, @levels[chute])
  @circuit.drop(now, flight)
}

// Moves the lift on, and sends the marble that it brings, if any, where the pattern says.
inline fn Machine.step<E>(edit self, strike: fn(Flight) fails E) {
  now = @circuit.next_step_at()
  if not @circuit.step(strike) { return }

  chute = @pattern[@slot]
  @slot = if @slot + 1 == @pattern.size { 0 } else { @slot + 1 }
  @levels[chute] += 1
  @extremes[chute].highest = max(@extremes[chute].highest, @levels[chute])
  if @levels[chute] > @capacity {
    @overflows += 1
    @first_fault = @first_fault else Fault { trouble: :overflow, chute, at: now }
  }
}
