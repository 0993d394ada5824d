// Runs a plan on the simulated machine, and records what goes wrong.
import ./circuit { Circuit }
import ./plan { ChuteIndex, Plan }
import ./score { Score }
import ./wheel { Wheel }

pub type Trouble = empty_drop | overflow
pub data Fault { trouble: Trouble, chute: ChuteIndex, at: Int }

// The fewest and the most marbles that a chute has held.
pub data Extremes { lowest: u32, highest: u32 }

// A marble that reaches a full chute is counted as an overflow and piles up on top, so that the
// run can go on and show how large the chute would have to be.
pub type Machine {
  circuit: Circuit,
  pattern: List<ChuteIndex>,
  slot: Size,
  pub readonly capacity: Int,
  pub readonly stock: Int,
  pub readonly levels: List<u32>,
  pub readonly extremes: List<Extremes>,
  pub readonly trips: Size,
  pub readonly landings: Size,  // each is counted as its marble begins to fall
  pub readonly empty_drops: Size,
  pub readonly overflows: Size,
  pub readonly first_fault: Fault?,
}
  // No marble appears or vanishes.
  claim @levels.sum() + @circuit.marbles == @stock

  // Each pin that has tripped a gate has found it empty, or has a marble that's falling or landed.
  claim @trips == @empty_drops + @landings

  // No chute is over its capacity unless an overflow has been counted.
  claim if @overflows == 0 {
    every level in @levels { level <= @capacity }
  }

// Plays the whole run, and goes on until the last marble is back. If the machine comes back to a
// state that it has been in, the repeats of that stretch are counted and not played.
pub fn simulate(song: Score, plan: Plan) -> Machine {
  // The run ends with every marble in a chute, and a landing for each pin that had a marble.
  claim result.levels.sum() == plan.stock()
    and result.landings == result.trips - result.empty_drops
    and result.capacity == song.hardware.capacity

  wheel = Wheel.new(song, plan.chutes)

  // allow(slow-guard): the chutes are checked once for a whole run
  var machine = Machine.new(song, plan, wheel)
  settled = wheel.settles_at()
  machine.play(wheel, 0, settled)
  state_size = machine.circuit.ring_size() + plan.chutes.size
  period = wheel.period(song.hardware.lift, state_size) * song.turn
  now = machine.play_periods(wheel, settled, period)
  machine.play(wheel, now, wheel.stops_at)
  while machine.circuit.marbles > 0 { machine.step() }
  machine
}

pub fn Machine.new(song: Score, plan: Plan, wheel: Wheel) -> Machine {
  require plan.chutes.all(chute => chute.stock <= song.hardware.capacity)

  Machine {
    circuit: wheel.circuit(song.hardware.lift),
    pattern: plan.pattern,
    slot: 0,
    capacity: song.hardware.capacity,
    stock: plan.stock(),
    levels: plan.chutes.map(chute => u32(chute.stock)),
    extremes: plan.chutes.map(chute => Extremes { lowest: chute.stock, highest: chute.stock }),
    trips: 0,
    landings: 0,
    empty_drops: 0,
    overflows: 0,
    first_fault: none,
  }
}

// Plays the pins from `from` up to but not including `until`, and moves the lift on to then.
fn Machine.play(edit self, wheel: Wheel, from: Int, until: Int) {
  require 0 <= from <= until
  claim @stock == old @stock and @capacity == old @capacity

  var cursor = wheel.cursor(from, until)
  while wheel.next_trip(edit cursor) is some((now, chute, travel)) {
    invariant wheel.has(cursor)

    _ = @trip(now, chute, travel)
  }

  while @circuit.is_due(until) { @step() }
}

// Plays whole periods while every gate is open, and returns the time that it got to. The mark that
// they're compared with is moved less and less often, so that a cycle of any length is found
// (Brent's method).
fn Machine.play_periods(edit self, wheel: Wheel, from: Int, period: Int) -> Int {
  claim @stock == old @stock and @capacity == old @capacity

  if from + period > wheel.all_open_until { return from }
  var mark = copy self, marked_at = from, wait = period, now = from
  while now + period <= wheel.all_open_until {
    @play(wheel, now, now + period)
    now += period
    cycle = now - marked_at
    if @is_like(mark) {
      repeats = (wheel.all_open_until - now) / cycle
      @repeat(mark, repeats, cycle)
      return now + repeats * cycle
    }

    if cycle == wait { (mark, marked_at, wait) = (self, now, 2 * wait) }
  }

  now
}

fn Machine.is_like(self, other: Machine) -> Bool {
  @slot == other.slot and @levels == other.levels and @circuit.is_like(other.circuit)
}

// Counts more of the cycle that has just been played, which began at `start`. They can't bring a
// new extreme or a first fault.
fn Machine.repeat(edit self, start: Machine, repeats: Size, cycle: Int) {
  claim @stock == old @stock and @capacity == old @capacity

  landings = repeats * Size(@landings - start.landings)
  empty_drops = repeats * Size(@empty_drops - start.empty_drops)
  @trips += landings + empty_drops
  @landings += landings
  @empty_drops += empty_drops
  @overflows += repeats * Size(@overflows - start.overflows)
  @circuit.skip(repeats * cycle)
}

// Moves the lift on to `now`, and opens a gate. Returns whether a marble fell.
pub inline fn Machine.trip(edit self, now: Int, chute: ChuteIndex, travel: u32) -> Bool {
  while @circuit.is_due(now) { @step() }
  @open_gate(now, chute, travel)
}

inline fn Machine.open_gate(edit self, now: Int, chute: ChuteIndex, travel: u32) -> Bool {
  // A marble falls only if this chute had one, and otherwise the empty drop is counted.
  claim if old @levels[chute] == 0 {
    @empty_drops == old @empty_drops + 1 and @circuit.marbles == old @circuit.marbles
  } else {
    @empty_drops == old @empty_drops and @levels[chute] == old @levels[chute] - 1
  }

  claim result == (old @levels[chute] > 0)

  @trips += 1
  if @levels[chute] == 0 {
    @empty_drops += 1
    @first_fault = @first_fault else Fault { trouble: :empty_drop, chute, at: now }
    return false
  }

  @levels[chute] -= 1
  @extremes[chute].lowest = min(@extremes[chute].lowest, @levels[chute])
  @landings += 1
  @circuit.drop(now, travel)
  true
}

// Moves the lift on, and sends the marble that it brings, if any, where the pattern says. Whether
// a bucket has a marble is hard to predict, so an empty one adds 0 and takes no branch.
inline fn Machine.step(edit self) {
  now = @circuit.next_step_at
  arrived = u32(@circuit.step())
  chute = @pattern[@slot]
  @slot += arrived
  if @slot == @pattern.size { @slot = 0 }
  level = @levels[chute] + arrived
  @levels[chute] = level
  @extremes[chute].highest = max(@extremes[chute].highest, level)
  if level > @capacity and arrived > 0 {
    @overflows += 1
    @first_fault = @first_fault else Fault { trouble: :overflow, chute, at: now }
  }
}
