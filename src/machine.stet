// Runs a plan on the simulated machine, and records what goes wrong.
import ./circuit { Circuit }
import ./plain_machine { State, state_at }
import ./plan { ChuteIndex, Plan }
import ./repetition
import ./score { Score, Timing }
import ./timetable { Mix, Trip }
import ./wheel { Wheel }

pub type Trouble = empty_drop | overflow
pub data Fault { trouble: Trouble, chute: ChuteIndex, at: Int }

// The fewest and the most marbles that a chute has held.
pub data Extremes { lowest: u32, highest: u32 }

// A marble that reaches a full chute is counted as an overflow and piles up on top, so that the
// run can go on and show how large the chute would have to be.
pub type Machine {
  circuit: Circuit,
  pattern: List<ChuteIndex>,
  slot: Size,
  pub readonly timing: Timing,
  pub readonly capacity: Int,
  pub readonly stock: Int,
  pub readonly levels: List<u32>,
  pub readonly extremes: List<Extremes>,
  pub readonly trips: Size,
  pub readonly landings: Size,  // each is counted as its marble begins to fall
  pub readonly empty_drops: Size,
  pub readonly overflows: Size,
  pub readonly first_fault: Fault?,
  pub readonly plain: ProofOnly<State>,
}
  // No marble appears or vanishes.
  claim @levels.sum() + @circuit.marbles == @stock

  // Each pin that has tripped a gate has found it empty, or has a marble that's falling or landed.
  claim @trips == @empty_drops + @landings

  // No chute is over its capacity unless an overflow has been counted.
  claim if @overflows == 0 {
    every level in @levels { level <= @capacity }
  }

  // Every marble is where the plain machine has it, and the counts are the same.
  claim @levels == @plain.levels
    and @landings == @plain.fallen.size
    and @empty_drops == @plain.empty_drops
    and @overflows == @plain.overflows
  claim @pattern == @plain.pattern and @slot == @plain.slot and @capacity == @plain.capacity
  claim is_circuit_of(@circuit, @plain)
  claim @extremes.size == @plain.lowest.size
    and every i, extremes in @extremes { extremes.lowest == @plain.lowest[i] }
  claim every method { @is_same_build(old self) }

spec fn Machine.is_same_build(self, other: Machine) -> Bool {
  @stock == other.stock
    and @timing == other.timing
    and @capacity == other.capacity
    and @circuit.reach() == other.circuit.reach()
}

pub spec fn Machine.has_room_for(self, travel: Int) -> Bool { travel <= @circuit.reach() }

// The lift has taken every step that's due by `now`, and none that's due later.
pub spec fn Machine.has_lifted_to(self, now: Int) -> Bool { @plain.bucket == now / @plain.lift + 1 }

spec fn is_circuit_of(circuit: Circuit, plain: State) -> Bool {
  circuit.step_time == plain.lift
    and circuit.waiting == plain.waiting
    and plain.bucket >= 0
    and (circuit.marbles == 0 or circuit.next_step_at == plain.bucket * plain.lift)
    and every bucket: Int {
      if bucket >= plain.bucket { circuit.due(bucket - plain.bucket) == plain.due(bucket) }
    }
}

// Plays the whole run, and goes on until the last marble is back. If the machine comes back to a
// state that it has been in, the repeats of that stretch are counted and not played.
pub fn simulate(song: Score, plan: Plan, timing: Timing) -> Machine {
  spec mix = Mix.all(timing)

  // The run ends with every marble in a chute, and a landing for each pin that had a marble.
  claim result.levels.sum() == plan.stock()
    and result.landings == result.trips - result.empty_drops
    and result.capacity == song.hardware.capacity

  // It's the run that the plain machine has, which plays every turn.
  claim identical(result.plain, plain_machine.outcome(song, plan, mix)) and result.timing == timing

  // No pin is missed, and none is played twice in a turn.
  claim result.trips == song.turns * plan.chutes.sum(chute => chute.pins.size)
  claim timetable.are_for(song, plan.chutes)

  wheel = Wheel.new(song, plan.chutes, timing)

  // allow(slow-guard): the chutes are checked once for a whole run
  var machine = Machine.new(song, plan, wheel)
  settled = wheel.settles_at()
  machine.play(wheel, 0, settled)
  proof plain_machine.plays_by_trips(song, plan, mix, 0, settled)
  state_size = machine.circuit.ring_size() + plan.chutes.size
  period = wheel.period(song.hardware.lift, state_size) * song.turn
  now = machine.play_periods(wheel, proof_only(plan), settled, period)
  machine.play(wheel, now, wheel.stops_at)
  proof plain_machine.plays_by_trips(song, plan, mix, now, wheel.stops_at)
  machine.lift_until(Int.max_value())
  proof plain_machine.runs_down(song, plan, mix, wheel.stops_at)
  proof plain_machine.makes_every_trip(song, plan, mix, Int.max_value())
  proof timetable.each_pin_trips_each_turn(song, plan.chutes, mix, Int.max_value())
  machine
}

pub fn Machine.new(song: Score, plan: Plan, wheel: Wheel) -> Machine {
  require plan.chutes.all(chute => chute.stock <= song.hardware.capacity)
  claim identical(result.plain, state_at(song, plan, :all(wheel.timing), 0))
    and result.stock == plan.stock()
  claim result.has_room_for(wheel.longest_travel()) and result.capacity == song.hardware.capacity
  claim result.timing == wheel.timing

  Machine {
    circuit: wheel.circuit(song.hardware.lift),
    pattern: plan.pattern,
    slot: 0,
    timing: wheel.timing,
    capacity: song.hardware.capacity,
    stock: plan.stock(),
    levels: plan.chutes.map(chute => chute.stock),
    extremes: plan.chutes.map(chute => Extremes { lowest: chute.stock, highest: chute.stock }),
    trips: 0,
    landings: 0,
    empty_drops: 0,
    overflows: 0,
    first_fault: none,
    plain: proof_only(state_at(song, plan, :all(wheel.timing), 0)),
  }
}

pub fn Machine.highest_levels(self) -> List<u32> { @extremes.map(extremes => extremes.highest) }

// Plays the pins from `from` up to but not including `until`, and moves the lift on to then.
fn Machine.play(edit self, wheel: Wheel, from: Int, until: Int) {
  require 0 <= from <= until
  proved require @has_lifted_to(from) and @has_room_for(wheel.longest_travel())
  spec trips = timetable.trips(wheel.song, wheel.chutes, :all(wheel.timing), from, until)
  claim identical(@plain, (old @plain).play(trips).lift_until(until))

  var cursor = wheel.cursor(from, until)
  while wheel.next_trip(edit cursor) is some((now, chute, travel)) {
    invariant wheel.has(cursor) and @has_lifted_to(cursor.now) and @is_same_build(old self)
    invariant identical(@plain.play(wheel.remaining(cursor)), (old @plain).play(trips))

    _ = @trip(now, chute, travel)
  }

  @lift_until(until)
}

// Takes every step of the lift that's due by `now`.
inline fn Machine.lift_until(edit self, now: Int) {
  proved require now >= 0
  claim identical(@plain, (old @plain).lift_until(now))
  claim @circuit.marbles == 0 or @circuit.next_step_at > now

  while @circuit.is_due(now) { @step() }

  proof quotient_bound(now, @plain.lift, @plain.bucket)
  proof if @circuit.marbles == 0 {
    circuit.none_due_if_empty(@circuit)
    plain_machine.lifts_nothing(@plain, now)
  }

  @plain = proof_only(@plain.lift_until(now))
}

// Plays whole periods while every gate is open, and returns the time that it got to. The mark that
// they're compared with is moved less and less often, so that a cycle of any length is found
// (Brent's method).
fn Machine.play_periods(
  edit self,
  wheel: Wheel,
  plan: ProofOnly<Plan>,
  from: Int,
  period: Int,
) -> Int {
  spec song = wheel.song
  spec mix = Mix.all(wheel.timing)
  proved require plan.chutes == wheel.chutes and @has_room_for(wheel.longest_travel())
  proved require from >= song.lead_in() and identical(@plain, state_at(song, plan, mix, from))
  proved require repetition.is_period(song, period) and timetable.are_for(song, plan.chutes)
  claim result >= from and identical(@plain, state_at(song, plan, mix, result))

  if from + period > wheel.all_open_until { return from }
  var mark = copy self, marked_at = from, wait = period, now = from
  while now + period <= wheel.all_open_until {
    invariant from <= marked_at <= now and repetition.is_period(song, now - marked_at)
    invariant identical(@plain, state_at(song, plan, mix, now)) and @is_same_build(old self)
    invariant identical(mark.plain, state_at(song, plan, mix, marked_at))
      and mark.is_same_build(self)

    @play(wheel, now, now + period)
    proof plain_machine.plays_by_trips(song, plan, mix, now, now + period)
    proof repetition.periods_add_up(song, now - marked_at, period)
    now += period
    cycle = now - marked_at
    if @is_like(mark) {
      repeats = (wheel.all_open_until - now) / cycle
      proof repetition.cycle_repeats(song, plan, wheel.timing, marked_at, cycle, repeats)
      proof repetition.no_new_low(song, plan, wheel.timing, marked_at, cycle, now + repeats * cycle)
      @repeat(mark, repeats, cycle, proof_only(state_at(song, plan, mix, now + repeats * cycle)))
      return now + repeats * cycle
    }

    if cycle == wait { (mark, marked_at, wait) = (self, now, 2 * wait) }
  }

  now
}

fn Machine.is_like(self, earlier: Machine) -> Bool {
  claim if result and @plain.bucket >= earlier.plain.bucket {
    repetition.are_alike(earlier.plain, @plain)
  }

  @slot == earlier.slot and @levels == earlier.levels and @circuit.is_like(earlier.circuit)
}

// Counts more of the cycle that has just been played, which began at `start`. They can't bring a
// new extreme or a first fault. `later` is where playing them would have led.
fn Machine.repeat(edit self, start: Machine, repeats: Size, cycle: Int, later: ProofOnly<State>) {
  proved require repetition.is_repeated(start.plain, @plain, later, repeats)
  proved require later.lowest == @plain.lowest
  proved require cycle == (@plain.bucket - start.plain.bucket) * @plain.lift
  claim identical(@plain, later)

  landings = repeats * Size(@landings - start.landings)
  empty_drops = repeats * Size(@empty_drops - start.empty_drops)
  @trips += landings + empty_drops
  @landings += landings
  @empty_drops += empty_drops
  @overflows += repeats * Size(@overflows - start.overflows)
  @circuit.skip(repeats * cycle)
  @plain = later
}

// Moves the lift on to `now`, and opens a gate. Returns whether a marble fell.
pub inline fn Machine.trip(edit self, now: Int, chute: ChuteIndex, travel: u32) -> Bool {
  proved require now >= 0
    and (any before in 0..now + 1 { @has_lifted_to(before) })
    and @has_room_for(travel)
  spec trip = Trip { at: now, chute, travel }
  claim identical(@plain, (old @plain).lift_until(now).trip(trip)) and @has_lifted_to(now)
  claim @plain.fallen == if result { old @plain.fallen + [trip] } else { old @plain.fallen }

  @lift_until(now)
  @open_gate(now, chute, travel)
}

inline fn Machine.open_gate(edit self, now: Int, chute: ChuteIndex, travel: u32) -> Bool {
  // A marble falls only if this chute had one, and otherwise the empty drop is counted.
  claim if old @levels[chute] == 0 {
    @empty_drops == old @empty_drops + 1 and @circuit.marbles == old @circuit.marbles
  } else {
    @empty_drops == old @empty_drops and @levels[chute] == old @levels[chute] - 1
  }

  claim result == (old @levels[chute] > 0)
  proved require now >= 0 and @has_lifted_to(now) and @has_room_for(travel)
  claim identical(@plain, (old @plain).trip(Trip { at: now, chute, travel }))

  proof first_bucket_from(now, travel, @plain.lift)
  @plain = proof_only(@plain.trip(Trip { at: now, chute, travel }))
  @trips += 1
  if @levels[chute] == 0 {
    @empty_drops += 1
    @first_fault = @first_fault else Fault { trouble: :empty_drop, chute, at: now }
    return false
  }

  @levels[chute] -= 1
  @extremes[chute].lowest = min(@extremes[chute].lowest, @levels[chute])
  @landings += 1
  @circuit.drop(now, travel)
  true
}

// Moves the lift on, and sends the marble that it brings, if any, where the pattern says. Whether
// a bucket has a marble is hard to predict, so an empty one adds 0 and takes no branch.
inline fn Machine.step(edit self) {
  proved require @circuit.marbles > 0
  claim identical(@plain, (old @plain).step())

  prove @circuit.due(0) == @plain.due(@plain.bucket)
  @plain = proof_only(@plain.step())
  now = @circuit.next_step_at
  arrived = u32(@circuit.step())
  chute = @pattern[@slot]
  @slot += arrived
  if @slot == @pattern.size { @slot = 0 }
  level = @levels[chute] + arrived
  @levels[chute] = level
  @extremes[chute].highest = max(@extremes[chute].highest, level)
  if level > @capacity and arrived > 0 {
    @overflows += 1
    @first_fault = @first_fault else Fault { trouble: :overflow, chute, at: now }
  }
}

proof fn first_bucket_from(now: Int, travel: Int, lift: Int) {
  require now >= 0, travel >= 0, lift > 0

  spec next = now / lift + 1
  claim now < next * lift < now + 1 + lift and (next * lift) % lift == 0
  claim (now + travel - next * lift).ceil_div(lift) == (now + travel).ceil_div(lift) - next
}
