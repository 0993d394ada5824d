// A marble's way from a gate back to the distributor. It falls, lands, rolls to the trough at the
// foot of the lift, waits there for a bucket, and rides up.
//
// Every ride is equally long, so a marble comes out at the same time whether it waits before its
// ride or after it. Here it waits after. The whole way is then one ring of counters, which moves on
// a step of the lift at a time, and one counter for the marbles that are waiting.
import ./score { Delay, Hardware, Part, Timing }

pub type Circuit {
  pub readonly step_time: Delay,
  pub readonly next_step_at: Int,
  coming: List<u32>,  // a ring that counts the marbles that are due at each coming step
  cursor: Size,       // the next step's place in the ring
  pub readonly waiting: Size,
  pub readonly marbles: Size,
}
  // The count is of marbles that are really somewhere on the circuit.
  claim @marbles == @coming.sum() + @waiting
  claim @cursor < @coming.size and (@coming.size & (@coming.size - 1)) == 0

// Returns how many marbles are due `steps` after the next step.
pub spec fn Circuit.due(self, steps: Int) -> Int {
  if 0 <= steps < @coming.size { @coming[around(@cursor + steps, @coming.size)] } else { 0 }
}

spec fn around(place: Int, size: Int) -> Int {
  if place < size { place } else { place - size }
}

// Returns the longest travel that the ring has room for.
pub spec fn Circuit.reach(self) -> Int { (@coming.size - 1) * @step_time }

proof fn mask_goes_around(place: Int, size: Size) {
  require 0 <= place < 2 * size, (size & (size - 1)) == 0
  claim (place & (size - 1)) == around(place, size) by bits
}

pub proof fn none_due_if_empty(circuit: Circuit) {
  require circuit.marbles == 0
  claim circuit.waiting == 0 and every steps: Int { circuit.due(steps) == 0 }
}

// Returns how far the wheel turns while a part's marble is away, if it doesn't have to wait for a
// bucket. One that's late by any fraction of a millisecond misses it.
pub fn travel_time(hardware: Hardware, part: Part, timing: Timing) -> Int {
  hundredths = match timing {
    :latest => (part.fall() + part.return_time + part.dawdle) * hardware.crank.fastest
    :earliest => (part.fall() + part.return_time) * hardware.crank.slowest
  }

  hundredths.ceil_div(100) + hardware.ride.round_up(hardware.lift)
}

pub fn Circuit.new(step_time: Delay, longest_travel: Size) -> Circuit {
  claim result.marbles == 0 and result.step_time == step_time and result.reach() >= longest_travel

  // The size is a power of two, and is more steps than a marble can travel for.
  ring_size = 1 << longest_travel.ceil_div(step_time).bit_width()
  Circuit {
    step_time,
    next_step_at: 0,
    coming: List.filled(ring_size, 0),
    cursor: 0,
    waiting: 0,
    marbles: 0,
  }
}

// An empty lift has nothing to do, so a rest of any length costs nothing.
pub fn Circuit.is_due(self, now: Int) -> Bool { @marbles > 0 and @next_step_at <= now }

// Returns whether the same marbles are due the same number of steps from now.
pub fn Circuit.is_like(self, other: Circuit) -> Bool {
  claim if result {
    @waiting == other.waiting and every steps: Int { @due(steps) == other.due(steps) }
  }

  mask = @coming.size - 1
  if @coming.size != other.coming.size { return false }
  if @marbles != other.marbles or @waiting != other.waiting { return false }
  for steps in 0..@coming.size {
    proof mask_goes_around(@cursor + steps, @coming.size)
    if @coming[(@cursor + steps) & mask] != other.coming[(other.cursor + steps) & mask] {
      return false
    }
  }

  true
}

pub fn Circuit.ring_size(self) -> Size { @coming.size }

// Moves the clock on by a whole number of steps, and leaves every marble where it is.
pub fn Circuit.skip(edit self, time: Int) {
  claim identical(self, Circuit { ..old self, next_step_at: @next_step_at })
  claim @next_step_at == old @next_step_at + time

  @next_step_at += time
}

// Lets a marble go. The caller has to have taken every step that's due by `now`.
pub inline fn Circuit.drop(edit self, now: Int, travel: u32) {
  claim @marbles == old @marbles + 1 and @waiting == old @waiting
  claim @step_time == old @step_time and @reach() == old @reach()
  claim @next_step_at
    == if old @marbles > 0 { old @next_step_at } else { (now + 1).round_up(@step_time) }

  // The marble is due at the first step that isn't before the end of its travel.
  claim if @next_step_at > now and travel <= @reach() {
    every steps: Int {
      @due(steps)
        == old @due(steps) + Int(steps == (now + travel - @next_step_at).ceil_div(@step_time))
    }
  }

  if @marbles == 0 { @next_step_at = (now + 1).round_up(@step_time) }
  @marbles += 1
  steps = u32(now + travel - @next_step_at + @step_time - 1) / u32(@step_time)
  prove steps == (now + travel - @next_step_at).ceil_div(@step_time)
  proof if steps < @coming.size { mask_goes_around(@cursor + steps, @coming.size) }
  @coming[(@cursor + steps) & (@coming.size - 1)] += 1
}

// Moves the lift on by a bucket, and returns whether that brought a marble to the distributor.
pub inline fn Circuit.step(edit self) -> Bool {
  claim @marbles == old @marbles - Int(result)
  claim @step_time == old @step_time and @reach() == old @reach()
  claim @next_step_at == old @next_step_at + @step_time
  claim result == (old @waiting + old @due(0) > 0)
  claim @waiting == old @waiting + old @due(0) - Int(result)
  claim every steps: Int {
    if steps >= 0 { @due(steps) == old @due(steps + 1) }
  }

  proof mask_goes_around(@cursor + 1, @coming.size)
  @waiting += replace(edit @coming[@cursor], 0)
  @cursor = (@cursor + 1) & (@coming.size - 1)
  @next_step_at += @step_time

  has_arrived = @waiting > 0
  @waiting -= Int(has_arrived)
  @marbles -= Int(has_arrived)
  has_arrived
}
