// A marble's way from a gate back to the distributor. It falls, lands, rolls to the trough at the
// foot of the lift, waits there for a bucket, and rides up.
//
// Every ride is equally long, so a marble comes out at the same time whether it waits before its
// ride or after it. Here it waits after. The whole way is then one ring of counters, which moves on
// a step of the lift at a time, and one counter for the marbles that are waiting.
import ./score { Delay, Hardware, Part }

pub type Circuit {
  step_time: Delay,
  pub readonly next_step_at: Int,
  coming: List<u32>,  // a ring that counts the marbles that are due at each coming step
  cursor: Size,       // the next step's place in the ring
  waiting: Size,
  pub readonly marbles: Size,
}
  // The count is of marbles that are really somewhere on the circuit.
  claim @marbles == @coming.sum() + @waiting

// Returns how long a part's marble is away if it doesn't have to wait for a bucket.
pub fn travel_time(hardware: Hardware, part: Part) -> Int {
  part.fall() + part.return_time + hardware.ride.round_up(hardware.lift)
}

pub fn Circuit.new(step_time: Delay, longest_travel: Size) -> Circuit {
  claim result.marbles == 0

  // The size is a power of two, and is more steps than a marble can travel for.
  ring_size = 1 << longest_travel.ceil_div(step_time).bit_width()
  Circuit {
    step_time,
    next_step_at: 0,
    coming: List.filled(ring_size, 0),
    cursor: 0,
    waiting: 0,
    marbles: 0,
  }
}

// An empty lift has nothing to do, so a rest of any length costs nothing.
pub fn Circuit.is_due(self, now: Int) -> Bool { @marbles > 0 and @next_step_at <= now }

// Returns whether the same marbles are due the same number of steps from now.
pub fn Circuit.is_like(self, other: Circuit) -> Bool {
  mask = @coming.size - 1
  if @marbles != other.marbles or @waiting != other.waiting { return false }
  for steps in 0..@coming.size {
    if @coming[(@cursor + steps) & mask] != other.coming[(other.cursor + steps) & mask] {
      return false
    }
  }

  true
}

pub fn Circuit.ring_size(self) -> Size { @coming.size }

// Moves the clock on by a whole number of steps, and leaves every marble where it is.
pub fn Circuit.skip(edit self, time: Int) {
  claim @marbles == old @marbles

  @next_step_at += time
}

// Lets a marble go. The caller has to have taken every step that's due by `now`.
pub inline fn Circuit.drop(edit self, now: Int, travel: u32) {
  claim @marbles == old @marbles + 1

  if @marbles == 0 { @next_step_at = (now + 1).round_up(@step_time) }
  @marbles += 1
  steps = u32(now + travel - @next_step_at + @step_time - 1) / u32(@step_time)
  @coming[(@cursor + steps) & (@coming.size - 1)] += 1
}

// Moves the lift on by a bucket, and returns whether that brought a marble to the distributor.
pub inline fn Circuit.step(edit self) -> Bool {
  claim @marbles == old @marbles - Int(result)

  @waiting += replace(edit @coming[@cursor], 0)
  @cursor = (@cursor + 1) & (@coming.size - 1)
  @next_step_at += @step_time

  has_arrived = @waiting > 0
  @waiting -= Int(has_arrived)
  @marbles -= Int(has_arrived)
  has_arrived
}
