// A marble's way from a gate back to the distributor. It falls, lands, rolls to the trough at the
// foot of the lift, waits there for a bucket, and rides up.
//
// Time moves on a step of the lift at a time. Once a marble has landed it's like any other, so the
// rest of the way needs only counters.
import ./score { Delay, Hardware }

pub data Flight { lands_at: Int, part: u32, return_time: u32 }

pub type Circuit {
  step_time: Delay,
  next_step: Int,          // step n is at the time n * step_time
  flights: Deque<Flight>,  // in order of landing
  rolling: List<u32>,      // a ring that counts the marbles due at the trough by each coming step
  pub readonly trough: Size,
  buckets: List<u8>,  // a ring with a 1 for each bucket that has a marble
  top_bucket: Size,
  pub readonly marbles: Size,
  pub readonly landings: Size,
}
  // The count is of marbles that are really somewhere on the circuit.
  claim @marbles == @flights.size + @rolling.sum() + @trough + @buckets.sum()

pub fn Circuit.new(hardware: Hardware, longest_return: Delay) -> Circuit {
  claim result.marbles == 0 and result.landings == 0 and result.in_flight() == 0

  // The size is a power of two, and is more steps than a marble can roll for.
  ring_size = 1 << longest_return.ceil_div(hardware.lift).bit_width()
  Circuit {
    step_time: hardware.lift,
    next_step: 0,
    flights: Deque(),
    rolling: List.filled(ring_size, 0),
    trough: 0,
    buckets: List.filled(hardware.ride.ceil_div(hardware.lift), 0),
    top_bucket: 0,
    marbles: 0,
    landings: 0,
  }
}

pub fn Circuit.in_flight(self) -> Size { @flights.size }

pub fn Circuit.next_step_at(self) -> Int { @next_step * @step_time }

// An empty lift has nothing to do, so a rest of any length costs nothing.
pub fn Circuit.is_due(self, now: Int) -> Bool { @marbles > 0 and @next_step_at() <= now }

// Lets a marble go. The caller has to have taken every step that's due by `now`.
pub inline fn Circuit.drop(edit self, now: Int, flight: Flight) {
  claim @marbles == old @marbles + 1
  claim @in_flight() == (old self).in_flight() + 1 and @landings == old @landings

  if @marbles == 0 { @next_step = now / @step_time + 1 }
  @marbles += 1

  // Few marbles are in the air at once, and a new one seldom overtakes many.
  var place = @flights.size
  @flights.push_back(flight)
  while place > 0 and @flights[place - 1].lands_at > flight.lands_at {
    @flights[place] = @flights[place - 1]
    place -= 1
  }

  @flights[place] = flight
}

// Moves the lift on by a bucket, and returns whether that brought a marble to the distributor.
// Calls `strike` for each marble that has landed since the last step, in order.
pub inline fn Circuit.step<E>(edit self, strike: fn(Flight) fails E) -> Bool {
  claim @marbles == old @marbles - if succeeds { Int(result) } else { 0 }
  claim @landings + @in_flight() == old @landings + (old self).in_flight()

  now = @next_step * @step_time
  mask = @rolling.size - 1
  while @flights.first() is some(first) and first.lands_at <= now {
    flight = @flights.pop_front() else panic("there's a first flight")
    @rolling[(flight.lands_at + flight.return_time).ceil_div(@step_time) & mask] += 1
    @landings += 1
    strike(flight)
  }

  @trough += replace(edit @rolling[@next_step & mask], 0)
  @next_step += 1

  // The bucket that empties at the top stands for the one that fills at the foot.
  has_arrived = @buckets[@top_bucket] > 0
  is_loaded = @trough > 0
  @buckets[@top_bucket] = @buckets[@top_bucket] - u8(has_arrived) + u8(is_loaded)
  @trough -= Int(is_loaded)
  @marbles -= Int(has_arrived)
  @top_bucket = if @top_bucket + 1 == @buckets.size { 0 } else { @top_bucket + 1 }
  has_arrived
}
