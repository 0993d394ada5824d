type Brief = Int where 1 <= it <= 40

// A marble that's dropped `wait` after the one before.
data Drop { wait: u8, fall: Brief, return_time: Brief }

// Returns the times when marbles reach the distributor.
fn run(drops: [Drop], hardware: Hardware) -> List<Int> {
  travels = drops.map(drop => drop.fall + drop.return_time + hardware.ride.round_up(hardware.lift))
  var circuit = Circuit.new(hardware.lift, travels.max() else 1), arrivals = List<Int>(), now = 0
  for i, drop in drops {
    now += drop.wait
    circuit.record_until(now, edit arrivals)
    circuit.drop(now, u32(travels[i]))
  }

  circuit.record_until(Int.max_value(), edit arrivals)
  arrivals
}

fn Circuit.record_until(edit self, now: Int, edit arrivals: List<Int>) {
  while @is_due(now) {
    step_at = @next_step_at
    if @step() { arrivals.push(step_at) }
  }
}

test "two marbles that reach the lift together take a bucket each" {
  drop = Drop { wait: 0, fall: 7, return_time: 20 }
  expect run([drop, drop], Hardware { lift: 10, ride: 25 }) == [60, 70]
}

test "a marble that arrives just as a bucket does gets it" {
  expect run([Drop { wait: 0, fall: 10, return_time: 20 }], Hardware { lift: 10, ride: 10 }) == [40]
}

test "each marble takes the first free bucket" (drops: List<Drop>, lift: Brief, ride: Brief) {
  var at_trough = List<Int>(), now = 0
  for drop in drops {
    now += drop.wait
    at_trough.push(now + drop.fall + drop.return_time)
  }

  var arrivals = List<Int>(), free_bucket = 0
  for time in at_trough.sorted() {
    boards_at = max(time.round_up(lift), free_bucket)
    free_bucket = boards_at + lift
    arrivals.push(boards_at + ride.round_up(lift))
  }

  expect run(drops, Hardware { lift, ride }) == arrivals
}
