type Brief = Int where 1 <= it <= 40

// A marble that's dropped `wait` after the one before.
data Drop { wait: u8, fall: Brief, return_time: Brief }

data Times { landings: List<Int> = [], arrivals: List<Int> = [] }

fn run(drops: [Drop], hardware: Hardware) -> Times {
  longest_return = drops.map(drop => drop.return_time).max() else 1
  var circuit = Circuit.new(hardware, longest_return), times = Times {}, now = 0
  for drop in drops {
    now += drop.wait
    circuit.record_until(now, edit times)
    circuit.drop(now, Flight {
      lands_at: now + drop.fall,
      part: 0,
      return_time: u32(drop.return_time),
    })
  }

  circuit.record_until(Int.max_value(), edit times)
  times
}

fn Circuit.record_until(edit self, now: Int, edit times: Times) {
  while @is_due(now) {
    step_at = @next_step_at()
    if @step(flight => times.landings.push(flight.lands_at)) { times.arrivals.push(step_at) }
  }
}

test "two marbles that reach the lift together take a bucket each" {
  drop = Drop { wait: 0, fall: 7, return_time: 20 }
  expect run([drop, drop], Hardware { lift: 10, ride: 25 })
    == Times { landings: [7, 7], arrivals: [60, 70] }
}

test "a marble that arrives just as a bucket does gets it" {
  expect run([Drop { wait: 0, fall: 10, return_time: 20 }], Hardware { lift: 10, ride: 10 })
    == Times { landings: [10], arrivals: [40] }
}

test "each marble takes the first free bucket" (drops: List<Drop>, lift: Brief, ride: Brief) {
  var landings = List<Int>(), at_trough = List<Int>(), now = 0
  for drop in drops {
    now += drop.wait
    landings.push(now + drop.fall)
    at_trough.push(now + drop.fall + drop.return_time)
  }

  var arrivals = List<Int>(), free_bucket = 0
  for time in at_trough.sorted() {
    boards_at = max(time.round_up(lift), free_bucket)
    free_bucket = boards_at + lift
    arrivals.push(boards_at + ride.round_up(lift))
  }

  expect run(drops, Hardware { lift, ride }) == Times { landings: landings.sorted(), arrivals }
}
