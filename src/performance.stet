// Plays a run for the recording, and gives each marble as it lands.
import ./machine { Machine }
import ./plan { Plan }
import ./score { Score }
import ./wheel { Cursor, Wheel }

// A marble that's falling, and the part that it will strike.
pub data Flight { lands_at: Int, part: u32 }

// What's below a chute, and how long a marble takes to get there.
data Target { part: u32, fall: u32 }

pub type Performance {
  wheel: Wheel,
  cursor: Cursor,
  machine: Machine,
  targets: List<Target>,
  flights: Deque<Flight>,  // in order of landing
}
  claim @wheel.has(@cursor) and @machine.has_lifted_to(@cursor.now)
  claim @machine.has_room_for(@wheel.longest_travel())

pub fn Performance.new(song: Score, plan: Plan) -> Performance {
  wheel = Wheel.new(song, plan.chutes)

  // allow(slow-guard): the chutes are checked once for a whole run
  machine = Machine.new(song, plan, wheel)
  cursor = wheel.cursor(0, wheel.stops_at)
  targets = plan.chutes.map(chute => Target {
    part: u32(chute.part),
    fall: u32(song.parts[chute.part].fall()),
  })

  Performance { wheel, cursor, machine, targets, flights: Deque() }
}

pub Performance is Iterator {
  fn next(edit self) -> Flight? {
    while not @has_landing() and @wheel.next_trip(edit @cursor) is some((now, chute, travel)) {
      invariant @wheel.has(@cursor) and @machine.has_lifted_to(@cursor.now)
      invariant @machine.has_room_for(@wheel.longest_travel())

      if @machine.trip(now, chute, travel) {
        target = @targets[chute]
        add_in_order(edit @flights, Flight { lands_at: now + target.fall, part: target.part })
      }
    }

    @flights.pop_front()
  }
}

fn Performance.has_landing(self) -> Bool {
  @flights.first() is some(first) and first.lands_at <= @cursor.now
}

// Few marbles are in the air at once, and a new one seldom overtakes many.
fn add_in_order(edit flights: Deque<Flight>, flight: Flight) {
  var place = flights.size
  flights.push_back(flight)
  while place > 0 and flights[place - 1].lands_at > flight.lands_at {
    flights[place] = flights[place - 1]
    place -= 1
  }

  flights[place] = flight
}
