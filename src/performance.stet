// Plays a run for the recording, and gives each marble as it lands, at the score's own tempo.
import ./machine { Machine }
import ./plain_machine { landings_at, outcome }
import ./plan { Plan }
import ./score { Score, Timing }
import ./timetable { Mix, strikes }
import ./wheel { Cursor, Wheel }

// A marble that's falling, and the part that it will strike.
pub data Flight { lands_at: Int, part: u32 }

// What's below a chute, and how long a marble takes to get there.
data Target { part: u32, fall: u32 }

pub type Performance {
  wheel: Wheel,
  cursor: Cursor,
  machine: Machine,
  targets: List<Target>,
  flights: Deque<Flight>,
  pub readonly song: ProofOnly<Score>,
  pub readonly plan: ProofOnly<Plan>,
  pub readonly mix: ProofOnly<Mix>,
  pub readonly heard: ProofOnly<List<Flight>>,  // all that `next` has returned
}
  // Each marble that has fallen is in the air or has been heard, and nothing else is.
  claim @heard.size + @flights.size == @machine.landings
  claim every flight: Flight {
    @heard.count_of(flight) + @flights.items().count_of(flight)
      == strikes(@song, @plan.chutes, @machine.plain.fallen, flight.part, flight.lands_at)
  }

  // They're heard in the order in which they land.
  claim is_in_order(@heard + @flights.items())

  // The rest of the wheel leads to the run that's judged, and lands nothing before what's been
  // heard.
  claim @wheel.has(@cursor)
    and @machine.plain.play(@wheel.remaining(@cursor)).fallen == outcome(@song, @plan, @mix).fallen
    and (@wheel.remaining(@cursor).size == 0
      or every flight in @heard { flight.lands_at <= @cursor.now })
  claim @machine.has_lifted_to(@cursor.now) and @machine.has_room_for(@wheel.longest_travel())
  claim are_targets_of(@targets, @song, @plan)
  claim every method {
    identical(@song, old @song) and identical(@plan, old @plan) and identical(@mix, old @mix)
  }

spec fn is_in_order(flights: [Flight]) -> Bool {
  every j in 0..flights.size {
    every i in 0..j { flights[i].lands_at <= flights[j].lands_at }
  }
}

spec fn are_targets_of(targets: [Target], song: Score, plan: Plan) -> Bool {
  targets.size == plan.chutes.size and every i, target in targets {
    target.part == plan.chutes[i].part
      and song.parts.get(target.part) is some(part)
      and target.fall == part.fall()
  }
}

pub fn Performance.new(song: Score, plan: Plan, timing: Timing) -> Performance {
  claim identical(result.song, song) and identical(result.plan, plan) and result.heard == []
  claim identical(result.mix, Mix.all(timing))

  wheel = Wheel.new(song, plan.chutes, timing)

  // allow(slow-guard): the chutes are checked once for a whole run
  machine = Machine.new(song, plan, wheel)
  cursor = wheel.cursor(0, wheel.stops_at)
  targets = plan.chutes.map(chute => Target {
    part: u32(chute.part),
    fall: u32(song.parts[chute.part].fall()),
  })

  proof plain_machine.plays_by_trips(song, plan, :all(timing), 0, wheel.stops_at)
  proof plain_machine.runs_down(song, plan, :all(timing), wheel.stops_at)
  Performance {
    wheel,
    cursor,
    machine,
    targets,
    flights: Deque(),
    song: proof_only(song),
    plan: proof_only(plan),
    mix: proof_only(Mix.all(timing)),
    heard: proof_only([]),
  }
}

pub Performance is Iterator {
  fn next(edit self) -> Flight? {
    claim @heard == if result is some(flight) { old @heard + [flight] } else { old @heard }

    // A note sounds only when a marble lands, and no marble sounds twice.
    claim if result is some(flight) {
      @heard.count_of(flight) <= landings_at(@song, @plan, @mix, flight.part, flight.lands_at)
    }

    // By the end, every marble that fell in the run that's judged has landed, and has been heard.
    claim if result is none {
      @heard.size == outcome(@song, @plan, @mix).fallen.size and every flight: Flight {
        @heard.count_of(flight) == landings_at(@song, @plan, @mix, flight.part, flight.lands_at)
      }
    }

    while not @has_landing() and @trip() {}

    proof if @flights.size == 0 { is_over(self) } else { is_next(self) }
    flight = try @flights.pop_front()
    @heard = proof_only(@heard + [flight])
    flight
  }
}

// Plays the next pin, or returns false if there's none.
inline fn Performance.trip(edit self) -> Bool {
  claim @heard == old @heard and (result or @wheel.remaining(@cursor).size == 0)

  (now, chute, travel) = @wheel.next_trip(edit @cursor) else return false
  if @machine.trip(now, chute, travel) {
    target = @targets[chute]
    add_in_order(edit @flights, Flight { lands_at: now + target.fall, part: target.part })
  }

  true
}

fn Performance.has_landing(self) -> Bool {
  @flights.first() is some(first) and first.lands_at <= @cursor.now
}

// Few marbles are in the air at once, and a new one seldom overtakes many.
fn add_in_order(edit flights: Deque<Flight>, flight: Flight) {
  spec before = (old flights).items()
  proved require is_in_order(before)
  claim is_in_order(flights.items()) and is_permutation(flights.items(), before + [flight])

  var place = flights.size
  flights.push_back(flight)
  while place > 0 and flights[place - 1].lands_at > flight.lands_at {
    invariant 0 <= place <= before.size and flights.size == before.size + 1
    invariant every i in 0..place { flights.items()[i] == before[i] }
    invariant every i in place..before.size {
      flights.items()[i + 1] == before[i] and before[i].lands_at > flight.lands_at
    }

    flights[place] = flights[place - 1]
    place -= 1
  }

  flights[place] = flight
  prove flights.items() == before[..place] + [flight] + before[place..]
}

proof fn is_over(run: Performance) {
  require run.flights.size == 0, run.wheel.remaining(run.cursor).size == 0
  claim run.heard.size == outcome(run.song, run.plan, run.mix).fallen.size
  claim every flight: Flight {
    run.heard.count_of(flight)
      == landings_at(run.song, run.plan, run.mix, flight.part, flight.lands_at)
  }
}

proof fn is_next(run: Performance) {
  require run.flights.size > 0

  spec first = run.flights.items()[0]
  claim run.heard.count_of(first)
    < landings_at(run.song, run.plan, run.mix, first.part, first.lands_at)

  so_far = run.machine.plain.fallen
  all = outcome(run.song, run.plan, run.mix).fallen
  plain_machine.keeps_the_fallen(run.machine.plain, run.wheel.remaining(run.cursor))
  prove all == so_far + all[so_far.size..]
}
