// Plays a run with chutes that never run dry, and fills in each candidate's demand.
import ./circuit { Circuit }
import ./demand { Demand, Lifted }
import ./plan { Chute }
import ./score { Score, Timing }
import ./wheel { Wheel }

// By then, more marbles are away than all the chutes could hold.
pub data TooFewMarbles { at: Int }

// Drops are held until there are this many, and then passed to the candidates.
const batch_size = 1 << 16

// A period is held whole, so that it can be repeated, if it has no more drops than this.
const max_period_drops = 1 << 20

// A batch's counts stay below this, which leaves room in 32 bits for the repeats that are copied.
const max_lifted = 1 << 30
const copied_repeats = 16

type Rehearsal {
  circuit: Circuit,
  most_marbles: Int,
  base: Int = 0,              // the marbles that came up before this batch
  lifted: Int = 0,            // and since
  batch: List<List<Lifted>>,  // each chute's drops
  held: Int = 0,
  max_held: Int,
}

// The latest run sets the stock, and has the most marbles away. The earliest sets the rise.
pub fn rehearse(song: Score, chutes: [Chute], edit candidates: [Demand]) {
  rehearse_run(song, chutes, :latest, edit candidates)
  if song.varies() {
    for edit demand in candidates { demand.rewind() }
    rehearse_run(song, chutes, :earliest, edit candidates)
  }

  for edit demand in candidates { demand.finish(song.turns * song.notes_per_turn()) }
}

fn rehearse_run(song: Score, chutes: [Chute], timing: Timing, edit candidates: [Demand]) {
  wheel = Wheel.new(song, chutes, timing)
  circuit = wheel.circuit(song.hardware.lift)
  period_turns = wheel.period(song.hardware.lift, circuit.ring_size() + chutes.size)
  period_drops = period_turns * song.notes_per_turn()
  can_repeat = period_drops <= max_period_drops
  var rehearsal = Rehearsal {
    circuit,
    most_marbles: song.hardware.chutes * song.hardware.capacity,
    batch: chutes.map(chute => with_room(chute.pins.size + chute.pins.size / 4)),
    max_held: batch_size + if can_repeat { period_drops } else { 0 },
  }

  var now = wheel.settles_at()
  rehearsal.play(wheel, 0, now, edit candidates)

  // With nothing but the lift to wait for, the circuit's cycle is always one period.
  period = period_turns * song.turn
  while can_repeat and now + period <= wheel.all_open_until {
    if rehearsal.held > batch_size { rehearsal.pass_on(edit candidates) }
    mark = copy rehearsal.circuit
    held = rehearsal.held
    rehearsal.play(wheel, now, now + period, edit candidates)
    now += period
    if rehearsal.held == held + period_drops and rehearsal.circuit.is_like(mark) {
      if not is_end_different(song, timing) {
        return rehearsal.repeat(song, chutes, period_turns, none, edit candidates)
      }

      repeats = (wheel.all_open_until - now) / period
      rehearsal.repeat(song, chutes, period_turns, repeats, edit candidates)
      rehearsal.skip(repeats * period, repeats * period_drops)
      now += repeats * period
    }
  }

  rehearsal.play(wheel, now, wheel.stops_at, edit candidates)
  rehearsal.pass_on(edit candidates)
}

// The gates close one by one, and the marbles that are missing then would have landed after every
// drop, at the score's own tempo. But at a slow crank, they could have been back by then.
fn is_end_different(song: Score, timing: Timing) -> Bool {
  song.parts.any(part => circuit.travel_time(song.hardware, part, timing) < part.fall())
}

fn with_room(drops: Size) -> List<Lifted> {
  var list = List<Lifted>()
  list.reserve(drops)
  list
}

// Plays the pins from `from` up to but not including `until`, and moves the lift on to then.
fn Rehearsal.play(edit self, wheel: Wheel, from: Int, until: Int, edit candidates: [Demand]) {
  wheel.each_trip(from, until, (now, chute, travel) => {
    while @circuit.is_due(now) { @lifted += Int(@circuit.step()) }
    @circuit.drop(now, travel)
    if @circuit.marbles > @most_marbles { fail TooFewMarbles { at: now } }

    if @held == @max_held or @lifted > max_lifted { @pass_on(edit candidates) }
    @batch[chute].push(i32(@lifted))
    @held += 1
  })

  while @circuit.is_due(until) { @lifted += Int(@circuit.step()) }
}

fn Rehearsal.pass_on(edit self, edit candidates: [Demand]) {
  for chute in 0..@batch.size {
    for edit demand in candidates { demand.add_drops(chute, @base, @batch[chute]) }
    @batch[chute].clear()
  }

  (@base, @lifted, @held) = (@base + @lifted, 0, 0)
}

// Moves on past the batch and its repeats, which the candidates have had.
fn Rehearsal.skip(edit self, time: Int, marbles: Int) {
  for edit drops in @batch { drops.clear() }
  (@base, @lifted, @held) = (@base + @lifted + marbles, 0, 0)
  @circuit.skip(time)
}

// Passes on a batch that ends with a period of `turns`, and then that period `repeats` times more,
// or with none, until the last drop of the run.
fn Rehearsal.repeat(
  edit self,
  song: Score,
  chutes: [Chute],
  turns: Int,
  repeats: Int?,
  edit candidates: [Demand],
) {
  gain = turns * song.notes_per_turn()
  var lifted = List<Lifted>()
  for index, chute in chutes {
    cycle = turns * chute.pins.size
    played = candidates[0].drops(index) + @batch[index].size
    var left = repeats.map(count => count * cycle) else (song.turns * chute.pins.size - played)

    // One long list is quicker for every candidate than a few short ones.
    lifted.clear()
    lifted.extend(@batch[index])
    copies = min(left, copied_repeats * cycle)
    lifted.grow_by(copies, 0)
    for at in @batch[index].size..lifted.size { lifted[at] = lifted[at - cycle] + i32(gain) }
    left -= copies

    for edit demand in candidates {
      demand.add_drops(index, @base, lifted)
      demand.add_repeats(index, @base, lifted.last_items(cycle), gain, left)
    }
  }
}
