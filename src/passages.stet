// Cuts a run into passages, each from one landing to the next, and says what sounds in each.
//
// A passage's samples depend only on its notes. So where a song repeats a section or a turn, the
// same passages come again, and needn't be mixed again.
import ./performance { Performance }
import ./plan { Plan }
import ./score { Score, Timing }

// A landing, and the milliseconds until the next, or until every sound would have died away.
pub data Note { part: u32, gap: u32 }

// Old notes are cleared out when there are this many.
const max_stale = 1024

// Calls `visit` for each passage, in order, with its start in milliseconds and its notes. Those are
// all the landings of the last `longest` milliseconds, in order, and the last one's gap is the
// passage's length. What's between passages is silence.
pub fn each_passage<E>(
  song: Score,
  plan: Plan,
  timing: Timing,
  longest: u32,
  visit: fn(Int, [Note]) fails E,
) {
  var notes = List<Note>(), first = 0, first_at = 0, last_at = 0
  for flight in Performance.new(song, plan, timing) {
    if edit notes.last() is some(last) {
      last.gap = u32(min(flight.lands_at - last_at, longest))
      if flight.lands_at > last_at { visit(last_at, notes[first..]) }
    }

    if notes.is_empty() or flight.lands_at - last_at >= longest {
      (first, first_at) = (notes.size, flight.lands_at)
    }

    last_at = flight.lands_at
    while last_at - first_at >= longest {
      first_at += notes[first].gap
      first += 1
    }

    if first >= max(max_stale, notes.size / 2) {
      notes.remove_range(0, first)
      first = 0
    }

    notes.push(Note { part: flight.part, gap: longest })
  }

  if not notes.is_empty() { visit(last_at, notes[first..]) }
}
