// Cuts a run into passages, each from one landing to the next, and says what sounds in each.
//
// A passage's samples depend only on its notes. So where a song repeats a section or a turn, the
// same passages come again, and needn't be mixed again.
import ./performance { Flight, Performance }
import ./plan { Plan }
import ./score { Score, Timing }

// A landing, and the milliseconds until the next, or until every sound would have died away.
pub data Note { part: u32, gap: u32 }

// Old notes are cleared out when there are this many.
const max_stale = 1024

pub type Passages {
  landings: Performance,
  longest: u32,  // how long a sound can last, in milliseconds
  notes: List<Note> = [],
  first: Size = 0,  // the first of the notes that may still be sounding
  first_at: Int = 0,
  last_at: Int = 0,  // the start of the next passage
}

pub fn Passages.new(song: Score, plan: Plan, timing: Timing, longest: u32) -> Passages {
  Passages { landings: Performance.new(song, plan, timing), longest }
}

pub fn Passages.each_remaining<E>(edit self, visit: fn(Int, [Note]) fails E) {
  @each_before(Int.max_value(), visit)
}

// Goes on through the passages that start before `until`, and calls `visit` with each one's start
// in milliseconds and its notes. Those are all the landings of the last `longest` milliseconds, in
// order, and the last one's gap is the passage's length. What's between passages is silence.
pub fn Passages.each_before<E>(edit self, until: Int, visit: fn(Int, [Note]) fails E) {
  while @last_at < until {
    flight = @landings.next() else {
      if not @notes.is_empty() { visit(@last_at, @notes[@first..]) }
      @notes.clear()
      return
    }

    if edit @notes.last() is some(last) {
      last.gap = u32(min(flight.lands_at - @last_at, @longest))
      if flight.lands_at > @last_at { visit(@last_at, @notes[@first..]) }
    }

    @land(flight)
  }
}

// Adds a landing's note, and forgets those that have died away by then.
inline fn Passages.land(edit self, flight: Flight) {
  if @notes.is_empty() or flight.lands_at - @last_at >= @longest {
    (@first, @first_at) = (@notes.size, flight.lands_at)
  }

  @last_at = flight.lands_at
  while @last_at - @first_at >= @longest {
    @first_at += @notes[@first].gap
    @first += 1
  }

  if @first >= max(max_stale, @notes.size / 2) {
    @notes.remove_range(0, @first)
    @first = 0
  }

  @notes.push(Note { part: flight.part, gap: @longest })
}
