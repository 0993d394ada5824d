// Divides a part's notes among chutes, and places their pins.
//
// The chutes take the notes in rounds, one each. The wheel goes round too, so if the notes don't
// come out even, some rounds have to be short, and those go where the music leaves time for them.
// A part that never rests may leave no such time, and its chutes are then woven together instead.
import ./plan { Chute }
import ./score { Score }
import ./weaving

// Whether a part may be woven, or has to have as many chutes as it takes to play it in rounds.
pub type Method = fewest | rounds

// Returns chutes that play a part between them, with no stock yet. There are `at_least` of them if
// the part has that many notes, and more if the gates need more time to reset.
pub fn chutes_for(
  song: Score,
  part: Size,
  opens_at: Int,
  at_least: Int,
  method: Method = :fewest,
) -> List<Chute> {
  require song.hardware.pin_gap() <= song.turn

  hands = divide(song.parts[part].notes, song.turn, song.hardware.pin_gap(), at_least, method)
  var chutes = List<Chute>()
  for times in take hands {
    chutes.push(Chute { part, stock: 0, pins: round_the_wheel(times, opens_at, song.turn) })
  }

  chutes
}

// The times are in order and span less than a turn, so they pass the zero mark at most once.
fn round_the_wheel(take times: List<Int>, opens_at: Int, turn: Int) -> List<Int> {
  first = (times[0] + opens_at) % turn
  shift = first - times[0]
  before_zero = times.partition_point(time => time + shift < turn)
  for edit time in times[..before_zero] { time += shift }
  for edit time in times[before_zero..] { time += shift - turn }
  times.rotate_left(before_zero)
  times
}

fn divide(
  notes: [Int],
  turn: Int,
  pin_gap: Int,
  at_least: Int,
  method: Method = :fewest,
) -> List<List<Int>> {
  if notes.is_empty() { return [] }

  // The times run on into a second turn, so that the last notes have something to come before.
  start = after_longest_rest(notes, turn)
  var times = List<Int>()
  times.reserve(2 * notes.size)
  for note in notes[start..] { times.push(note) }
  for note in notes { times.push(note + turn) }
  for note in notes[..start] { times.push(note + 2 * turn) }

  busiest = busiest_stretch(times, pin_gap)
  if at_least <= busiest and deal(times, busiest, pin_gap) is some(hands) { return hands }

  // If rounds can do with the fewest, the part stays in rounds as it's widened, even where that
  // skips a count. Weaving it would change plans that makers have built.
  if method is :fewest {
    fewest = weaving.fewest_chutes(times, busiest, pin_gap)
    if deal(times, fewest, pin_gap) is none {
      return weaving.weave(times, at_least.clamp(fewest, notes.size), pin_gap)
    }
  }

  for count in at_least.clamp(busiest, notes.size)..=notes.size {
    if deal(times, count, pin_gap) is some(hands) { return hands }
  }

  panic("a chute for each note is always enough, since a gate resets within a turn")
}

// On a tie this is the earliest, so that the first chute usually plays the first note.
fn after_longest_rest(notes: [Int], turn: Int) -> Int {
  var after = 0, longest = notes[0] + turn - notes[notes.size - 1]
  for i in 1..notes.size {
    if notes[i] - notes[i - 1] > longest { (after, longest) = (i, notes[i] - notes[i - 1]) }
  }

  after
}

// Returns the most notes that come within one pin gap, which no fewer chutes could play.
fn busiest_stretch(times: [Int], pin_gap: Int) -> Int {
  var most = 1
  for last in 1..times.size {
    if last >= most and times[last] - times[last - most] < pin_gap { most += 1 }
  }

  most
}

// Deals the first half of `times` to `count` chutes, which is at least the busiest stretch, so a
// full round is always safe. Returns none if it finds no room for the short rounds.
fn deal(times: [Int], count: Int, pin_gap: Int) -> List<List<Int>>? {
  note_count = times.size / 2
  var hands = List.filled(count, List<Int>()), first = 0
  for edit hand in hands { hand.reserve(note_count / count + 1) }
  var to_skip = (-note_count).floor_mod(count)

  // One short round at the end, before the longest rest, shares the notes most evenly.
  ends_short = is_safe_round(times, note_count - (count - to_skip), count - to_skip, pin_gap)
  while first < note_count {
    var size = if ends_short { min(count, note_count - first) } else { count - to_skip }
    while not is_safe_round(times, first, size, pin_gap) {
      size += 1
      if first + size > note_count { return none }
    }

    for i in 0..size { hands[i].push(times[first + i]) }
    first += size
    to_skip -= count - size
  }

  if hands.any(hand => hand.is_empty()) { none } else { hands }
}

// A chute's next note is at least a round's size further on.
fn is_safe_round(times: [Int], first: Int, size: Int, pin_gap: Int) -> Bool {
  for i in first..first + size {
    if times[i + size] - times[i] < pin_gap { return false }
  }

  true
}
