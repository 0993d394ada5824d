// Divides a part's notes among any number of chutes that could play them.
//
// If some number can, it can with no chute playing two notes more than another (Orlin, Bonuccelli
// and Bovet, 1981, on coloring circular arcs). So there are two teams: the long hands, which have a
// note more, and the rest. Each team's chutes take its notes strictly in turn, and all that has to
// be found is which notes go to the long hands.
//
// `times` has the notes of two turns, and `busiest` is the most that come within one `pin_gap`.

// Returns the fewest chutes that let every gate reset, across the zero mark too.
pub fn fewest_chutes(times: [Int], busiest: Int, pin_gap: Int) -> Int {
  // Twice the busiest is enough: full rounds, and a chute for each note that's left over.
  var too_few = busiest - 1, enough = min(2 * busiest - 1, times.size / 2)
  while too_few + 1 < enough {
    count = (too_few + enough) / 2
    if pick_notes(times, count, pin_gap) is none { too_few = count } else { enough = count }
  }

  enough
}

// Returns each chute's notes from the first turn. There have to be at least the fewest chutes, and
// no more than the notes.
pub fn weave(times: [Int], count: Int, pin_gap: Int) -> List<List<Int>> {
  note_count = times.size / 2
  picks = pick_notes(times, count, pin_gap) else panic("this many chutes are enough")
  var is_picked = List.filled(note_count, false)
  for pick in picks { is_picked[pick % note_count] = true }

  long_hands = note_count % count
  var hands = List.filled(count, List<Int>()), picked = 0
  for i, time in times[..note_count] {
    if is_picked[i] {
      hands[picked % long_hands].push(time)
      picked += 1
    } else {
      hands[long_hands + (i - picked) % (count - long_hands)].push(time)
    }
  }

  hands
}

// Returns the positions in `times` of the long hands' notes, or none if `count` chutes are too few.
// It's at least the busiest. The picks start evenly spread, and each is put off only until its gate
// has reset.
//
// That never leaves the other team too much. It can play what an even spread leaves, and a pick is
// put off past a note only if every long hand is busy then, so that one of the others is free.
fn pick_notes(times: [Int], count: Int, pin_gap: Int) -> List<Int>? {
  note_count = times.size / 2
  long_hands = note_count % count
  if long_hands == 0 { return [] }

  wanted = long_hands * (note_count / count + 1)
  turn = times[note_count] - times[0]
  spread = List.filled_by(wanted + 1, i => i * note_count / wanted)
  var picks = copy spread[..wanted]
  loop {
    // The first picks follow the last ones of the turn before.
    var at = picks[wanted - 1] - note_count, is_settled = true, is_hopeless = true
    for i in 0..wanted {
      before = i - long_hands
      previous = if before >= 0 {
        times[picks[before]]
      } else {
        times[picks[before + wanted]] - turn
      }

      at = max(at + 1, picks[i])
      while at < times.size and times[at] - previous < pin_gap { at += 1 }
      if at == times.size { return none }
      if at > picks[i] { (picks[i], is_settled) = (at, false) }

      // If every pick has got to where the next one began, they'll put each other off for ever.
      if at < spread[i + 1] { is_hopeless = false }
    }

    if is_settled { return picks }
    if is_hopeless { return none }
  }
}
