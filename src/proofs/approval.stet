// Why pins that have the score's notes play them, in every turn.
part of approval

// Returns how many pins the first `parts` parts have between them.
spec fn struck_count(song: Score, chutes: [Chute], parts: Int) -> Int {
  require 0 <= parts <= song.parts.size

  if parts == 0 { return 0 }
  struck_count(song, chutes, parts - 1) + struck_at(song, chutes, parts - 1).size
}

proof fn last_chute_counts(song: Score, chutes: [Chute], parts: Int) {
  require 0 <= parts <= song.parts.size
  claim struck_count(song, chutes, parts)
    == if chutes.last() is some(last) {
      struck_count(song, chutes[..chutes.size - 1], parts)
        + if last.part < parts { last.pins.size } else { 0 }
    } else {
      0
    }

  if parts > 0 { last_chute_counts(song, chutes, parts - 1) }
}

proof fn counts_pins(song: Score, chutes: [Chute]) {
  require every chute in chutes { chute.part < song.parts.size }
  claim struck_count(song, chutes, song.parts.size) == chutes.sum(chute => chute.pins.size)

  last_chute_counts(song, chutes, song.parts.size)
  if chutes.size > 0 { counts_pins(song, chutes[..chutes.size - 1]) }
}

proof fn counts_notes(song: Score, chutes: [Chute], parts: Int) {
  require has_the_notes(song, chutes), 0 <= parts <= song.parts.size
  claim struck_count(song, chutes, parts) == song.parts[..parts].sum(part => part.notes.size)

  if parts > 0 {
    counts_notes(song, chutes, parts - 1)
    permutation_size(struck_at(song, chutes, parts - 1), song.parts[parts - 1].notes)
  }
}

proof fn a_pin_for_each_note(song: Score, chutes: [Chute]) {
  require has_the_notes(song, chutes), timetable.are_for(song, chutes)
  claim chutes.sum(chute => chute.pins.size) == note_count(song)

  counts_pins(song, chutes)
  counts_notes(song, chutes, song.parts.size)
}
