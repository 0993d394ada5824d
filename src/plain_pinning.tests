// Tries every way of sharing out a part's notes, for the tests to compare with.

// Returns the fewest chutes that let every gate reset, across the zero mark too.
pub fn fewest_chutes(notes: [Int], turn: Int, pin_gap: Int) -> Int {
  var hands = List<List<Int>>()
  while not can_share(notes, edit hands, turn, pin_gap) { hands.push([]) }
  hands.size
}

// Leaves the hands as they were.
fn can_share(notes: [Int], edit hands: [List<Int>], turn: Int, pin_gap: Int) -> Bool {
  note = notes.first() else return true
  for i in 0..hands.size {
    if not hands[i].all(earlier => pin_gap <= note - earlier <= turn - pin_gap) { continue }
    hands[i].push(note)
    works = can_share(notes[1..], edit hands, turn, pin_gap)
    _ = hands[i].pop()

    // The empty hands come last, and are all alike.
    if works or hands[i].is_empty() { return works }
  }

  false
}
