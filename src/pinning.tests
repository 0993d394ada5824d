import random
import ./plain_pinning
import ./samples
import ./score { Part }

fn evenly(count: Size, gap: Int) -> List<Int> { List.filled_by(count, i => i * gap) }

fn sizes(notes: [Int], turn: Int, pin_gap: Int, at_least: Int = 1) -> List<Int> {
  divide(notes, turn, pin_gap, at_least).map(hand => hand.size)
}

test "a part takes only the chutes that its speed needs" {
  expect sizes([], 1000, 100) == []
  expect sizes(evenly(10, 100), 1000, 100) == [10]
  expect sizes(evenly(10, 100), 1000, 101) == [5, 5]
  expect sizes(evenly(7, 100), 1000, 300) == [3, 2, 2]
}

test "a roll that runs on over the wheel's zero mark is still spaced" {
  expect sizes(evenly(9, 100), 900, 200) == [3, 3, 3]
  expect sizes(evenly(13, 100), 1300, 300) == [4, 4, 4, 1]
  expect sizes(evenly(5, 100), 500, 300) == [1, 1, 1, 1, 1]
}

test "a slow part can be spread over more chutes, up to one for each note" {
  expect sizes(evenly(10, 100), 1000, 50, 3) == [4, 3, 3]
  expect sizes(evenly(2, 100), 1000, 50, 3) == [1, 1]
}

test "a part that starts in rounds is widened in rounds, and a woven one a chute at a time" {
  expect sizes(evenly(12, 100), 1200, 400, 5) == [2, 2, 2, 2, 2, 2]

  busy_hat = evenly(16, 125).filter(time => time != 250 and time != 1375)
  for count in 4..=14 { expect sizes(busy_hat, 2000, 500, count).size == count }
}

test "a pin is placed by its gate's opening time, round the wheel" {
  part = Part { name: "A4", sound: :bar(69), height: 1, return_time: 1, notes: [0, 750] }
  expect chutes_for(Score { parts: [part], turn: 1000 }, 0, 300, 1)
    == [Chute { part: 0, stock: 0, pins: [50, 300] }]
}

test "each note goes to one chute, and no gate is rushed" (seed: u64) {
  var rng = random.new(seed)
  turn = rng.between(1, 40)
  notes = samples.times(edit rng, turn)
  pin_gap = rng.between(1, turn)
  expect_playable(divide(notes, turn, pin_gap, rng.between(1, 3)), notes, turn, pin_gap)
}

fn expect_playable(hands: [List<Int>], notes: [Int], turn: Int, pin_gap: Int) {
  expect hands.flat_map(hand => hand.map(time => time % turn)).sorted() == notes
  for hand in hands {
    expect hand.is_sorted() and hand[hand.size - 1] - hand[0] < turn
    for a in hand {
      for b in hand { expect a == b or (a - b).floor_mod(turn) >= pin_gap }
    }
  }
}

// The part can also be widened to any more.
fn expect_fewest(notes: [Int], turn: Int, pin_gap: Int) {
  hands = divide(notes, turn, pin_gap, 1)
  expect_playable(hands, notes, turn, pin_gap)
  expect hands.size == plain_pinning.fewest_chutes(notes, turn, pin_gap)
  for at_least in hands.size + 1..=notes.size {
    wider = divide(notes, turn, pin_gap, at_least)
    expect_playable(wider, notes, turn, pin_gap)
    expect wider.size >= at_least
  }
}

test "every short rhythm gets the fewest chutes, whatever the pin gap" {
  set_time_limit(120s)
  for turn in 1..=12 {
    for rhythm in 1..1 << turn {
      notes = evenly(turn, 1).filter(step => ((rhythm >> step) & 1) == 1)
      for pin_gap in 1..=turn { expect_fewest(notes, turn, pin_gap) }
    }
  }
}

test "longer parts that never rest get the fewest chutes" (seed: u64) {
  var rng = random.new(seed)
  for _ in 0..20 {
    var notes = List<Int>(), turn = 0
    for _ in 0..rng.between(10, 24) {
      notes.push(turn)
      turn += rng.between(5, 9)
    }

    expect_fewest(notes, turn, rng.between(10, 40))
  }
}

test "with one rest as long as a pin gap, no division has fewer chutes" (seed: u64) {
  var rng = random.new(seed)
  notes = samples.times(edit rng, 40)
  pin_gap = rng.between(1, 20)
  crowds = notes.map(first => notes.count(time => first <= time < first + pin_gap))
  expect divide(notes, 40 + pin_gap, pin_gap, 1).size == crowds.max()
}

test "pins are each hand's times, wrapped round the wheel and sorted" (seed: u64) {
  var rng = random.new(seed)
  song = samples.song(edit rng)
  (opens_at, at_least) = (rng.below(3 * song.turn), rng.between(1, 4))
  hands = divide(song.parts[0].notes, song.turn, song.hardware.reset, at_least)
  expect chutes_for(song, 0, opens_at, at_least).map(chute => chute.pins)
    == hands.map(times => times.map(time => (time + opens_at) % song.turn).sorted())
}

test "the rounds start after the first of the longest rests" (seed: u64) {
  var rng = random.new(seed)
  notes = samples.times(edit rng, 20)
  rests = List.filled_by(notes.size, i => {
    1 + (notes[i] - notes[(i - 1).floor_mod(notes.size)] - 1).floor_mod(20)
  })

  expect after_longest_rest(notes, 20) == rests.find_max_by(rest => rest)
}
