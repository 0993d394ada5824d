import random

const kick = "drum kick drop 50cm return 1s\n"

const sample = """
  title A  Small Song  # a comment
  tempo 90.5
  steps 2
  turns 3
  chutes 5
  capacity 6
  slots 7
  reset 80ms
  lift 0.09s
  ride 1.5s
  drum low kick drop 0.5m return 1s
  bar F#4 drop 305mm return 900ms

  section a
  low x. | .x
  notes . F#4+low | . low
  section b
  F#4 x
  play a b
  play b
  """

fn mistake_in(text: Str) -> Text {
  _ = parse(text) catch mistake { return "{mistake.line else 0}: {mistake.message}" }
  "none"
}

test "a score with every kind of statement" {
  expect parse(sample) == Score {
    title: "A Small Song",
    hardware: Hardware { chutes: 5, capacity: 6, slots: 7, reset: 80, lift: 90, ride: 1500 },
    parts: [
      Part {
        name: "low",
        sound: :drum(:kick),
        height: 500,
        return_time: 1000,
        notes: [0, 331, 994],
      },
      Part {
        name: "F#4",
        sound: :bar(66),
        height: 305,
        return_time: 900,
        notes: [331, 1326, 1657],
      },
    ],
    turn: 1989,
    turns: 3,
  }
}

test "each note that's written is read, at its step's time, and no other" (seed: u64) {
  var rng = random.new(seed)
  (tempo, steps) = (rng.between(1, 999), rng.between(1, 12))
  var text = "tempo {tempo}\nsteps {steps}\n{kick}drum hat drop 1m return 1s\n"

  // A section has a list of steps, each with a flag for the kick and one for the hat.
  var sections = List<List<[Bool; 2]>>()
  for index in 0..3 {
    section = List.filled_by(rng.below(9), _ => [rng.below(2) == 0, rng.below(2) == 0])
    text.add("section s{index}\n")
    if not section.is_empty() {
      text.add("hat {section.map(step => if step[1] { "x" } else { "." }).join("")}\n")
      text.add("notes {section.map(step => if step[0] { "kick" } else { "." }).join(" ")}\n")
    }

    sections.push(section)
  }

  var played = List<[Bool; 2]>()
  for _ in 0..rng.between(1, 6) {
    index = rng.below(3)
    text.add("play s{index}\n")
    played.extend(sections[index])
  }

  if not played.any(step => step[0] or step[1]) {
    expect mistake_in(text) == "0: no note is played"
    return
  }

  song = parse(text)
  times = List.filled_by(played.size + 1, step => (step * 120_000 / (tempo * steps) + 1) / 2)
  expect song.turn == times[played.size]
  for part in 0..2 {
    var expected = List<Int>()
    for index, step in played {
      if step[part] { expected.push(times[index]) }
    }

    expect song.parts[part].notes == expected
  }
}

test "a byte-order mark and CR LF are ignored" {
  expect parse("\u{feff}" + sample.replace("\n", "\r\n")) == parse(sample)
}

test parse_pitch {
  "A4"  => 69
  "Bb3" => 58
  "C#0" => 13
  "G9"  => 127
  "A9"  => none
  "H4"  => none
  ".4"  => none
  "C"   => none
}

test "a mistake is reported with its line" {
  for (text, expected) in [
    ("", "0: no note is played"),
    ("{kick}section a\nkick x", "0: no note is played"),
    ("tempo 60000\n{kick}section a\nkick x\nplay a", "0: a step is under a millisecond"),
    (
      "tempo 0.001\nsteps 1\n{kick}section a\nkick x{".".repeat(60)}\nplay a",
      "0: the song is over 1000 hours",
    ),
    ("\nkick x", "2: kick isn't a keyword, or a drum or bar above"),
    ("turns 1\nturns 1", "2: turns is set twice"),
    ("title a\u{1b}[2J", "1: expected a title, with no control characters"),
    ("turns", "1: turns takes one value"),
    ("slots 0", "1: expected a whole number from 1 to 65535, but found 0"),
    ("tempo 0", "1: expected a tempo above 0 and up to 60000 beats a minute"),
    ("lift 1.5ms", "1: expected whole milliseconds from 1ms to 3600s, but found 1.5ms"),
    ("lift 50", "1: expected whole milliseconds from 1ms to 3600s, but found 50"),
    ("bar A4 drop -1m return 1s", "1: expected whole millimeters from 1mm to 1000m, but found -1m"),
    ("bar A4 drop 1m", "1: expected bar NAME drop HEIGHT return TIME"),
    ("bar hat drop 1m return 1s", "1: expected a pitch such as F#4, but found hat"),
    (
      "drum gong drop 1m return 1s",
      "1: gong isn't one of the drums: kick, snare, hat, tom, block, cymbal",
    ),
    ("drum lift tom drop 1m return 1s", "1: lift can't be the name of a drum or a bar"),
    ("{kick}{kick}", "2: there's already a drum or bar named kick"),
    ("{kick}kick x", "2: a row has to be in a section"),
    ("{kick}section a\nkick xo", "3: expected x for a note or . for a rest, but found o"),
    ("{kick}section a\nkick x.\nnotes .", "4: this row has 1 steps, but the one above has 2"),
    ("section a\nnotes A4", "2: there's no drum or bar named 'A4' above"),
    ("section a\nsection a", "2: there's already a section named a"),
    ("play a", "1: there's no section named a above"),
  ] {
    expect mistake_in(text) == expected
  }
}

fn with_a_note(text: Str) -> Score {
  parse("{text}\ndrum hat drop 1m return 1s\nsection a\nhat x\nplay a")
}

test "a return or the crank may be a range, and the score varies if its ends differ" {
  song = with_a_note(
    "crank 50% to 200%\ndrum kick drop 1m return 1.5s to 1700ms\nbar to A4 drop 1m return 1ms to 3600s"
  )
  expect song.hardware.crank == Crank { slowest: 50, fastest: 200 }
  expect song.parts.map(part => (Int(part.return_time), Int(part.dawdle)))
    == [(1500, 200), (1, 3_599_999), (1000, 0)]

  expect with_a_note(
    each("crank 99% to 100%", "crank 100% to 101%", "bar A4 drop 1m return 1s to 1001ms")
  ).varies()
  steady = with_a_note("crank 100% to 100%\nbar A4 drop 1m return 1s to 1000ms")
  expect steady == with_a_note("bar A4 drop 1m return 1s") and not steady.varies()
}

test "a range that's backward, malformed or out of bounds is reported with its line" {
  not_a_part = "expected bar NAME drop HEIGHT return TIME"
  for (text, expected) in [
    ("crank 105% to 95%", "expected a whole percent from 50% to 100%, but found 105%"),
    ("crank 49% to 100%", "expected a whole percent from 50% to 100%, but found 49%"),
    ("crank 95.5% to 100%", "expected a whole percent from 50% to 100%, but found 95.5%"),
    ("crank 90% to 99%", "expected a whole percent from 100% to 200%, but found 99%"),
    ("crank 90% to 201%", "expected a whole percent from 100% to 200%, but found 201%"),
    ("crank 90% to 110", "expected a whole percent from 100% to 200%, but found 110"),
    ("crank 100%", "expected crank SLOWEST% to FASTEST%"),
    ("crank 90% - 110%", "expected crank SLOWEST% to FASTEST%"),
    ("drum crank tom drop 1m return 1s", "crank can't be the name of a drum or a bar"),
    (
      "bar A4 drop 1m return 1s to 999ms",
      "expected the shorter return first, but found 1s to 999ms",
    ),
    (
      "bar A4 drop 1m return 0s to 1s",
      "expected whole milliseconds from 1ms to 3600s, but found 0s",
    ),
    (
      "bar A4 drop 1m return 1s to 3601s",
      "expected whole milliseconds from 1ms to 3600s, but found 3601s",
    ),
    ("bar A4 drop 1m return 1s to", not_a_part),
    ("bar A4 drop 1m return 1s 2s", not_a_part),
    ("bar A4 drop 1m return 1s to 2s to 3s", not_a_part),
  ] {
    expect mistake_in("\n{text}") == "2: {expected}"
  }

  expect mistake_in("crank 100% to 100%\ncrank 90% to 110%") == "2: crank is set twice"
}
