// Songs and plans that the tests share. The random ones are small, and their times are short, so
// that many events share a millisecond.
import random { Rng }
import ./plan { Chute, Plan }
import ./score { Crank, Hardware, Part, Score }
import ./score_text

pub const korobeiniki: [u8] = embed "../songs/korobeiniki.score"
pub const full_song: [u8] = embed "../songs/full.score"

pub fn parse(file: [u8]) -> Score { score_text.parse(file.utf8() else panic("it's text")) }

// Returns some of the times in a turn, and at least one.
pub fn times(edit rng: Rng, turn: Int) -> List<Int> {
  count = rng.between(1, min(turn, 12))
  rng.sample(List.filled_by(turn, time => time), count).sorted()
}

pub fn song(edit rng: Rng) -> Score {
  turn = rng.between(1, 120)
  var parts = List<Part>()
  for index in 0..rng.between(1, 4) {
    parts.push(Part {
      name: "part{index}",
      sound: :bar(60 + index),
      height: rng.between(1, 20),
      return_time: rng.between(1, 60),
      notes: times(edit rng, turn),
    })
  }

  hardware = Hardware {
    chutes: rng.between(4, 30),
    capacity: rng.between(2, 16),
    slots: rng.between(1, 24),
    reset: rng.between(1, min(turn, 20)),
    lift: rng.between(1, 6),
    ride: rng.between(1, 30),
  }

  Score { hardware, parts, turn, turns: rng.between(1, 5) }
}

// Returns a song that varies in its returns, its crank or both, or else one that's steady.
pub fn song_that(varies: Bool, edit rng: Rng) -> Score {
  steady = song(edit rng)
  if varies { with_ranges(steady, edit rng) } else { steady }
}

pub fn with_ranges(take steady: Score, edit rng: Rng) -> Score {
  kind = rng.below(4)
  if kind != 0 {
    steady.hardware.crank = Crank { slowest: rng.between(50, 99), fastest: rng.between(100, 200) }
  }

  if kind != 1 {
    for edit part in steady.parts { part.dawdle = rng.below(30) }
    steady.parts[0].dawdle += 1
  }

  steady
}

// Returns a plan that was made with no thought for the song's notes.
pub fn careless_plan(edit rng: Rng, song: Score) -> Plan {
  var chutes = List<Chute>(), pattern = List<u16>()
  for _ in 0..rng.between(1, 4) {
    chutes.push(Chute {
      part: rng.below(song.parts.size),
      stock: u16(rng.between(0, song.hardware.capacity)),
      pins: times(edit rng, song.turn),
    })
  }

  for _ in 0..rng.between(1, 6) { pattern.push(u16(rng.below(chutes.size))) }
  Plan { chutes, pattern }
}

// Five chutes could play it, but no pattern of 64 slots has their shares, or those of six woven.
pub const hat_in_rounds = """
  turns 1000
  chutes 6
  capacity 6
  reset 600ms
  lift 30ms
  ride 1s
  drum hat drop 46cm return 264ms
  section a
  hat xxxxxxxxxxxxxxxxxxx.xxxx
  play a a a a
  """
