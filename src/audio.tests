import random
import ./model
import ./plan { Chute }
import ./samples
import ./score { Part }

// The marble falls for 45 ms, and the hat rings for 126.
const hats = Score {
  parts: [Part { name: "hat", sound: :drum(:hat), height: 10, return_time: 1, notes: [0, 200] }],
  turn: 400,
}

fn record(stock: u16) -> List<u8> {
  plan = Plan { chutes: [Chute { part: 0, stock, pins: [0, 200] }], pattern: [0] }
  var file = List<u8>()
  Recording.new(hats).write(hats, plan, bytes => file.extend(bytes))
  file
}

fn peak(file: [u8], from_ms: Int, to_ms: Int) -> Int {
  var most = 0
  for i in from_ms * 48..to_ms * 48 {
    most = max(most, Int(i16.wrap(file.load_le16(44 + 2 * i))).abs())
  }

  most
}

test "the header gives the file's real size" {
  file = record(2)
  expect file.le32(4) == u32(file.size - 8) and file.le32(40) == u32(file.size - 44)
}

test "a note is heard when its marble lands, and an empty drop is silent" {
  expect peak(record(2), 0, 45) == 0
  expect peak(record(2), 45, 46) > 10_000 and peak(record(2), 245, 246) > 10_000
  expect peak(record(2), 0, 500) == 29_200
  expect peak(record(1), 45, 46) > 10_000 and peak(record(1), 200, 500) == 0
  expect peak(record(0), 0, 500) == 0
}

test "a run that's too long for the format is refused" {
  expect Recording.new(Score { ..hats, turns: 111_847 }) succeeds
  expect Recording.new(Score { ..hats, turns: 111_848 }) fails TooLong {}
  expect Recording.new(Score { ..hats, turn: 3_600_000_000, turns: 1_000_000_000 }) fails TooLong {}
}

// Short voices make the ring wrap often. Notes that land together may be added in another order.
test "the ring's mix is the sum of a voice for each of the model's landings" (seed: u64) {
  var rng = random.new(seed)
  song = Score { ..samples.song(edit rng), turns: 1 }
  plan = samples.careless_plan(edit rng, song)
  sounds = song.parts.map(_ => List.filled_by(rng.between(1, 200), _ => F32(rng.between(-9, 9))))
  length = (model.lead_in(song) + song.turn) * 48 + 200

  var expected = List.filled(length, F32(0))
  for (time, part) in model.run(song, plan).notes {
    strength = (F32(song.parts[part].height) / 1000.0).sqrt()
    for i, sample in sounds[part] { expected[time * 48 + i] += strength * sample }
  }

  var mixed = List<F32>()
  by_sound = Map.of_pairs(List.filled_by(sounds.size, i => (song.parts[i].sound, sounds[i])))
  Recording { voices: by_sound, ring_size: 201, length }.mix(
    song,
    plan,
    piece => mixed.extend(piece),
  )
  expect mixed.size == length
  for i in 0..length { expect (mixed[i] - expected[i]).abs() < 0.0001 }
}
