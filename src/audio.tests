import random
import ./model
import ./performance { Performance }
import ./plan { Chute }
import ./planner
import ./samples
import ./score { Hardware, Part }

// The marble falls for 45 ms, and the hat rings for 126.
const hats = Score {
  parts: [Part { name: "hat", sound: :drum(:hat), height: 10, return_time: 1, notes: [0, 200] }],
  turn: 400,
}

fn record(stock: u16) -> List<u8> {
  plan = Plan { chutes: [Chute { part: 0, stock, pins: [0, 200] }], pattern: [0] }
  var file = List<u8>()
  Recording.new(hats).write(hats, plan, :latest, bytes => file.extend(bytes))
  file
}

fn peak(file: [u8], from_ms: Int, to_ms: Int) -> Int {
  var most = 0
  for i in from_ms * 48..to_ms * 48 {
    most = max(most, Int(i16.wrap(file.load_le16(44 + 2 * i))).abs())
  }

  most
}

test "the header gives the file's real size" {
  file = record(2)
  expect file.le32(4) == u32(file.size - 8) and file.le32(40) == u32(file.size - 44)
}

test "a note is heard when its marble lands, and an empty drop is silent" {
  expect peak(record(2), 0, 45) == 0
  expect peak(record(2), 45, 46) > 10_000 and peak(record(2), 245, 246) > 10_000
  expect peak(record(2), 0, 500) == 29_200
  expect peak(record(1), 45, 46) > 10_000 and peak(record(1), 200, 500) == 0
  expect peak(record(0), 0, 500) == 0
}

test "a run that's too long for the format is refused" {
  expect Recording.new(Score { ..hats, turns: 111_847 }) succeeds
  expect Recording.new(Score { ..hats, turns: 111_848 }) fails TooLong {}
  expect Recording.new(Score { ..hats, turn: 3_600_000_000, turns: 1_000_000_000 }) fails TooLong {}
}

// Adds up a voice for each landing, in one long list.
fn plain_samples(
  song: Score,
  landings: [(Int, Int)],
  sounds: [List<F32>],
  length: Size,
) -> List<F32> {
  var mixed = List.filled(length, F32(0))
  for (time, part) in landings {
    strength = (F32(song.parts[part].height) / 1000.0).sqrt()
    for i, sample in sounds[part] { mixed[time * 48 + i] += strength * sample }
  }

  mixed
}

fn plain_levels(samples: [F32]) -> List<Int> {
  loudest = samples.map(sample => sample.abs()).max_by(size => size) else 0.0
  gain = if loudest > 0.0 { 29_200.0 / loudest } else { F32(0) }
  samples.map(sample => (sample * gain).round().to_int() else panic("it's finite"))
}

fn levels(
  recording: Recording,
  max_bytes: Size,
  song: Score,
  plan: Plan,
  timing: Timing,
) -> List<Int> {
  var file = List<u8>()
  recording.write_within(max_bytes, song, plan, timing, bytes => file.extend(bytes))
  List.filled_by(file.size / 2 - 22, i => Int(i16.wrap(file.load_le16(44 + 2 * i))))
}

// Notes that land together are added in the order of their drops, which the model doesn't keep. So
// the order is the machine's, and the landings themselves are checked against the model's.
fn landings(song: Score, plan: Plan, timing: Timing) -> List<(Int, Int)> {
  Performance.new(song, plan, timing).map(flight => (flight.lands_at, Int(flight.part)))
}

test "the recording is the sum of a voice for each of the model's landings" (seed: u64) {
  var rng = random.new(seed)
  (varies, timing) = each((false, Timing.latest), (true, Timing.latest), (true, Timing.earliest))
  song = Score { ..samples.song_that(varies, edit rng), turns: rng.between(1, 9) }
  var plan = samples.careless_plan(edit rng, song)
  if rng.below(2) == 0 {
    plan = planner.make_plan(song).plan catch _ { plan }
  }

  longest = rng.between(1, 3000)
  sounds = song.parts.map(_ => noise(rng.between(1, longest), edit rng))
  expect_sum_of_landings(song, plan, timing, sounds, rng.below(20_000))
}

// The marble falls for 14 ms, and is back after 16.
const roll = Score {
  hardware: Hardware { reset: 1, lift: 1, ride: 1 },
  parts: [Part { name: "hat", sound: :drum(:hat), height: 1, return_time: 1, notes: [0, 2, 3] }],
  turn: 5,
  turns: 800,
}

test "a chute that runs dry after thousands of notes is heard until then, and no longer" {
  set_time_limit(120s)

  // One marble in a hundred goes to a chute with no pins, so the first turns are all alike.
  chutes = [Chute { part: 0, stock: 24, pins: [0, 2, 3] }, Chute { part: 0, stock: 0, pins: [] }]
  plan = Plan { chutes, pattern: List.filled_by(100, slot => u16(slot == 99)) }
  expect machine.simulate(roll, plan, :latest).first_fault is some(fault)
    and fault.at > 400 * roll.turn

  var rng = random.new(1)
  expect_sum_of_landings(roll, plan, :latest, [noise(400, edit rng)], 5000)
}

fn noise(length: Size, edit rng: random.Rng) -> List<F32> {
  List.filled_by(length, i => F32(rng.between(-9, 9)) / F32(1 + i / 100))
}

fn expect_sum_of_landings(
  song: Score,
  plan: Plan,
  timing: Timing,
  sounds: [List<F32>],
  some_bytes: Size,
) {
  notes = landings(song, plan, timing)
  expect notes.sorted() == model.run(song, plan, timing).notes

  mixer = Mixer.of(song, sounds, List.filled_by(sounds.size, i => i))
  length = (model.lead_in(song) + song.turns * song.turn) * 48 + mixer.longest
  expected = plain_levels(plain_samples(song, notes, sounds, length))
  for max_bytes in [0, some_bytes, max_kept_bytes] {
    expect levels(Recording { mixer, length }, max_bytes, song, plan, timing) == expected
  }
}

test "the sample song's recording is the plain sum of its voices" {
  set_time_limit(120s)
  song = samples.parse(samples.korobeiniki)
  plan = planner.make_plan(song).plan
  recording = Recording.new(song)
  sounds = voices.voices(song.parts.map(part => part.sound))
  expect levels(recording, max_kept_bytes, song, plan, :latest)
    == plain_levels(plain_samples(song, landings(song, plan, :latest), sounds, recording.length))
}
