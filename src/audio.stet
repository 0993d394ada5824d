// Records a simulated run as a WAV file: 48 kHz, 16 bits, one channel.
//
// The only source of sound is the simulation's landings. The run is played twice: first to find
// its loudest sample, so that nothing is clipped, and to see which passages recur. Then each of
// those is mixed once, and kept.
import ./machine
import ./mixer { Mixer, tile_size }
import ./passages { Note }
import ./plan { Plan }
import ./score { Score, Timing }
import ./voices { sample_rate, samples_per_millisecond }

const header_size = 44
const bytes_per_sample = 2

// The loudest sample is scaled to this, which is 1 dB below the most that 16 bits hold.
const full_level: F32 = 29_200.0

// This bounds the memory for passages, with their notes. It's about 11 minutes of different music.
const max_kept_bytes = 64 << 20

// These are about what a passage takes in the survey, apart from its samples.
const entry_bytes = 64
const note_bytes = 8

const silence = [u8(0); 4096]

// A WAV file gives its size in 32 bits, which is about 12 hours.
pub type TooLong {}

// The recording starts with the wheel, and ends when a note on the last step would have died away.
pub type Recording { mixer: Mixer, length: Size }

type Passage = heard_once | recurs | kept(at: Size)

data Survey {
  peak: F32 = 0.0,
  passages: Map<List<Note>, Passage> = Map(),
  recurring_bytes: Size = 0,
  has_every_passage: Bool = true,
}

// A silence, in samples, and then a kept passage, in bytes.
data Piece { rest: Size, at: Size, size: Size }

// The bytes of the kept passages. They mostly come again in the same order, so those from `from` to
// `to` are held back, to be added as one long piece.
type Tape { bytes: List<u8> = [], from: Size = 0, to: Size = 0 }

fn Tape.play<E>(edit self, piece: Piece, add: fn([u8]) fails E) {
  if piece.rest > 0 or piece.at != @to {
    @flush(piece.rest, add)
    @from = piece.at
  }

  @to = piece.at + piece.size
}

// Adds what's held back, and then `rest` samples of silence.
fn Tape.flush<E>(edit self, rest: Size, add: fn([u8]) fails E) {
  add(@bytes[@from..@to])
  @from = @to
  size = rest * bytes_per_sample
  for at in 0..size by silence.size { add(silence.first_items(size - at)) }
}

pub fn Recording.new(song: Score) -> Recording {
  mixer = Mixer.new(song)
  length = i128(song.lead_in() + song.turns * song.turn) * samples_per_millisecond + mixer.longest
  if header_size + length * bytes_per_sample > u32.max_value() { fail TooLong {} }
  Recording { mixer, length: Int(length) }
}

pub fn Recording.write<E>(self, song: Score, plan: Plan, timing: Timing, add: fn([u8]) fails E) {
  @write_within(max_kept_bytes, song, plan, timing, add)
}

fn Recording.write_within<E>(
  self,
  max_bytes: Size,
  song: Score,
  plan: Plan,
  timing: Timing,
  add: fn([u8]) fails E,
) {
  // If every note sounds, then once the first notes have died away, all turns are alike. Two of
  // those and a last one have every passage, and have it twice if it recurs.
  first_alike = Int(@longest_milliseconds()).ceil_div(song.turn)
  is_regular =
    first_alike + 3 < song.turns and machine.simulate(song, plan, timing).empty_drops == 0
  var played = Score { ..song, turns: if is_regular { first_alike + 3 } else { song.turns } }
  var survey = @survey(max_bytes, played, plan, timing)
  gain = if survey.peak > 0.0 { full_level / survey.peak } else { F32(0) }
  add(header(@length))

  // The turns that aren't played are copies of the first that's like them, if that can be kept.
  if not survey.has_every_passage { played.turns = song.turns }
  var copies = song.turns - played.turns, turn = List<Piece>()
  turn_starts = song.lead_in() + first_alike * song.turn
  length = @length - copies * song.turn * samples_per_millisecond

  var tape = Tape {}, written = 0
  tape.bytes.reserve(survey.recurring_bytes)
  passages.each_passage(played, plan, timing, @longest_milliseconds(), (time, notes) => {
    while copies > 0 and time >= turn_starts + song.turn {
      for piece in turn { tape.play(piece, add) }
      copies -= 1
    }

    rest = time * samples_per_millisecond - written
    written += rest + @mixer.length(notes)
    if @keep(edit survey, edit tape, notes, gain) is some(at) {
      piece = Piece { rest, at, size: @mixer.length(notes) * bytes_per_sample }
      tape.play(piece, add)
      if copies > 0 and time >= turn_starts { turn.push(piece) }
    } else {
      tape.flush(rest, add)
      @render(notes, gain, add)
    }
  })

  tape.flush(length - written, add)
}

// Returns where a passage that recurs is on the tape, and mixes it if this is its first time.
fn Recording.keep(self, edit survey: Survey, edit tape: Tape, notes: [Note], gain: F32) -> Size? {
  edit passage = try survey.passages.get(notes)
  if passage is :recurs {
    passage = :kept(tape.bytes.size)
    @render(notes, gain, bytes => tape.bytes.extend(bytes))
  }

  if passage is :kept(at) { at } else { none }
}

fn Recording.longest_milliseconds(self) -> u32 {
  u32(@mixer.longest.ceil_div(samples_per_millisecond))
}

fn Recording.survey(self, max_bytes: Size, song: Score, plan: Plan, timing: Timing) -> Survey {
  var survey = Survey {}, bytes = 0
  passages.each_passage(song, plan, timing, @longest_milliseconds(), (_, notes) => {
    size = @mixer.length(notes) * bytes_per_sample
    if edit survey.passages.get(notes) is some(passage) {
      if passage is :heard_once { survey.recurring_bytes += size }
      passage = :recurs
      return
    }

    survey.peak = @raise_peak(survey.peak, notes)
    bytes += size + entry_bytes + notes.size * note_bytes
    survey.has_every_passage = bytes <= max_bytes
    if survey.has_every_passage { survey.passages[copy notes] = :heard_once }
  })

  survey
}

// Sounds fade, so only the start of a loud passage has to be mixed.
fn Recording.raise_peak(self, peak: F32, notes: [Note]) -> F32 {
  ringing = @mixer.ringing(notes)
  length = @mixer.length(notes)
  var highest = peak, tile = [F32(0); tile_size / 4]
  for at in 0..length by tile.size {
    if mixer.ceiling(ringing, at) <= highest { break }
    edit samples = tile.first_items(length - at)
    mixer.mix(ringing, at, edit samples)
    highest = max(highest, mixer.loudest(samples))
  }

  highest
}

fn Recording.render<E>(self, notes: [Note], gain: F32, add: fn([u8]) fails E) {
  ringing = @mixer.ringing(notes)
  length = @mixer.length(notes)
  var tile = [F32(0); tile_size], bytes = [u8(0); tile_size * bytes_per_sample]
  for at in 0..length by tile_size {
    edit samples = tile.first_items(length - at)
    mixer.mix(ringing, at, edit samples)
    encode(samples, gain, edit bytes)
    add(bytes[..samples.size * bytes_per_sample])
  }
}

simd fn encode(samples: [F32], gain: F32, edit bytes: [u8]) {
  require bytes.size >= samples.size * bytes_per_sample

  for i, sample in samples {
    level = (sample * gain).round().to_int_clamped(-32_768, 32_767)
    bytes.store_le16(i * bytes_per_sample, u16.wrap(level))
  }
}

fn header(length: Size) -> List<u8> {
  data_size = length * bytes_per_sample
  var bytes = copy "RIFF".bytes
  bytes.put_le32(u32(header_size - 8 + data_size))
  bytes.extend("WAVEfmt ")
  bytes.put_le32(16)  // the size of this chunk
  bytes.put_le16(1)   // plain samples
  bytes.put_le16(1)   // channels
  bytes.put_le32(sample_rate)
  bytes.put_le32(sample_rate * bytes_per_sample)
  bytes.put_le16(bytes_per_sample)
  bytes.put_le16(8 * bytes_per_sample)
  bytes.extend("data")
  bytes.put_le32(u32(data_size))
  bytes
}
