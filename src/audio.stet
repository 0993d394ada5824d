// Records a simulated run as a WAV file: 48 kHz, 16 bits, one channel.
//
// The only source of sound is the simulation's landings. The run is played twice: first for a
// catalog of its passages, and then onto the tape. Turns that are alike are copied, and not played.
import ./catalog { Catalog }
import ./machine
import ./mixer { Mixer }
import ./passages { Passages }
import ./plan { Plan }
import ./score { Score, Timing }
import ./tape { Piece, Tape }
import ./voices { bytes_per_sample, sample_rate, samples_per_millisecond }

const header_size = 44

// This bounds the memory for passages, with their notes. It's about 11 minutes of different music.
const max_kept_bytes = 64 << 20

// A WAV file gives its size in 32 bits, which is about 12 hours.
pub type TooLong {}

// The recording starts with the wheel, and ends when a note on the last step would have died away.
pub type Recording { mixer: Mixer, length: Size }

// The turn from `from` up to but not including `until` is followed by `copies` just like it.
data Repeat { from: Int, until: Int, copies: Int }

pub fn Recording.new(song: Score) -> Recording {
  mixer = Mixer.new(song)
  length = i128(song.lead_in() + song.turns * song.turn) * samples_per_millisecond + mixer.longest
  if header_size + length * bytes_per_sample > u32.max_value() { fail TooLong {} }
  Recording { mixer, length: Int(length) }
}

pub fn Recording.write<E>(self, song: Score, plan: Plan, timing: Timing, add: fn([u8]) fails E) {
  @write_within(max_kept_bytes, song, plan, timing, add)
}

fn Recording.write_within<E>(
  self,
  max_bytes: Size,
  song: Score,
  plan: Plan,
  timing: Timing,
  add: fn([u8]) fails E,
) {
  repeat = @find_repeat(song, plan, timing)
  catalog = Catalog.new(@mixer, @passages(song, plan, timing, repeat), max_bytes)

  // A turn can only be copied if all its passages can be kept.
  copied = if catalog.has_every_passage { repeat } else { none }
  var run = @passages(song, plan, timing, copied), tape = Tape.new(@mixer, catalog)
  add(header(@length))
  if copied is some(turn) { write_through(turn, edit run, edit tape, add) }
  run.each_remaining((time, notes) => { _ = tape.write(time, notes, add) })
  tape.finish(@length, add)
}

// If every note sounds, then once the first notes have died away, all turns are alike. Two of those
// and a last one have every passage, and have it twice if it recurs. The others needn't be played.
fn Recording.find_repeat(self, song: Score, plan: Plan, timing: Timing) -> Repeat? {
  first_alike = Int(@longest_milliseconds()).ceil_div(song.turn)
  copies = song.turns - (first_alike + 3)
  if copies <= 0 or machine.simulate(song, plan, timing).empty_drops > 0 { return none }

  from = song.lead_in() + first_alike * song.turn
  Repeat { from, until: from + song.turn, copies }
}

// Returns the run's passages, without the turns that are copies.
fn Recording.passages(self, song: Score, plan: Plan, timing: Timing, repeat: Repeat?) -> Passages {
  played = Score { ..song, turns: song.turns - (repeat?.copies else 0) }
  Passages.new(played, plan, timing, @longest_milliseconds())
}

// Writes the run as far as the end of the turn that repeats, and then its copies.
fn write_through<E>(repeat: Repeat, edit run: Passages, edit tape: Tape, add: fn([u8]) fails E) {
  run.each_before(repeat.from, (time, notes) => { _ = tape.write(time, notes, add) })

  var pieces = List<Piece>()
  run.each_before(repeat.until, (time, notes) => {
    pieces.push(tape.write(time, notes, add) else panic("the next turn has the same passages"))
  })

  tape.repeat(pieces, repeat.copies, add)
}

fn Recording.longest_milliseconds(self) -> u32 {
  u32(@mixer.longest.ceil_div(samples_per_millisecond))
}

fn header(length: Size) -> List<u8> {
  data_size = length * bytes_per_sample
  var bytes = copy "RIFF".bytes
  bytes.put_le32(u32(header_size - 8 + data_size))
  bytes.extend("WAVEfmt ")
  bytes.put_le32(16)  // the size of this chunk
  bytes.put_le16(1)   // plain samples
  bytes.put_le16(1)   // channels
  bytes.put_le32(sample_rate)
  bytes.put_le32(sample_rate * bytes_per_sample)
  bytes.put_le16(bytes_per_sample)
  bytes.put_le16(8 * bytes_per_sample)
  bytes.extend("data")
  bytes.put_le32(u32(data_size))
  bytes
}
