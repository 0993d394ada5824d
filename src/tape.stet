// Writes a run's passages as 16-bit samples, with the silences between them. A passage that recurs
// is mixed once, and kept.
import ./catalog { Catalog }
import ./mixer { Mixer, Ringing, tile_size }
import ./passages { Note }
import ./voices { bytes_per_sample, samples_per_millisecond }

const silence = [u8(0); 4096]

// A silence, in samples, and then a kept passage, in bytes.
pub type Piece { rest: Size, at: Size, size: Size }

pub type Tape {
  mixer: read Mixer,
  catalog: Catalog,
  kept: List<u8>,

  // The kept passages mostly come again in the same order, so the bytes from `from` to `to` are
  // held back, to be added as one long piece.
  from: Size = 0,
  to: Size = 0,

  played: Size = 0,  // the samples up to the end of the last passage, leaving out any copies
  copied: Size = 0,
}

pub fn Tape.new(mixer: Mixer, take catalog: Catalog) -> Tape {
  var kept = List<u8>()
  kept.reserve(catalog.recurring_bytes)
  Tape { mixer, catalog, kept }
}

// Writes the passage that starts at `time`. If it's kept, returns a piece that can copy it.
pub fn Tape.write<E>(edit self, time: Int, notes: [Note], add: fn([u8]) fails E) -> Piece? {
  rest = time * samples_per_millisecond - @played
  length = @mixer.length(notes)
  @played += rest + length
  at = @keep(notes) else {
    @flush(rest, add)
    render(@mixer.ringing(notes), length, @catalog.gain(), add)
    return none
  }

  piece = Piece { rest, at, size: length * bytes_per_sample }
  @play(piece, add)
  piece
}

// Writes these pieces `count` times more. The passages that follow are that much later in the file.
pub fn Tape.repeat<E>(edit self, pieces: [Piece], count: Int, add: fn([u8]) fails E) {
  for _ in 0..count {
    for piece in pieces { @play(piece, add) }
  }

  @copied += count * pieces.sum(piece => piece.rest + piece.size / bytes_per_sample)
}

// Ends with as much silence as makes `length` samples in all.
pub fn Tape.finish<E>(take self, length: Size, add: fn([u8]) fails E) {
  @flush(length - @played - @copied, add)
}

// Returns where a passage that recurs is kept, and mixes it if this is its first time.
fn Tape.keep(edit self, notes: [Note]) -> Size? {
  gain = @catalog.gain()
  edit entry = try @catalog.entries.get(notes)
  if entry is :recurs {
    entry = :kept(@kept.size)
    render(@mixer.ringing(notes), @mixer.length(notes), gain, bytes => @kept.extend(bytes))
  }

  if entry is :kept(at) { at } else { none }
}

fn Tape.play<E>(edit self, piece: Piece, add: fn([u8]) fails E) {
  if piece.rest > 0 or piece.at != @to {
    @flush(piece.rest, add)
    @from = piece.at
  }

  @to = piece.at + piece.size
}

// Adds what's held back, and then `rest` samples of silence.
fn Tape.flush<E>(edit self, rest: Size, add: fn([u8]) fails E) {
  add(@kept[@from..@to])
  @from = @to
  size = rest * bytes_per_sample
  for at in 0..size by silence.size { add(silence.first_items(size - at)) }
}

fn render<E>(ringing: [Ringing], length: Size, gain: F32, add: fn([u8]) fails E) {
  var tile = [F32(0); tile_size], bytes = [u8(0); tile_size * bytes_per_sample]
  for at in 0..length by tile_size {
    edit samples = tile.first_items(length - at)
    mixer.mix(ringing, at, edit samples)
    encode(samples, gain, edit bytes)
    add(bytes[..samples.size * bytes_per_sample])
  }
}

simd fn encode(samples: [F32], gain: F32, edit bytes: [u8]) {
  require bytes.size >= samples.size * bytes_per_sample

  for i, sample in samples {
    level = (sample * gain).round().to_int_clamped(-32_768, 32_767)
    bytes.store_le16(i * bytes_per_sample, u16.wrap(level))
  }
}
