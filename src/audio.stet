// Records a simulated run as a WAV file: 48 kHz, 16 bits, one channel.
//
// The only source of sound is the simulation's landings. They come in order, so the mix needs just
// a ring as long as the longest voice, however long the run is.
import ./machine
import ./plan { Plan }
import ./score { Score, Sound }
import ./voices { sample_rate, samples_per_millisecond }

const header_size = 44
const bytes_per_sample = 2

// The loudest sample is scaled to this, which is 1 dB below the most that 16 bits hold.
const full_level: F32 = 29_200.0

// A WAV file gives its size in 32 bits, which is about 12 hours.
pub type TooLong {}

// The recording starts with the wheel, and ends when a note on the last step would have died away.
pub type Recording { voices: Map<Sound, List<F32>>, ring_size: Size, length: Size }

pub fn Recording.new(song: Score) -> Recording {
  sounds = Set.of(song.parts.map(part => part.sound)).keys()
  var by_sound = Map<Sound, List<F32>>(), longest = 0
  for i, voice in take voices.voices(sounds) {
    longest = max(longest, voice.size)
    by_sound[sounds[i]] = voice
  }

  length = i128(song.lead_in() + song.turns * song.turn) * samples_per_millisecond + longest
  if header_size + length * bytes_per_sample > u32.max_value() { fail TooLong {} }
  Recording { voices: by_sound, ring_size: longest + 1, length: Int(length) }
}

// Plays the run twice, first to find its loudest sample, so that nothing is clipped.
pub fn Recording.write<E>(self, song: Score, plan: Plan, add: fn([u8]) fails E) {
  var peak = F32(0)
  @mix(song, plan, samples => { peak = max(peak, loudest(samples)) })
  gain = if peak > 0.0 { full_level / peak } else { F32(0) }

  add(header(@length))
  var bytes = List.filled(@ring_size * bytes_per_sample, u8(0))
  @mix(song, plan, samples => {
    encode(samples, gain, edit bytes)
    add(bytes[..samples.size * bytes_per_sample])
  })
}

// Passes all the samples to `emit`, a piece at a time.
fn Recording.mix<E>(self, song: Score, plan: Plan, emit: fn([F32]) fails E) {
  var ring = List.filled(@ring_size, F32(0)), emitted = 0
  machine.perform(song, plan, flight => {
    flush(edit ring, edit emitted, flight.lands_at * samples_per_millisecond, emit)

    part = song.parts[flight.part]
    voice = @voices.get(part.sound) else panic("each part's voice was made")
    strength = voices.strength(part.height)
    start = emitted % ring.size
    before_wrap = min(voice.size, ring.size - start)
    add_to(edit ring[start..start + before_wrap], voice[..before_wrap], strength)
    add_to(edit ring[..voice.size - before_wrap], voice[before_wrap..], strength)
  })

  flush(edit ring, edit emitted, @length, emit)
}

// Emits the samples before `end`, which no later landing can change, and clears their places.
fn flush<E>(edit ring: [F32], edit emitted: Int, end: Int, emit: fn([F32]) fails E) {
  while emitted < end {
    start = emitted % ring.size
    size = min(end - emitted, ring.size - start)
    emit(ring[start..start + size])
    ring[start..start + size].fill(0.0)
    emitted += size
  }
}

simd fn add_to(edit mix: [F32], voice: [F32], strength: F32) {
  require mix.size == voice.size

  for i in 0..mix.size { mix[i] += strength * voice[i] }
}

// Without their signs, floats are in the same order as their bits, and integers vectorize.
simd fn loudest(samples: [F32]) -> F32 {
  var most = u32(0)
  for sample in samples { most = max(most, sample.bits() & 0x7fff_ffff) }
  F32.from_bits(most)
}

simd fn encode(samples: [F32], gain: F32, edit bytes: [u8]) {
  require bytes.size >= samples.size * bytes_per_sample

  for i, sample in samples {
    level = (sample * gain).round().to_int_clamped(-32_768, 32_767)
    bytes.store_le16(i * bytes_per_sample, u16.wrap(level))
  }
}

fn header(length: Size) -> List<u8> {
  data_size = length * bytes_per_sample
  var bytes = copy "RIFF".bytes
  bytes.put_le32(u32(header_size - 8 + data_size))
  bytes.extend("WAVEfmt ")
  bytes.put_le32(16)  // the size of this chunk
  bytes.put_le16(1)   // plain samples
  bytes.put_le16(1)   // channels
  bytes.put_le32(sample_rate)
  bytes.put_le32(sample_rate * bytes_per_sample)
  bytes.put_le16(bytes_per_sample)
  bytes.put_le16(8 * bytes_per_sample)
  bytes.extend("data")
  bytes.put_le32(u32(data_size))
  bytes
}
