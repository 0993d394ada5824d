// Adds up the sounds of a passage.
import ./passages { Note }
import ./score { Score }
import ./voices { samples_per_millisecond }

// Samples are mixed this many at a time, which fit in the fastest cache.
pub const tile_size = 2048

const ceiling_step = 128

// A sound's samples, and for every `ceiling_step` of them, the loudest from there to its end.
data Voice { samples: List<F32>, ceilings: List<F32> }

data Player { voice: Size, strength: F32 }

pub type Mixer { voices: List<Voice>, players: List<Player>, pub readonly longest: Size }

// What's left of a note at the start of a passage.
pub data Ringing { samples: [F32], strength: F32, age: Size, ceilings: [F32] }

pub fn Mixer.new(song: Score) -> Mixer {
  var numbers = Map<score.Sound, Int>()
  choices = song.parts.map(part => numbers.get_or_insert(part.sound, numbers.size))
  Mixer.of(song, voices.voices(numbers.keys()), choices)
}

// `choices` has the position in `sounds` of each part's samples.
pub fn Mixer.of(song: Score, take sounds: List<List<F32>>, choices: [Int]) -> Mixer {
  players = List.filled_by(choices.size, part => {
    Player { voice: choices[part], strength: voices.strength(song.parts[part].height) }
  })

  var all = List<Voice>(), longest = 0
  for samples in take sounds {
    longest = max(longest, samples.size)
    var ceilings = samples.chunks(ceiling_step).map(step => loudest(step))
    for i in reverse 1..ceilings.size { ceilings[i - 1] = max(ceilings[i - 1], ceilings[i]) }
    all.push(Voice { samples, ceilings })
  }

  Mixer { voices: all, players, longest }
}

// Returns how many samples a passage has.
pub fn Mixer.length(self, notes: [Note]) -> Size {
  min(Int(notes[notes.size - 1].gap) * samples_per_millisecond, @longest)
}

// Returns the notes that haven't died away, in order.
pub fn Mixer.ringing(self, notes: [Note]) -> List<Ringing> {
  var ringing = List<Ringing>()
  ringing.reserve(notes.size)
  var age = notes[..notes.size - 1].sum(note => Int(note.gap)) * samples_per_millisecond
  for note in notes {
    player = @players[note.part]
    voice = @voices[player.voice]
    if age < voice.samples.size {
      ringing.push(Ringing {
        samples: voice.samples[age..],
        strength: player.strength,
        age,
        ceilings: voice.ceilings,
      })
    }

    age -= Int(note.gap) * samples_per_millisecond
  }

  ringing
}

// Returns a level that no sample from `at` on is louder than. It's added up in the same order as
// the samples are, so that this holds after rounding too.
pub fn ceiling(ringing: [Ringing], at: Size) -> F32 {
  var sum = F32(0)
  for note in ringing {
    if at < note.samples.size {
      sum += note.strength * note.ceilings[(note.age + at) / ceiling_step]
    }
  }

  sum
}

// Fills `tile` with the samples from `at` on. Floats have to be added in order, but several notes
// are added in each pass, so that their samples are fetched together.
pub simd fn mix(ringing: [Ringing], at: Size, edit tile: [F32]) {
  tile.fill(0.0)
  var next = 0
  while next < ringing.size {
    group = ringing[next..].first_items(4)
    if group is [a, b, c, d] and group.all(note => note.samples.size >= at + tile.size) {
      (w, x) = (a.samples[at..][..tile.size], b.samples[at..][..tile.size])
      (y, z) = (c.samples[at..][..tile.size], d.samples[at..][..tile.size])
      for i in 0..tile.size {
        tile[i] =
          tile[i] + a.strength * w[i] + b.strength * x[i] + c.strength * y[i] + d.strength * z[i]
      }

      next += 4
      continue
    }

    note = ringing[next]
    samples = note.samples[min(at, note.samples.size)..].first_items(tile.size)
    for i in 0..samples.size { tile[i] += note.strength * samples[i] }
    next += 1
  }
}

// Without their signs, floats are in the same order as their bits, and integers vectorize.
pub simd fn loudest(samples: [F32]) -> F32 {
  var most = u32(0)
  for sample in samples { most = max(most, sample.bits() & 0x7fff_ffff) }
  F32.from_bits(most)
}
