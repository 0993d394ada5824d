// Synthesizes the sound that one marble makes on a drum or a bar.
import math { tau }
import random
import ./score { Drum, Millimeters, Sound }

pub const samples_per_millisecond = 48
pub const bytes_per_sample = 2
pub const sample_rate = samples_per_millisecond * 1000

// A voice ends when it has died away to e^-7 of its start, which is about 60 dB down.
const decays_heard = 7.0

const block_size = 256

// A rattle that has faded below this is left out of the estimates, and counted as an error.
const faintest_rattle = 1e-18

// A vibration that dies away. It starts `bend` times its frequency higher, as a struck skin does.
data Mode { hertz: F64, level: F64, decay: F64, bend: F64 = 0.0 }

// A burst of noise, which is bright if its low frequencies are taken out.
data Rattle { level: F64, decay: F64, is_bright: Bool }

data Recipe { modes: List<Mode>, rattle: Rattle }

// The click of a hard marble.
const click = Rattle { level: 0.08, decay: 0.002, is_bright: false }

fn drum_recipe(drum: Drum) -> Recipe {
  match drum {
    :kick => Recipe {
      modes: [Mode { hertz: 52.0, level: 1.0, decay: 0.09, bend: 2.0 }],
      rattle: click,
    }
    :tom => Recipe {
      modes: [Mode { hertz: 120.0, level: 0.8, decay: 0.12, bend: 0.5 }],
      rattle: click,
    }
    :block => Recipe { modes: [Mode { hertz: 880.0, level: 0.6, decay: 0.018 }], rattle: click }
    :snare => Recipe {
      modes: [Mode { hertz: 185.0, level: 0.4, decay: 0.035, bend: 0.3 }],
      rattle: Rattle { level: 0.45, decay: 0.045, is_bright: false },
    }
    :hat => Recipe { modes: [], rattle: Rattle { level: 0.3, decay: 0.018, is_bright: true } }
    :cymbal => Recipe {
      modes: [3150.0, 4370.0, 5890.0].map(hertz => Mode { hertz, level: 0.02, decay: 0.3 }),
      rattle: Rattle { level: 0.3, decay: 0.3, is_bright: true },
    }
  }
}

// A vibraphone's bars are cut so that their overtones are near 4 and 10 times the note.
fn bar_recipe(pitch: Int) -> Recipe {
  hertz = 440.0 * 2.0.pow(F64(pitch - 69) / 12.0)
  modes = [
    Mode { hertz, level: 0.5, decay: 0.28 },
    Mode { hertz: 4.0 * hertz, level: 0.18, decay: 0.09 },
    Mode { hertz: 10.0 * hertz, level: 0.05, decay: 0.025 },
  ]

  Recipe { modes: modes.filter(mode => 2.0 * mode.hertz < F64(sample_rate)), rattle: click }
}

fn recipe_for(sound: Sound) -> Recipe {
  match sound {
    :drum(drum) => drum_recipe(drum)
    :bar(pitch) => bar_recipe(pitch)
  }
}

// A sound is as strong as its marble is fast, which goes with the root of the height.
pub fn strength(height: Millimeters) -> F32 { (F32(height) / 1000.0).sqrt() }

// Returns each sound's samples, for a marble that fell a meter.
pub fn voices(sounds: [Sound]) -> List<List<F32>> {
  recipes = sounds.map(recipe_for)

  // Every rattle has the same noise. Sample i's comes at i + 1, after a 0.
  longest = recipes.map(recipe => recipe.length()).max() else 0
  var rng = random.new(1), noise = List.filled(longest.round_up(block_size) + 1, 0.0)
  for edit white in noise[1..] { white = 2.0 * rng.float() - 1.0 }
  recipes.map(recipe => recipe.render(noise))
}

fn Recipe.length(self) -> Size {
  var longest = @rattle.decay
  for mode in @modes { longest = max(longest, mode.decay) }
  (decays_heard * longest * F64(sample_rate)).to_int() else panic("it's a few seconds")
}

fn time_of(sample: Int) -> F64 { F64(sample) / F64(sample_rate) }

// This defines the sound, but is too slow to use for every sample.
fn Recipe.sample(self, noise: [F64], i: Size) -> F32 {
  time = time_of(i)
  hiss = if @rattle.is_bright { (noise[i + 1] - noise[i]) / 2.0 } else { noise[i + 1] }
  var sample = @rattle.level * (-time / @rattle.decay).exp() * hiss
  for mode in @modes { sample += mode.at(time) }
  F32(sample)
}

// Within a block, a mode is a mix of the same two fading waves, so it takes no sine or exponential.
// That gives a close estimate of each sample. Only where its error could change how it's rounded,
// which is about one time in 500, is the sample worked out in full.
fn Recipe.render(self, noise: [F64]) -> List<F32> {
  fades = List.filled_by(block_size, i => (-time_of(i) / @rattle.decay).exp())
  waves = @modes.map(mode => Waves.new(mode))
  var samples = List.filled(@length().round_up(block_size), F32(0))
  var estimates = [0.0; block_size]
  for first in 0..samples.size by block_size {
    time = time_of(first)
    level = @rattle.level * (-time / @rattle.decay).exp()
    if level < faintest_rattle {
      estimates.fill(0.0)
    } else {
      (now, before) = if @rattle.is_bright { (level / 2.0, -level / 2.0) } else { (level, 0.0) }
      start_with_rattle(edit estimates, fades, noise[first..][..block_size + 1], now, before)
    }

    var error = faintest_rattle + error_of(level, time / @rattle.decay)
    for i, mode in @modes { error += mode.add_to(edit estimates, waves[i], first) }

    edit block = samples[first..][..block_size]
    if round(estimates, error, edit block) { continue }
    for i, estimate in estimates {
      if F32(estimate - error) != F32(estimate + error) { block[i] = @sample(noise, first + i) }
    }
  }

  samples.truncate(@length())
  samples
}

// A float's error grows with its size, and so does that of its sine or exponential. This allows
// for 18 roundings of `argument`, where the sample and its estimate have at most 8 between them.
fn error_of(level: F64, argument: F64) -> F64 { 2e-15 * level * (argument + 10.0) }

// One block of a mode that begins at full strength, from a zero and from a crest.
data Waves { sines: [F64; block_size], cosines: [F64; block_size] }

fn Waves.new(mode: Mode) -> Waves {
  var waves = Waves { sines: [0.0; block_size], cosines: [0.0; block_size] }
  for i in 0..block_size {
    fade = (-time_of(i) / mode.decay).exp()
    angle = tau * mode.hertz * time_of(i)
    (waves.sines[i], waves.cosines[i]) = (fade * angle.sin(), fade * angle.cos())
  }

  waves
}

// Adds the block that begins at sample `first`, and returns a bound on its error.
fn Mode.add_to(self, edit estimates: [F64; block_size], waves: Waves, first: Size) -> F64 {
  time = time_of(first)
  level = @level * (-time / @decay).exp()
  if @bend != 0.0 {
    for i in 0..block_size { estimates[i] += @at(time_of(first + i)) }
    return error_of(level, 0.0)
  }

  angle = tau * @hertz * time
  add_waves(edit estimates, waves, level * angle.cos(), level * angle.sin())
  error_of(level, (tau * @hertz + 1.0 / @decay) * time_of(first + block_size))
}

simd fn start_with_rattle(
  edit estimates: [F64; block_size],
  fades: [F64],
  noise: [F64],
  now: F64,
  before: F64,
) {
  require fades.size == block_size, noise.size == block_size + 1

  for i in 0..block_size {
    estimates[i] = fades[i] * (now * noise[i + 1] + before * noise[i])
  }
}

simd fn add_waves(edit estimates: [F64; block_size], waves: Waves, sine: F64, cosine: F64) {
  for i in 0..block_size {
    estimates[i] += sine * waves.sines[i] + cosine * waves.cosines[i]
  }
}

// Returns whether every sample is sure.
simd fn round(estimates: [F64; block_size], error: F64, edit samples: [F32]) -> Bool {
  require samples.size == block_size

  var unsure = u32(0)
  for i in 0..block_size {
    samples[i] = F32(estimates[i] + error)
    unsure |= u32(samples[i] != F32(estimates[i] - error))
  }

  unsure == 0
}

fn Mode.at(self, time: F64) -> F64 {
  bend_time = 0.02
  cycles = @hertz * (time + @bend * bend_time * (1.0 - (-time / bend_time).exp()))
  @level * (-time / @decay).exp() * (tau * cycles).sin()
}
