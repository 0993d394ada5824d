// Synthesizes the sound that one marble makes on a drum or a bar.
import math { tau }
import random
import ./score { Drum, Millimeters, Sound }

pub const samples_per_millisecond = 48
pub const sample_rate = samples_per_millisecond * 1000

// A voice ends when it has died away to e^-7 of its start, which is about 60 dB down.
const decays_heard = 7.0

// A vibration that dies away. It starts `bend` times its frequency higher, as a struck skin does.
data Mode { hertz: F64, level: F64, decay: F64, bend: F64 = 0.0 }

// A burst of noise, which is bright if its low frequencies are taken out.
data Rattle { level: F64, decay: F64, is_bright: Bool }

data Recipe { modes: List<Mode>, rattle: Rattle }

// The click of a hard marble.
const click = Rattle { level: 0.08, decay: 0.002, is_bright: false }

fn drum_recipe(drum: Drum) -> Recipe {
  match drum {
    :kick => Recipe {
      modes: [Mode { hertz: 52.0, level: 1.0, decay: 0.09, bend: 2.0 }],
      rattle: click,
    }
    :tom => Recipe {
      modes: [Mode { hertz: 120.0, level: 0.8, decay: 0.12, bend: 0.5 }],
      rattle: click,
    }
    :block => Recipe { modes: [Mode { hertz: 880.0, level: 0.6, decay: 0.018 }], rattle: click }
    :snare => Recipe {
      modes: [Mode { hertz: 185.0, level: 0.4, decay: 0.035, bend: 0.3 }],
      rattle: Rattle { level: 0.45, decay: 0.045, is_bright: false },
    }
    :hat => Recipe { modes: [], rattle: Rattle { level: 0.3, decay: 0.018, is_bright: true } }
    :cymbal => Recipe {
      modes: [3150.0, 4370.0, 5890.0].map(hertz => Mode { hertz, level: 0.02, decay: 0.3 }),
      rattle: Rattle { level: 0.3, decay: 0.3, is_bright: true },
    }
  }
}

// A vibraphone's bars are cut so that their overtones are near 4 and 10 times the note.
fn bar_recipe(pitch: Int) -> Recipe {
  hertz = 440.0 * 2.0.pow(F64(pitch - 69) / 12.0)
  modes = [
    Mode { hertz, level: 0.5, decay: 0.28 },
    Mode { hertz: 4.0 * hertz, level: 0.18, decay: 0.09 },
    Mode { hertz: 10.0 * hertz, level: 0.05, decay: 0.025 },
  ]

  Recipe { modes: modes.filter(mode => 2.0 * mode.hertz < F64(sample_rate)), rattle: click }
}

fn recipe_for(sound: Sound) -> Recipe {
  match sound {
    :drum(drum) => drum_recipe(drum)
    :bar(pitch) => bar_recipe(pitch)
  }
}

// A sound is as strong as its marble is fast, which goes with the root of the height.
pub fn strength(height: Millimeters) -> F32 { (F32(height) / 1000.0).sqrt() }

// Returns the samples for a marble that fell a meter.
pub fn voice(sound: Sound) -> List<F32> {
  recipe = recipe_for(sound)
  var longest = recipe.rattle.decay
  for mode in recipe.modes { longest = max(longest, mode.decay) }
  length = (decays_heard * longest * F64(sample_rate)).to_int() else panic("it's a few seconds")

  var noise = random.new(1), last_noise = 0.0, samples = List<F32>()
  for i in 0..length {
    time = F64(i) / F64(sample_rate)
    white = 2.0 * noise.float() - 1.0
    hiss = if recipe.rattle.is_bright { (white - last_noise) / 2.0 } else { white }
    last_noise = white

    var sample = recipe.rattle.level * (-time / recipe.rattle.decay).exp() * hiss
    for mode in recipe.modes { sample += mode.at(time) }
    samples.push(F32(sample))
  }

  samples
}

fn Mode.at(self, time: F64) -> F64 {
  bend_time = 0.02
  cycles = @hertz * (time + @bend * bend_time * (1.0 - (-time / bend_time).exp()))
  @level * (-time / @decay).exp() * (tau * cycles).sin()
}
