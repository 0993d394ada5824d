fn voice(sound: Sound) -> List<F32> { voices([sound])[0] }

fn peak(samples: [F32]) -> F32 {
  samples.map(sample => sample.abs()).max_by(size => size) else 0.0
}

test "a bar is in tune" {
  for (pitch, hertz) in [(57, 220), (69, 440), (72, 523)] {
    second = voice(:bar(pitch))[sample_rate / 2..][..sample_rate]
    var cycles = 0
    for i in 1..second.size { cycles += Int(second[i - 1] < 0.0 and second[i] >= 0.0) }
    expect (cycles - hertz).abs() <= 1
  }
}

test "every sound starts at once, and has died away by its end" {
  for sound in Drum.all.map(drum => Sound.drum(drum)) + [:bar(0), :bar(127)] {
    samples = voice(sound)
    expect peak(samples.first_items(96)) > 0.05
    expect peak(samples.last_items(96)) < 0.002
  }
}

test "four times the height is twice as strong" { expect strength(1000) == 2.0 * strength(250) }

// Works out every sample in full.
fn plain_voice(sound: Sound) -> List<F32> {
  recipe = recipe_for(sound)
  var longest = recipe.rattle.decay
  for mode in recipe.modes { longest = max(longest, mode.decay) }
  length = (decays_heard * longest * F64(sample_rate)).to_int() else panic("it's a few seconds")

  var noise = random.new(1), last_noise = 0.0, samples = List<F32>()
  for i in 0..length {
    time = F64(i) / F64(sample_rate)
    white = 2.0 * noise.float() - 1.0
    hiss = if recipe.rattle.is_bright { (white - last_noise) / 2.0 } else { white }
    last_noise = white

    var sample = recipe.rattle.level * (-time / recipe.rattle.decay).exp() * hiss
    for mode in recipe.modes { sample += mode.at(time) }
    samples.push(F32(sample))
  }

  samples
}

test "every drum has exactly the plain version's samples" {
  for drum in Drum.all { expect voice(:drum(drum)) == plain_voice(:drum(drum)) }
}

test "every bar has exactly the plain version's samples" {
  set_time_limit(120s)
  for pitch in 0..=127 { expect voice(:bar(pitch)) == plain_voice(:bar(pitch)) }
}
