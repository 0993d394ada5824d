fn peak(samples: [F32]) -> F32 {
  samples.map(sample => sample.abs()).max_by(size => size) else 0.0
}

test "a bar is in tune" {
  for (pitch, hertz) in [(57, 220), (69, 440), (72, 523)] {
    second = voice(:bar(pitch))[sample_rate / 2..][..sample_rate]
    var cycles = 0
    for i in 1..second.size { cycles += Int(second[i - 1] < 0.0 and second[i] >= 0.0) }
    expect (cycles - hertz).abs() <= 1
  }
}

test "every sound starts at once, and has died away by its end" {
  for sound in Drum.all.map(drum => Sound.drum(drum)) + [:bar(0), :bar(127)] {
    samples = voice(sound)
    expect peak(samples.first_items(96)) > 0.05
    expect peak(samples.last_items(96)) < 0.002
  }
}

test "four times the height is twice as strong" { expect strength(1000) == 2.0 * strength(250) }
