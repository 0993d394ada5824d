import random
import ./model
import ./pinning
import ./samples
import ./score { Hardware, Part }
import ./shares

// Each marble is back before the next note.
test "a part that rests needs room for what it's dealt meanwhile" {
  first = Part { name: "A4", sound: :bar(69), height: 1, return_time: 1, notes: [0, 50, 100, 150] }
  second = Part { ..first, name: "B4", notes: [200, 250, 300, 350, 400] }
  hardware = Hardware { lift: 1, ride: 1 }
  expect Swings.new(Score { hardware, parts: [first, second], turn: 450 }).least_total_depth(2) == 4
  expect Swings.new(Score { hardware, parts: [first], turn: 450 }).least_total_depth(2) == 0
}

test "on the model, no chutes and no pattern do with less than the least total depth" {
  var rng = random.new(1), needed_room = 0
  varies = each(false, true)
  for _ in 0..1000 {
    var song = samples.song_that(varies, edit rng)
    song.turn += 1 + rng.below(100)
    for edit part in song.parts { part.return_time = 1 + part.return_time / 8 }
    song.hardware.ride = 1
    song.hardware.reset = 1

    var chutes = List<Chute>(), pattern = List<u16>()
    for part, opens_at in plan.opening_times(song) {
      chutes.append(pinning.chutes_for(song, part, opens_at, rng.between(1, 2)))
    }

    for edit chute in chutes { chute.stock = u32(song.turns * chute.pins.size) }
    pins = chutes.map(chute => Int(chute.pins.size))
    for chute, share in shares.apportion(pins, rng.between(1, 8)) {
      pattern.grow_by(share, u16(chute))
    }

    rng.shuffle(edit pattern)

    run = model.run(song, plan.Plan { chutes, pattern }, :latest)
    least = Swings.new(song).least_total_depth(pattern.size)
    expect least <= run.extremes.sum(extremes => Int(extremes.highest - extremes.lowest))
    if least > 0 { needed_room += 1 }
  }

  expect needed_room >= 50
}
