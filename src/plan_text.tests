import random
import ./planner
import ./samples
import ./score { Part }

const bell = Score {
  parts: [Part { name: "A4", sound: :bar(69), height: 500, return_time: 100, notes: [0, 250] }],
  turn: 1000,
}

test "a plan as it's written" {
  expect write(bell, planner.make_plan(bell)) == """
    # Untitled, approved for 1 turn of 1s.
    # It takes 2 marbles. The first step of the song is at 0.319s.
    # A pin's place is in milliseconds from the wheel's zero mark.

    wheel 1000

    chute 1 A4 stock 2  # unlatch at 0s
      pin 0  # 0.000 degrees
      pin 250  # 90.000 degrees

    distributor 1

    """
}

test "a gate with a shorter fall is unlatched later, and its pins are late by as much" {
  high = Part { name: "C5", sound: :bar(72), height: 4903, return_time: 100, notes: [0] }
  duet = Score { ..bell, parts: [Part { ..bell.parts[0], notes: [0, 750] }, high] }
  expect write(duet, planner.make_plan(duet)).contains("""
    chute 1 A4 stock 2  # unlatch at 0.681s
      pin 431  # 155.160 degrees
      pin 681  # 245.160 degrees

    chute 2 C5 stock 1  # unlatch at 0s
      pin 0  # 0.000 degrees
    """)
}

test "a plan reads back as it was written" (seed: u64) {
  var rng = random.new(seed)
  song = samples.song(edit rng)
  approved = planner.make_plan(song) catch _ { return }
  expect parse(write(song, approved), song) == :for_this_song(approved.plan)
}

fn approve_saved(text: Str, song: Score) -> Approved? {
  :for_this_song(plan) = parse(text, song) else return none
  if approval.judge(song, plan) is :approved(approved) { approved } else { none }
}

fn drilling_list(text: Str) -> List<Text> {
  text.lines().filter(line => line.ends_with("degrees")).map(line => "{line}")
}

test "a saved plan is approved only if its pins are at the angles that were drilled" {
  var rng = random.new(1), kept = 0
  for _ in 0..300 {
    song = samples.song(edit rng)
    approved = planner.make_plan(song) catch _ { continue }
    saved = write(song, approved)

    edited = Score { ..song, turn: song.turn + rng.below(3) * song.hardware.lift }
    if approve_saved(saved, edited) is some(again) {
      expect drilling_list(write(edited, again)) == drilling_list(saved)
      kept += 1
    }
  }

  expect kept >= 30
}

test "parts with no notes change neither the plan that's made nor a saved one's run" (seed: u64) {
  var rng = random.new(seed)
  song = samples.song_that(each(false, true), edit rng)
  approved = planner.make_plan(song) catch _ { return }
  saved = write(song, approved)

  var edited = copy song
  for index in 0..rng.between(1, 3) {
    silent = Part { ..bell.parts[0], name: "silent{index}", height: rng.between(1, 60), notes: [] }
    edited.parts.insert(rng.below(edited.parts.size + 1), silent)
  }

  expect write(edited, planner.make_plan(edited)) == saved
  expect approve_saved(saved, edited) is some(again)
    and write(edited, again) == saved
    and report.approved(edited, again) == report.approved(song, approved)
}

test "pins may be in any order, and the pattern on several lines" {
  expect parse("chute 1 A4 stock 0\npin 999\npin 0\ndistributor 1\ndistributor 1", bell)
    == :for_this_song(Plan {
      chutes: [Chute { part: 0, stock: 0, pins: [0, 999] }],
      pattern: [0, 0],
    })
}

test "a plan for another wheel may have any parts and pins, and gives only its turn" {
  expect parse("wheel 999\nchute 1 B4 stock 1\npin 3599999999\ndistributor 1", bell)
    == :for_another_wheel(999)
}

fn mistake_in(text: Str) -> Text {
  _ = parse(text, bell) catch mistake { return "{mistake.line else 0}: {mistake.message}" }
  "none"
}

test "a mistake is reported with its line" {
  chute = "chute 1 A4 stock 1\n"
  for (text, expected) in [
    (chute, "0: the distributor has no pattern"),
    ("crank", "1: expected chute, pin or distributor"),
    ("wheel", "1: wheel takes one value"),
    ("wheel 1000 1000", "1: wheel takes one value"),
    ("wheel 1s", "1: expected a whole number from 1 to 3600000000, but found 1s"),
    ("wheel 0", "1: expected a whole number from 1 to 3600000000, but found 0"),
    ("wheel 1000\nwheel 1000", "2: wheel is given twice"),
    ("wheel 999\nwheel 1000", "2: wheel is given twice"),
    ("{chute}wheel 1000", "2: the wheel has to come before the chutes"),
    ("wheel 1000\n{chute}pin 1000", "3: expected a whole number from 0 to 999, but found 1000"),
    ("wheel 1000\nchute 1 B4 stock 1", "2: the score has no part named B4"),
    ("wheel 999\n{chute}", "0: the distributor has no pattern"),
    ("wheel 999\n{chute}pin -1", "3: expected a whole number from 0 to 3599999999, but found -1"),
    ("wheel 999\nchute 1 B4 stock x", "2: expected a whole number from 0 to 65535, but found x"),
    ("chute 1 B4 stock x\ncrank", "1: the score has no part named B4"),
    ("pin 0", "1: a pin has to follow a chute"),
    ("distributor 1", "1: the distributor has to follow the chutes"),
    ("chute 1 A4", "1: expected chute NUMBER PART stock COUNT"),
    ("chute 1 B4 stock 1", "1: the score has no part named B4"),
    ("chute 1 A4 stock -1", "1: expected a whole number from 0 to 65535, but found -1"),
    ("{chute}{chute}", "2: expected chute 2 next"),
    ("{chute}pin 1000", "2: expected a whole number from 0 to 999, but found 1000"),
    ("{chute}distributor 2", "2: expected a whole number from 1 to 1, but found 2"),
  ] {
    expect mistake_in(text) == expected
  }
}
