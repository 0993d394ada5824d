// What `check` says of a saved or edited plan, and of one whose score has changed.
import server/scenarios { CommandResult, read_file, read_file_bytes, run_command, write_file }
import ../main { save_edited_plan, save_plan, with_tool }
import ../scores { beat, beat_report, kick_loop, one_hat }

const duet = """
  title Duet
  tempo 100
  steps 2
  turns 3
  ride 300ms
  bar low C3 drop 20cm return 400ms
  bar F#4 drop 0.8m return 0.9s  # the highest
  section a
  notes low+F#4 . | F#4 low
  low x. | ..
  section b
  F#4 .x
  play a b
  """

const duet_plan = """
  wheel 1800
  chute 1 low stock 2
  pin 202
  pin 1102
  chute 2 F#4 stock 2
  pin 0
  pin 600
  pin 1500
  distributor 1 2 2 1 2
  """

fn wrong_wheel(wheel: Str, song: Str) -> CommandResult {
  why = "The wheel was drilled for a turn of {wheel}, but the song takes {song}."
  CommandResult { exit_code: 1, stdout: "Loop: refused\n{why}\n" }
}

test "a saved plan is approved again, and can't be overwritten by its own check" with scenarios {
  with_tool(() => {
    save_edited_plan("# Beat", "# Mine")
    expect run_command("check beat saved") == CommandResult { stdout: beat_report }
    expect run_command("check beat saved --out saved")
      == CommandResult { exit_code: 2, stderr: "marbles: saved would overwrite saved\n" }
  })
}

test "a plan that runs dry or overflows is refused, and isn't saved" with scenarios {
  with_tool(() => {
    // All four kicks are lost, and so are three hats, for want of the kicks' marbles.
    save_edited_plan("kick stock 3", "kick stock 0")
    starved = run_command("check beat saved --out copy")
    expect starved.exit_code == 1 and read_file("copy") is none
    expect starved.stdout.lines()[..3] == [
      "Beat: refused",
      "7 empty drops and 0 overflows, so 13 of 20 notes sounded",
      "First, chute 1 (kick) is empty when its pin comes, 0s after the wheel starts.",
    ]

    save_edited_plan("distributor 3 2 3 2 1", "distributor 1")
    write_file("beat", "capacity 4\n{beat}")
    flooded = run_command("check beat saved")
    expect flooded.exit_code == 1
    expect flooded.stdout.lines()[1] == "9 empty drops and 7 overflows, so 11 of 20 notes sounded"
  })
}

test "a hand-made plan for tuned bars is refused for its run, or for a pin that's late"
    with scenarios {
  with_tool(() => {
    write_file("duet", duet)
    write_file("saved", duet_plan)
    expect run_command("check duet saved") == CommandResult {
      exit_code: 1,
      stdout: """
        Duet: refused
        3 empty drops and 0 overflows, so 12 of 15 notes sounded
        First, chute 2 (F#4) is empty when its pin comes, 1.5s after the wheel starts.

        chute  plays  pins  slots  stock  lowest  highest  left
            1  low       2      2      2       0        2     2
            2  F#4       3      3      2       0        2     2

        """,
    }

    write_file("saved", duet_plan.replace("F#4 stock 2", "F#4 stock 4").replace("600", "601"))
    expect run_command("check duet saved") == CommandResult {
      exit_code: 1,
      stdout: "Duet: refused\nThe pins for F#4 don't play its notes in the score.\n",
    }
  })
}

test "an overflow is reported with its time" with scenarios {
  with_tool(() => {
    write_file("one", "capacity 1\nbar A4 drop 50cm return 81ms\nsection a\nA4 x...\nplay a")
    write_file("saved", "chute 1 A4 stock 1\npin 0\nchute 2 A4 stock 1\ndistributor 2")
    expect run_command("check one saved").stdout.lines()[2]
      == "First, chute 2 (A4) overflows, 2.4s after the wheel starts."
  })
}

test "a plan that doesn't fit the machine or the song is refused" with scenarios {
  with_tool(() => {
    for (settings, from, to, why) in [
      ("chutes 2", "#", "#", "It has 3 chutes, but there's room for 2."),
      ("slots 4", "#", "#", "It takes 5 slots, but the distributor has 4."),
      ("", "stock 4", "stock 25", "The stock of chute 2 (hat) is more than the 24 that it holds."),
      ("", "pin 500 ", "pin 199 ", "Two pins of chute 1 (kick) are less than 200ms apart."),
      ("", "pin 500 ", "pin 501 ", "The pins for kick don't play its notes in the score."),
    ] {
      save_edited_plan(from, to)
      write_file("other", "{settings}\n{beat}")
      expect run_command("check other saved")
        == CommandResult { exit_code: 1, stdout: "Beat: refused\n{why}\n" }
    }

    expect run_command("check beat beat") == CommandResult {
      exit_code: 2,
      stderr: "marbles: beat: line 1: expected chute, pin or distributor\n",
    }
  })
}

test "a chute with one pin is refused for the wheel's length, and not for two pins" with scenarios {
  with_tool(() => {
    write_file("tick", "reset 600ms\n" + one_hat("x..."))
    write_file("saved", "chute 1 hat stock 1\npin 0\ndistributor 1")
    expect run_command("check tick saved") == CommandResult {
      exit_code: 1,
      stdout: "Untitled: refused\nA gate can't reset in one turn of the wheel, which takes 0.5s.\n",
    }
  })
}

test "a saved plan is refused for a song that has grown or shrunk, and nothing is saved"
    with scenarios {
  with_tool(() => {
    write_file("loop", kick_loop)
    expect run_command("plan loop --out saved") == CommandResult {
      stdout: """
        Loop: approved
        8 notes in 1 turn of 2s, with no empty drop and no overflow

        chute  plays  pins  slots  stock  lowest  highest  left
            1  kick      8      1      8       0        8     8

        distributor: 1
        stock: 8 marbles

        """,
    }

    write_file("rest", "{kick_loop}\nsection rest\nkick ................\nplay rest")
    expect run_command("check rest saved --turns 20 --out a --svg b --wav c")
      == wrong_wheel("2s", "4s")
    expect ["a", "b", "c"].all(name => read_file_bytes(name) is none)

    write_file("short", kick_loop.replace("x.x.x.x.x.x.x.x.", "x.x.x.x.x.x."))
    expect run_command("check short saved") == wrong_wheel("2s", "1.5s")
  })
}

test "the wrong wheel comes before any other reason" with scenarios {
  with_tool(() => {
    write_file("loop", kick_loop)
    expect run_command("plan loop --out saved").exit_code == 0
    longer = kick_loop.replace("play a", "play a a")
    write_file(
      "other",
      each("capacity 1\n{longer}", "reset 9s\n{longer}", longer.replace("kick", "tom")),
    )
    expect run_command("check other saved --spare 100") == wrong_wheel("2s", "4s")

    write_file("edited", "wheel 1\nchute 1 kick stock 8\npin 2500\ndistributor 1")
    expect run_command("check loop edited") == wrong_wheel("0.001s", "2s")
  })
}

test "a part that the score lacks is bad input only if the wheel is the song's" with scenarios {
  with_tool(() => {
    write_file("loop", kick_loop)
    chutes = "chute 1 tom stock 1\npin 2500\ndistributor 1"
    write_file("other", "wheel 1000\n{chutes}")
    expect run_command("check loop other") == wrong_wheel("1s", "2s")
    expect run_command("check loop other --out other")
      == CommandResult { exit_code: 2, stderr: "marbles: other would overwrite other\n" }

    write_file("other", "wheel 2000\n{chutes}")
    expect run_command("check loop other") == CommandResult {
      exit_code: 2,
      stderr: "marbles: other: line 2: the score has no part named tom\n",
    }
  })
}

test "a plan with no wheel is taken to be for the score's, and is saved with it" with scenarios {
  with_tool(() => {
    save_edited_plan("wheel 2000\n", "")
    expect run_command("check beat saved --out again") == CommandResult { stdout: beat_report }
    expect read_file("again") is some(again) and again.contains("\nwheel 2000\n")
  })
}

test "a wheel that's given twice exits with 2" with scenarios {
  with_tool(() => {
    save_edited_plan("wheel 2000\n", "wheel 1000\nwheel 2000\n")
    expect run_command("check beat saved")
      == CommandResult { exit_code: 2, stderr: "marbles: saved: line 6: wheel is given twice\n" }
  })
}

test "a drum that never plays doesn't spoil a saved plan, or change a new one" with scenarios {
  with_tool(() => {
    save_plan()
    write_file("more", beat.replace("section a", "drum cymbal drop 1m return 1s\nsection a"))
    expect run_command("check more saved") == CommandResult { stdout: beat_report }
    expect run_command("plan more --out again") == CommandResult { stdout: beat_report }
    expect read_file("again") == read_file("saved")
  })
}

test "a high drum that never plays may have a chute, but no pin" with scenarios {
  with_tool(() => {
    write_file("more", beat.replace("section a", "drum tom drop 900m return 1s\nsection a"))
    save_edited_plan("distributor", "chute 4 tom stock 0\ndistributor")
    checked = run_command("check more saved --turns 500 --out again")
    expect checked.exit_code == 0 and checked.stdout.contains("10,000 notes in 500 turns of 2s")
    expect read_file("again") is some(again) and again.contains("\nchute 4 tom stock 0\n")

    save_edited_plan("distributor", "chute 4 tom stock 1\npin 0\ndistributor")
    expect run_command("check more saved") == CommandResult {
      exit_code: 1,
      stdout: "Beat: refused\nThe pins for tom don't play its notes in the score.\n",
    }
  })
}
