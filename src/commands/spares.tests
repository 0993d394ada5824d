// Both commands, with --spare.
import server/scenarios { CommandResult, read_file, read_file_bytes, run_command, write_file }
import ../main { save_edited_plan, save_plan, with_tool }
import ../scores { beat, beat_report, one_hat, pulse }

const spare_report = """
  Beat: approved
  20 notes in 1 turn of 2s, with no empty drop and no overflow

  chute  plays  pins  slots  stock  lowest  highest  left
      1  kick      4      1      5       2        5     5
      2  hat       8      2      6       2        6     6
      3  hat       8      2      5       2        5     5

  distributor: 3 2 3 2 1
  stock: 16 marbles

  """

const ending = """
  title Ending
  ride 100ms
  drum kick drop 80cm return 300ms
  drum cymbal drop 80cm return 300ms
  section a
  kick   x... x... x... ....
  cymbal .... .... .... ..x.
  play a
  """

test "a plan with spares counts them, and is an ordinary plan once it's saved" with scenarios {
  with_tool(() => {
    expect run_command("plan beat --spare 2 --out saved --svg wheel")
      == CommandResult { stdout: spare_report }
    expect read_file("saved") is some(saved) and saved.contains("It takes 16 marbles.")
    expect read_file("wheel") is some(wheel)
      and wheel.contains("16 marbles in 3 chutes")
      and wheel.contains("kick (5)")
    expect run_command("check beat saved") == CommandResult { stdout: spare_report }
  })
}

test "no spares is the same as no option" with scenarios {
  with_tool(() => {
    expect run_command("plan beat --out saved --svg wheel").exit_code == 0
    command = each("plan beat", "check beat saved")
    expect run_command("{command} --spare 0 --out again --svg redrawn")
      == CommandResult { stdout: beat_report }
    expect read_file("again") == read_file("saved") and read_file("redrawn") == read_file("wheel")
  })
}

test "spares work with ranges and turns" with scenarios {
  with_tool(() => {
    write_file("pulse", pulse("90% to 120%", "300ms to 346ms").replace("turns 3\n", ""))
    expect run_command("plan pulse --turns 3 --spare 1") == CommandResult {
      stdout: """
        Pulse: approved
        12 notes in 3 turns of 2s, with no empty drop and no overflow
        It holds for every return in range, with the crank at 90% to 120%.

        chute  plays  pins  slots  stock  lowest  highest  left
            1  kick      4      1      3       1        3     3

        distributor: 1
        stock: 3 marbles

        """,
    }
  })
}

test "a chute that needs no marbles gets its spares too" with scenarios {
  with_tool(() => {
    write_file("ending", ending)
    expect run_command("plan ending --spare 3") == CommandResult {
      stdout: """
        Ending: approved
        4 notes in 1 turn of 2s, with no empty drop and no overflow

        chute  plays   pins  slots  stock  lowest  highest  left
            1  kick       3      2      5       3        5     5
            2  cymbal     1      1      3       3        4     3

        distributor: 1 2 1
        stock: 8 marbles

        """,
    }
  })
}

test "an old plan can be topped up without editing it" with scenarios {
  with_tool(() => {
    save_plan()
    write_file("slow", "turns 2\n" + beat.replace("return 500ms", "return 450ms to 1s"))
    expect run_command("check slow saved --spare 1") == CommandResult {
      exit_code: 1,
      stdout: """
        Beat: refused
        5 empty drops and 0 overflows, so 35 of 40 notes sounded
        First, chute 2 (hat) is empty when its pin comes, 1.452s after the wheel starts.
        That is with the longest returns and the fastest crank.

        chute  plays  pins  slots  stock  lowest  highest  left
            1  kick      4      1      4       0        4     4
            2  hat       8      2      5       0        5     5
            3  hat       8      2      4       0        4     4

        """,
    }

    topped_up = run_command("check slow saved --spare 2 --out more")
    expect topped_up == CommandResult {
      stdout: """
        Beat: approved
        40 notes in 2 turns of 2s, with no empty drop and no overflow
        It holds for every return in range, with the crank at 100% to 100%.

        chute  plays  pins  slots  stock  lowest  highest  left
            1  kick      4      1      5       1        5     5
            2  hat       8      2      6       0        6     6
            3  hat       8      2      5       0        5     5

        distributor: 3 2 3 2 1
        stock: 16 marbles

        """,
    }

    expect run_command("check slow more") == topped_up
  })
}

test "the recording of a check is of the run with the spares" with scenarios {
  with_tool(() => {
    write_file("tick", one_hat("x.x."))
    write_file("bare", "chute 1 hat stock 0\npin 0\npin 250\ndistributor 1")
    (spare, exit_code) = each((1, 1), (2, 0))
    write_file("edited", "chute 1 hat stock {spare}\npin 0\npin 250\ndistributor 1")
    expect run_command("check tick edited --wav expected").exit_code == exit_code
    expect run_command("check tick bare --spare {spare} --wav heard").exit_code == exit_code
    expect read_file_bytes("heard") is some(heard) and read_file_bytes("expected") == heard
  })
}

test "spares that there's no room for are a refusal, and nothing is saved" with scenarios {
  with_tool(() => {
    expect run_command("plan beat --spare 100 --out saved") == CommandResult {
      exit_code: 1,
      stdout: """
        Beat: no plan found
        In the nearest plan, a chute for hat has to hold 104 marbles, but it holds 24.
        Try deeper chutes, or fewer spares. It has a plan with --spare 23.

        """,
    }

    expect read_file("saved") is none

    // The cymbal's stock fits, but not the marble that it's dealt before its note.
    write_file("ending", "capacity 3\n{ending}")
    write_file(
      "saved",
      "chute 1 kick stock 0\npin 0\npin 500\npin 1000\nchute 2 cymbal stock 0\npin 1750\ndistributor 2",
    )
    flooded = run_command("check ending saved --spare 3 --out more")
    expect flooded.exit_code == 1 and read_file("more") is none
    expect flooded.stdout.lines()[2]
      == "First, chute 2 (cymbal) overflows, 0.85s after the wheel starts."
  })
}

test "spares can fill the deepest chute that there can be, and no more" with scenarios {
  with_tool(() => {
    save_edited_plan("distributor", "chute 4 hat stock 65500\ndistributor")
    write_file("deep", "capacity 65535\n{beat}")
    expect run_command("check deep saved --spare 35").stdout.ends_with("stock: 65,650 marbles\n")
    expect run_command("check deep saved --spare {each(36, 100)}") == CommandResult {
      exit_code: 1,
      stdout: "Beat: refused\nThe stock of chute 4 (hat) is more than the 65535 that it holds.\n",
    }
  })
}

test "spares have to be a whole number from 0 to 100, as the help says" with scenarios {
  with_tool(() => {
    save_plan()
    command = each("plan beat", "check beat saved")
    expect run_command("{command} --help").stdout.contains("--spare N")
    for bad in ["101", "-1", "1.5", "two", "99999999999999999999", ""] {
      refused = run_command("{command} --spare {bad}")
      expect refused.exit_code == 2 and refused.stdout == "" and refused.stderr.contains("--spare")
    }
  })
}
