// Both commands, on scores whose returns or cranking vary.
import server/scenarios { CommandResult, read_file_bytes, run_command, write_file }
import ../main { save_plan, with_tool }
import ../scores { beat, one_hat, pulse }

const fill = """
  title Fill
  ride 200ms
  crank 90% to 110%
  drum tom drop 50cm return 200ms to 600ms
  drum snare drop 50cm return 300ms
  section a
  tom   x.x. x.x. .... ....
  snare .... .... x.x. x.x.
  play a a
  """

fn write_fill(capacity: Int) {
  write_file("fill", "capacity {capacity}\n{fill}")
  tom = [0, 250, 500, 750, 2000, 2250, 2500, 2750]
  write_file(
    "saved",
    """
      chute 1 tom stock 4
      {tom.map(pin => "pin {pin}").join("\n")}
      chute 2 snare stock 3
      {tom.map(pin => "pin {pin + 1000}").join("\n")}
      distributor 1 2 1 2 2
      """,
  )
}

// The marble falls for 404 ms. It's at the lift after exactly 900 ms of the wheel, or after 900.22.
test "a plan holds for its ranges, and a marble that's at all late misses its bucket"
    with scenarios {
  with_tool(() => {
    write_file("pulse", pulse("90% to 120%", "300ms to 346ms"))
    expect run_command("plan pulse") == CommandResult {
      stdout: """
        Pulse: approved
        12 notes in 3 turns of 2s, with no empty drop and no overflow
        It holds for every return in range, with the crank at 90% to 120%.

        chute  plays  pins  slots  stock  lowest  highest  left
            1  kick      4      1      2       0        2     2

        distributor: 1
        stock: 2 marbles

        """,
    }

    write_file("pulse", pulse("100% to 103%", "0.4s to 470ms"))
    expect run_command("plan pulse") == CommandResult {
      stdout: """
        Pulse: approved
        12 notes in 3 turns of 2s, with no empty drop and no overflow
        It holds for every return in range, with the crank at 100% to 103%.

        chute  plays  pins  slots  stock  lowest  highest  left
            1  kick      4      1      3       0        3     3

        distributor: 1
        stock: 3 marbles

        """,
    }
  })
}

test "an old plan is refused if the marbles may dawdle too long" with scenarios {
  with_tool(() => {
    save_plan()
    write_file("slow", "turns 2\n" + beat.replace("return 500ms", "return 450ms to 700ms"))
    expect run_command("check slow saved") == CommandResult {
      exit_code: 1,
      stdout: """
        Beat: refused
        7 empty drops and 0 overflows, so 33 of 40 notes sounded
        First, chute 2 (hat) is empty when its pin comes, 1.202s after the wheel starts.
        That is with the longest returns and the fastest crank.

        chute  plays  pins  slots  stock  lowest  highest  left
            1  kick      4      1      3       0        3     2
            2  hat       8      2      4       0        4     4
            3  hat       8      2      3       0        4     4

        """,
    }
  })
}

test "a chute's lowest and highest are the extremes over all that's allowed" with scenarios {
  with_tool(() => {
    write_fill(5)
    expect run_command("check fill saved") == CommandResult {
      stdout: """
        Fill: approved
        16 notes in 1 turn of 4s, with no empty drop and no overflow
        It holds for every return in range, with the crank at 90% to 110%.

        chute  plays  pins  slots  stock  lowest  highest  left
            1  tom       8      2      4       0        4     3
            2  snare     8      3      3       0        5     4

        distributor: 1 2 1 2 2
        stock: 7 marbles

        """,
    }
  })
}

test "a plan that overflows when the marbles are early is refused for that run" with scenarios {
  with_tool(() => {
    write_fill(4)
    expect run_command("check fill saved") == CommandResult {
      exit_code: 1,
      stdout: """
        Fill: refused
        0 empty drops and 1 overflow, so 16 of 16 notes sounded
        First, chute 2 (snare) overflows, 2.95s after the wheel starts.
        That is with the shortest returns and the slowest crank.

        chute  plays  pins  slots  stock  lowest  highest  left
            1  tom       8      2      4       0        4     3
            2  snare     8      3      3       1        5     4

        """,
    }
  })
}

test "the refusals about gates allow for the fastest crank" with scenarios {
  with_tool(() => {
    save_plan()
    write_file("hasty", "reset 250ms\ncrank 100% to 101%\n{beat}")
    expect run_command("check hasty saved") == CommandResult {
      exit_code: 1,
      stdout: """
        Beat: refused
        Two pins of chute 2 (hat) are less than 253ms apart.

        """,
    }

    write_file("hasty", "chutes 4\nreset 250ms\ncrank 100% to 101%\n{beat}")
    expect run_command("plan hasty") == CommandResult {
      exit_code: 1,
      stdout: """
        Beat: no plan found
        It took 5 chutes to let every gate reset, but there's room for 4.
        Try more chutes, or quicker gates.

        """,
    }
  })
}

test "the run that's refused is the one that's recorded, at the score's own tempo" with scenarios {
  with_tool(() => {
    // With the longest return, the marble isn't back for the second pin.
    write_file("saved", "chute 1 hat stock 1\npin 0\npin 500\ndistributor 1")
    for (score, crank, returns, exit_code) in [
      ("quick", "", "100ms", 0),
      ("slow", "", "900ms", 1),
      ("holds", "crank 50% to 200%", "1ms to 180ms", 0),
      ("fails", "crank 50% to 200%", "1ms to 181ms", 1),
    ] {
      write_file(score, "{crank}\nride 50ms\n" + one_hat("x... x...", returns))
      expect run_command("check {score} saved --wav {score}.wav").exit_code == exit_code
    }

    expect read_file_bytes("holds.wav") == read_file_bytes("quick.wav")
    expect read_file_bytes("fails.wav") == read_file_bytes("slow.wav")
    expect read_file_bytes("holds.wav") != read_file_bytes("fails.wav")
  })
}

test "a backward range exits with 2, and gives its line" with scenarios {
  with_tool(() => {
    write_file("typo", "tempo 120\n" + beat.replace("return 500ms", "return 0.6s to 500ms"))
    expect run_command("plan typo") == CommandResult {
      exit_code: 2,
      stderr: "marbles: typo: line 5: expected the shorter return first, but found 0.6s to 500ms\n",
    }
  })
}
