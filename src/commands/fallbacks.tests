// The plans that `plan` gives when its first search finds none.
import server/scenarios { CommandResult, run_command, write_file }
import ../main { with_tool }

// The search finds a plan with 8 to 12 slots and with 19, but none with 7, or with 13 to 18.
const groove = """
  title Groove
  turns 8
  chutes 8
  capacity 6
  ride 1s
  drum kick drop 80cm return 400ms
  drum snare drop 60cm return 600ms
  drum hat drop 20cm return 500ms
  section a
  kick  x.x..........x..
  snare x......x....x..x
  hat   x..xx....x.xx..x
  play a a
  """

const groove_report = """
  Groove: approved
  224 notes in 8 turns of 4s, with no empty drop and no overflow

  chute  plays  pins  slots  stock  lowest  highest  left
      1  kick      3      1      2       0        6     6
      2  kick      3      1      1       0        5     5
      3  snare     4      1      5       0        5     1
      4  snare     4      1      6       0        6     2
      5  hat       7      2      4       0        4     4
      6  hat       7      2      4       0        4     4

  distributor: 2 3 1 6 5 4 5 6
  stock: 22 marbles

  """

// The search finds a plan for chutes that hold 6 to 10, or 12, but none for 11.
const busy = """
  title Busy
  tempo 90
  turns 20
  slots 12
  drum hat drop 50cm return 1.5s
  drum kick drop 80cm return 1s
  section a
  hat xxxxxxxxxxxxxxxx
  kick xxxxxxxxxxxxxxxx
  play a
  """

test "a plan that's found with fewer slots is reported and saved for the score" with scenarios {
  with_tool(() => {
    write_file("groove", "slots 16\n{groove}")
    expect run_command("plan groove --out saved") == CommandResult { stdout: groove_report }
    expect run_command("check groove saved") == CommandResult { stdout: groove_report }
  })
}

test "a plan that's found with the score's own slots is kept" with scenarios {
  with_tool(() => {
    write_file("groove", "slots 19\n{groove}")
    expect run_command("plan groove") == CommandResult {
      stdout: """
        Groove: approved
        224 notes in 8 turns of 4s, with no empty drop and no overflow

        chute  plays  pins  slots  stock  lowest  highest  left
            1  kick      6      4      4       0        4     4
            2  snare     4      3      2       0        5     5
            3  snare     4      3      2       0        6     6
            4  hat       3      2      2       0        2     1
            5  hat       3      2      2       0        2     2
            6  hat       3      2      2       0        2     2
            7  hat       3      2      2       0        2     1
            8  hat       2      1      5       0        5     0

        distributor: 1 3 5 6 1 2 7 1 4 3 5 6 1 2 3 7 8 2 4
        stock: 21 marbles

        """,
    }
  })
}

test "if fewer slots don't help, the refusal is for the score's own" with scenarios {
  with_tool(() => {
    write_file("groove", "slots 7\n{groove}")
    expect run_command("plan groove") == CommandResult {
      exit_code: 1,
      stdout: """
        Groove: no plan found
        It has a plan with capacity 10, but each chute holds 6.
        Try more or deeper chutes, or more slots. With 28, each chute can get back just what it drops.

        """,
    }
  })
}

test "fewer spares don't lose a plan" with scenarios {
  with_tool(() => {
    write_file("busy", "capacity 12\n{busy}")
    planned = run_command("plan busy --spare 1 --out saved")
    expect planned == CommandResult {
      stdout: """
        Busy: approved
        640 notes in 20 turns of 2.667s, with no empty drop and no overflow

        chute  plays  pins  slots  stock  lowest  highest  left
            1  hat       4      1      7       1        7     7
            2  hat       4      1      7       1        7     7
            3  hat       4      1      6       1        6     6
            4  hat       4      1      6       1        6     6
            5  kick      4      1      7       1        7     7
            6  kick      4      1      7       1        7     7
            7  kick      4      1      7       1        7     7
            8  kick      4      1      6       1        6     6

        distributor: 3 4 8 1 5 2 6 7
        stock: 53 marbles

        """,
    }

    expect run_command("check busy saved") == planned
  })
}

test "deeper chutes don't lose a plan" with scenarios {
  with_tool(() => {
    write_file("busy", "capacity 11\n{busy}")
    planned = run_command("plan busy --out saved")
    expect planned == CommandResult {
      stdout: """
        Busy: approved
        640 notes in 20 turns of 2.667s, with no empty drop and no overflow

        chute  plays  pins  slots  stock  lowest  highest  left
            1  hat       4      1      6       0        6     6
            2  hat       4      1      6       0        6     6
            3  hat       4      1      5       0        5     5
            4  hat       4      1      5       0        5     5
            5  kick      4      1      6       0        6     6
            6  kick      4      1      6       0        6     6
            7  kick      4      1      6       0        6     6
            8  kick      4      1      5       0        5     5

        distributor: 3 4 8 1 5 2 6 7
        stock: 45 marbles

        """,
    }

    expect run_command("check busy saved") == planned
  })
}

test "chutes that hold more than 64 fall back on the plans for shallower ones too" with scenarios {
  with_tool(() => {
    write_file("busy", "capacity 71\n{busy}")
    expect run_command("plan busy --spare 60") == CommandResult {
      stdout: """
        Busy: approved
        640 notes in 20 turns of 2.667s, with no empty drop and no overflow

        chute  plays  pins  slots  stock  lowest  highest  left
            1  hat       4      1     66      60       66    66
            2  hat       4      1     66      60       66    66
            3  hat       4      1     65      60       65    65
            4  hat       4      1     65      60       65    65
            5  kick      4      1     66      60       66    66
            6  kick      4      1     66      60       66    66
            7  kick      4      1     66      60       66    66
            8  kick      4      1     65      60       65    65

        distributor: 3 4 8 1 5 2 6 7
        stock: 525 marbles

        """,
    }
  })
}
