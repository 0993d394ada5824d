// These tests run the real main on a simulated machine.
import random
import server/scenarios { CommandResult, read_file, run_command, write_file }
import ./planner { gets_a_plan }
import ./scores { beat, beat_report, pulse }

pub fn with_tool(scene: fn()) {
  scenarios.run(main, autostart: false, files: [("beat", beat)], scene)
}

test "a plan is reported" with scenarios {
  with_tool(() => {
    expect run_command("plan beat") == CommandResult { stdout: beat_report }
    expect run_command("plan beat --turns 500").stdout.contains("10,000 notes in 500 turns of 2s")
  })
}

test "a song with no plan exits with 1, and says what to change" with scenarios {
  with_tool(() => {
    for (settings, why, advice) in [
      (
        "reset 3s",
        "A gate can't reset in one turn of the wheel, which takes 2s.",
        "Make the song longer, or the gates quicker.",
      ),
      (
        "chutes 2",
        "It took 3 chutes to let every gate reset, but there's room for 2.",
        "Try more chutes, or quicker gates.",
      ),
      (
        "chutes 3\ncapacity 2",
        "By 0.702s, more marbles are away than 3 chutes of 2 can hold.",
        "Try more or deeper chutes, or a quicker way back.",
      ),
      (
        "chutes 3\nlift 1s\nturns 9",
        "By 7.952s, more marbles are away than 3 chutes of 24 can hold.",
        "The lift can't keep up. It raises a marble every 1000ms, and the song drops one every 100.0ms.",
      ),
      (
        "chutes 3\nslots 3\nturns 99",
        "In the nearest plan, a chute for kick has to hold 267 marbles, but it holds 24.",
        "Try more or deeper chutes, or more slots. With 20, each chute can get back just what it drops.",
      ),
    ] {
      write_file("hard", "{settings}\n{beat}")
      expect run_command("plan hard")
        == CommandResult { exit_code: 1, stdout: "Beat: no plan found\n{why}\n{advice}\n" }
    }
  })
}

// The search finds a plan with 8 to 12 slots and with 19, but none with 7, or with 13 to 18.
const groove = """
  title Groove
  turns 8
  chutes 8
  capacity 6
  ride 1s
  drum kick drop 80cm return 400ms
  drum snare drop 60cm return 600ms
  drum hat drop 20cm return 500ms
  section a
  kick  x.x..........x..
  snare x......x....x..x
  hat   x..xx....x.xx..x
  play a a
  """

const groove_report = """
  Groove: approved
  224 notes in 8 turns of 4s, with no empty drop and no overflow

  chute  plays  pins  slots  stock  lowest  highest  left
      1  kick      3      1      2       0        6     6
      2  kick      3      1      1       0        5     5
      3  snare     4      1      5       0        5     1
      4  snare     4      1      6       0        6     2
      5  hat       7      2      4       0        4     4
      6  hat       7      2      4       0        4     4

  distributor: 2 3 1 6 5 4 5 6
  stock: 22 marbles

  """

test "a plan that's found with fewer slots is reported and saved for the score" with scenarios {
  with_tool(() => {
    write_file("groove", "slots 16\n{groove}")
    expect run_command("plan groove --out saved") == CommandResult { stdout: groove_report }
    expect run_command("check groove saved") == CommandResult { stdout: groove_report }
  })
}

test "a plan that's found with the score's own slots is kept" with scenarios {
  with_tool(() => {
    write_file("groove", "slots 19\n{groove}")
    expect run_command("plan groove") == CommandResult {
      stdout: """
        Groove: approved
        224 notes in 8 turns of 4s, with no empty drop and no overflow

        chute  plays  pins  slots  stock  lowest  highest  left
            1  kick      6      4      4       0        4     4
            2  snare     4      3      2       0        5     5
            3  snare     4      3      2       0        6     6
            4  hat       3      2      2       0        2     1
            5  hat       3      2      2       0        2     2
            6  hat       3      2      2       0        2     2
            7  hat       3      2      2       0        2     1
            8  hat       2      1      5       0        5     0

        distributor: 1 3 5 6 1 2 7 1 4 3 5 6 1 2 3 7 8 2 4
        stock: 21 marbles

        """,
    }
  })
}

test "if fewer slots don't help, the refusal is for the score's own" with scenarios {
  with_tool(() => {
    write_file("groove", "slots 7\n{groove}")
    expect run_command("plan groove") == CommandResult {
      exit_code: 1,
      stdout: """
        Groove: no plan found
        It has a plan with capacity 10, but each chute holds 6.
        Try more or deeper chutes, or more slots. With 28, each chute can get back just what it drops.

        """,
    }
  })
}

fn busy_hat(chutes: Int, rhythm: Str) -> Text {
  "chutes {chutes}\nreset 500ms\ndrum hat drop 20cm return 500ms\nsection a\nhat {rhythm}\nplay a\n"
}

test "a part that never rests gets the fewest chutes that let its gates reset" with scenarios {
  with_tool(() => {
    write_file("hat", busy_hat(3, "x..x..xx"))
    planned = run_command("plan hat --out saved")
    expect planned.exit_code == 0 and planned.stdout.ends_with("\nstock: 4 marbles\n")
    expect run_command("check hat saved") == planned
  })
}

const kick_and_hat = """
  tempo 140
  chutes 4
  reset 400ms
  drum kick drop 80cm return 400ms
  drum hat drop 20cm return 500ms
  section a
  kick x.....x.....
  hat  xxxxxxxxxxxx
  section b
  kick x.....x.....
  hat  x.xxxxxxxx.x
  play a a b a a a a a
  """

test "a refusal for too few chutes gives the true fewest for the whole song" with scenarios {
  with_tool(() => {
    for (score, needed, room) in [
      (busy_hat(2, "x..x..xx"), 3, 2),
      (busy_hat(3, "xx.xxxxxxxx.xxxx"), 4, 3),
      (kick_and_hat, 5, 4),
    ] {
      write_file("hat", score)
      expect run_command("plan hat") == CommandResult {
        exit_code: 1,
        stdout: """
          Untitled: no plan found
          It took {needed} chutes to let every gate reset, but there's room for {room}.
          Try more chutes, or quicker gates.

          """,
      }
    }
  })
}

test "a score that's missing or has a mistake exits with 2" with scenarios {
  with_tool(() => {
    expect run_command("plan x")
      == CommandResult { exit_code: 2, stderr: "marbles: \"x\": no such file or folder\n" }

    write_file("typo", "\nlift fast\n")
    expect run_command("plan typo") == CommandResult {
      exit_code: 2,
      stderr: "marbles: typo: line 2: expected whole milliseconds from 1ms to 3600s, but found fast\n",
    }

    write_file("empty", "")
    expect run_command("plan empty")
      == CommandResult { exit_code: 2, stderr: "marbles: empty: no note is played\n" }
    expect run_command("plan beat --turns 0").exit_code == 2
  })
}

pub fn save_plan() { expect run_command("plan beat --out saved").exit_code == 0 }

// Saves the plan for the beat, with one piece of it replaced.
pub fn save_edited_plan(from: Str, to: Str) {
  save_plan()
  saved = read_file("saved") else panic("it was saved")
  expect saved.contains(from)
  write_file("saved", saved.replace(from, to))
}

// The search finds a plan for chutes that hold 6 to 10, or 12, but none for 11.
const busy = """
  title Busy
  tempo 90
  turns 20
  slots 12
  drum hat drop 50cm return 1.5s
  drum kick drop 80cm return 1s
  section a
  hat xxxxxxxxxxxxxxxx
  kick xxxxxxxxxxxxxxxx
  play a
  """

test "fewer spares don't lose a plan" with scenarios {
  with_tool(() => {
    write_file("busy", "capacity 12\n{busy}")
    planned = run_command("plan busy --spare 1 --out saved")
    expect planned == CommandResult {
      stdout: """
        Busy: approved
        640 notes in 20 turns of 2.667s, with no empty drop and no overflow

        chute  plays  pins  slots  stock  lowest  highest  left
            1  hat       4      1      7       1        7     7
            2  hat       4      1      7       1        7     7
            3  hat       4      1      6       1        6     6
            4  hat       4      1      6       1        6     6
            5  kick      4      1      7       1        7     7
            6  kick      4      1      7       1        7     7
            7  kick      4      1      7       1        7     7
            8  kick      4      1      6       1        6     6

        distributor: 3 4 8 1 5 2 6 7
        stock: 53 marbles

        """,
    }

    expect run_command("check busy saved") == planned
  })
}

test "deeper chutes don't lose a plan" with scenarios {
  with_tool(() => {
    write_file("busy", "capacity 11\n{busy}")
    planned = run_command("plan busy --out saved")
    expect planned == CommandResult {
      stdout: """
        Busy: approved
        640 notes in 20 turns of 2.667s, with no empty drop and no overflow

        chute  plays  pins  slots  stock  lowest  highest  left
            1  hat       4      1      6       0        6     6
            2  hat       4      1      6       0        6     6
            3  hat       4      1      5       0        5     5
            4  hat       4      1      5       0        5     5
            5  kick      4      1      6       0        6     6
            6  kick      4      1      6       0        6     6
            7  kick      4      1      6       0        6     6
            8  kick      4      1      5       0        5     5

        distributor: 3 4 8 1 5 2 6 7
        stock: 45 marbles

        """,
    }

    expect run_command("check busy saved") == planned
  })
}

test "chutes that hold more than 64 fall back on the plans for shallower ones too" with scenarios {
  with_tool(() => {
    write_file("busy", "capacity 71\n{busy}")
    expect run_command("plan busy --spare 60").stdout.ends_with("\nstock: 525 marbles\n")
  })
}

const uneven = """
  turns 20
  slots 8
  drum kick drop 50cm return 1s
  drum hat drop 50cm return 1s
  section a
  kick xxx..x.x
  hat xxxxxxx.
  play a
  """

test "a refusal names the least capacity that has a plan" with scenarios {
  with_tool(() => {
    for capacity in [12, 15] {
      write_file("uneven", "capacity {capacity}\n{uneven}")
      expect run_command("plan uneven").stdout.lines()[1]
        == "It has a plan with capacity 18, but each chute holds {capacity}."
    }

    write_file("uneven", "capacity 18\n{uneven}")
    expect run_command("plan uneven").exit_code == 0
  })
}

// Returns a score with no capacity, whose chutes drift unless its few slots happen to suit it.
fn drawn_loop(turns: Int, edit rng: random.Rng) -> Text {
  rows = List.filled_by(
    2,
    _ => "x" + List.filled_by(7, _ => if rng.below(4) == 0 { "." } else { "x" }).join(""),
  )
  """
    turns {turns}
    chutes {rng.between(5, 9)}
    slots {rng.between(2, 8)}
    ride 500ms
    drum kick drop 50cm return 500ms
    drum hat drop 20cm return {rng.between(300, 700)}ms to 700ms
    section a
    kick {rows[0]}
    hat {rows[1]}
    play a
    """
}

test "a refusal for depth names a capacity just when one up to 64 has a plan, and it's the least"
    with scenarios {
  set_time_limit(120s)
  with_tool(() => {
    var rng = random.new(1), named = 0, unnamed = 0
    for _ in 0..60 {
      score = drawn_loop(rng.between(5, 40), edit rng)
      (capacity, spare) = (rng.between(6, 20), rng.below(3) * rng.below(30))
      write_file("drawn", "capacity {capacity}\n{score}")
      run = run_command("plan drawn --spare {spare}")
      if run.exit_code == 0 { continue }

      song = score_text.parse(score)
      deeper = List.filled_by(64 - capacity, i => capacity + 1 + i)
      if deeper.first_where(more => gets_a_plan(song.with_capacity(more), spare)) is some(least) {
        expect run.stdout.lines()[1]
          == "It has a plan with capacity {least}, but each chute holds {capacity}."
        named += 1
      } else {
        expect run.stdout.lines()[1].starts_with("In the nearest plan, ")
        unnamed += 1
      }
    }

    expect named >= 20 and unnamed >= 5
  })
}

test "a refusal gives the most spares that have a plan, even if that's none" with scenarios {
  with_tool(() => {
    deeper = "It has a plan with capacity 6, but each chute holds"
    for (capacity, spare, why, most) in [
      (4, 4, "{deeper} 4.", 2),
      (2, 4, "{deeper} 2.", 0),
      (4, 63, "In the nearest plan, a chute for kick has to hold 65 marbles, but it holds 4.", 2),
      (4, 62, "It has a plan with capacity 64, but each chute holds 4.", 2),
      (
        70,
        100,
        "In the nearest plan, a chute for kick has to hold 102 marbles, but it holds 70.",
        68,
      ),
    ] {
      write_file("pulse", "chutes 1\ncapacity {capacity}\n{pulse("100% to 100%", "300ms")}")
      advice = "Try deeper chutes, or fewer spares. It has a plan with --spare {most}."
      expect run_command("plan pulse --turns 1 --spare {spare}")
        == CommandResult { exit_code: 1, stdout: "Pulse: no plan found\n{why}\n{advice}\n" }
    }
  })
}

test "a refusal names a number of spares just when fewer have a plan, and it's the most"
    with scenarios {
  set_time_limit(120s)
  with_tool(() => {
    var rng = random.new(1), named = 0, unnamed = 0

    // Past a capacity of 64, there's less to fall back on.
    (shallowest, deepest) = each((2, 30), (60, 120))
    for _ in 0..40 {
      score = drawn_loop(rng.between(1, 4 * deepest), edit rng)
      (capacity, spare) = (rng.between(shallowest, deepest), rng.between(1, min(deepest, 100)))
      write_file("drawn", "capacity {capacity}\n{score}")
      run = run_command("plan drawn --spare {spare}")
      if run.exit_code == 0 { continue }

      song = score_text.parse(score).with_capacity(capacity)
      fewer = List.filled_by(spare, i => spare - 1 - i)
      if fewer.first_where(count => gets_a_plan(song, count)) is some(most) {
        expect run.stdout.lines()[2]
          == "Try deeper chutes, or fewer spares. It has a plan with --spare {most}."
        named += 1
      } else {
        expect not run.stdout.contains("spare")
        unnamed += 1
      }
    }

    expect named >= 5 and unnamed >= 5
  })
}
