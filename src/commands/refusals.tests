// What `plan` says when it finds no plan, and whether its advice can be followed.
import random
import server/scenarios { CommandResult, run_command, write_file }
import ../main { with_tool }
import ../planner { gets_a_plan }
import ../score_text
import ../scores { beat, kick_loop, pulse }

fn busy_hat(chutes: Int, rhythm: Str) -> Text {
  "chutes {chutes}\nreset 500ms\ndrum hat drop 20cm return 500ms\nsection a\nhat {rhythm}\nplay a\n"
}

const kick_and_hat = """
  tempo 140
  chutes 4
  reset 400ms
  drum kick drop 80cm return 400ms
  drum hat drop 20cm return 500ms
  section a
  kick x.....x.....
  hat  xxxxxxxxxxxx
  section b
  kick x.....x.....
  hat  x.xxxxxxxx.x
  play a a b a a a a a
  """

const uneven = """
  turns 20
  slots 8
  drum kick drop 50cm return 1s
  drum hat drop 50cm return 1s
  section a
  kick xxx..x.x
  hat xxxxxxx.
  play a
  """

// Returns a score with no capacity, whose chutes drift unless its few slots happen to suit it.
fn drawn_loop(turns: Int, edit rng: random.Rng) -> Text {
  rows = List.filled_by(
    2,
    _ => "x" + List.filled_by(7, _ => if rng.below(4) == 0 { "." } else { "x" }).join(""),
  )
  """
    turns {turns}
    chutes {rng.between(5, 9)}
    slots {rng.between(2, 8)}
    ride 500ms
    drum kick drop 50cm return 500ms
    drum hat drop 20cm return {rng.between(300, 700)}ms to 700ms
    section a
    kick {rows[0]}
    hat {rows[1]}
    play a
    """
}

test "a song with no plan exits with 1, and says what to change" with scenarios {
  with_tool(() => {
    for (settings, why, advice) in [
      (
        "reset 3s",
        "A gate can't reset in one turn of the wheel, which takes 2s.",
        "Make the song longer, or the gates quicker.",
      ),
      (
        "chutes 2",
        "It took 3 chutes to let every gate reset, but there's room for 2.",
        "Try more chutes, or quicker gates.",
      ),
      (
        "chutes 3\ncapacity 2",
        "By 0.702s, more marbles are away than 3 chutes of 2 can hold.",
        "Try more or deeper chutes, or a quicker way back.",
      ),
      (
        "chutes 3\nlift 1s\nturns 9",
        "By 7.952s, more marbles are away than 3 chutes of 24 can hold.",
        "The lift can't keep up. It raises a marble every 1000ms, and the song drops one every 100.0ms.",
      ),
      (
        "chutes 3\nslots 3\nturns 99",
        "In the nearest plan, a chute for kick has to hold 267 marbles, but it holds 24.",
        "Try more or deeper chutes, or more slots. With 20, each chute can get back just what it drops.",
      ),
    ] {
      write_file("hard", "{settings}\n{beat}")
      expect run_command("plan hard")
        == CommandResult { exit_code: 1, stdout: "Beat: no plan found\n{why}\n{advice}\n" }
    }
  })
}

test "a lift that can't keep up is blamed, and not the spares" with scenarios {
  with_tool(() => {
    write_file("loop", "chutes 1\ncapacity 3\n" + kick_loop.replace("lift 300ms", "lift 1s"))
    expect run_command("plan loop --spare 1") == CommandResult {
      exit_code: 1,
      stdout: """
        Loop: no plan found
        By 0.75s, more marbles are away than 1 chute of 3 can hold.
        The lift can't keep up. It raises a marble every 1000ms, and the song drops one every 250.0ms.

        """,
    }
  })
}

test "a part that never rests gets the fewest chutes that let its gates reset" with scenarios {
  with_tool(() => {
    write_file("hat", busy_hat(3, "x..x..xx"))
    planned = run_command("plan hat --out saved")
    expect planned.exit_code == 0 and planned.stdout.ends_with("\nstock: 4 marbles\n")
    expect run_command("check hat saved") == planned
  })
}

test "a refusal for too few chutes gives the true fewest for the whole song" with scenarios {
  with_tool(() => {
    for (score, needed, room) in [
      (busy_hat(2, "x..x..xx"), 3, 2),
      (busy_hat(3, "xx.xxxxxxxx.xxxx"), 4, 3),
      (kick_and_hat, 5, 4),
    ] {
      write_file("hat", score)
      expect run_command("plan hat") == CommandResult {
        exit_code: 1,
        stdout: """
          Untitled: no plan found
          It took {needed} chutes to let every gate reset, but there's room for {room}.
          Try more chutes, or quicker gates.

          """,
      }
    }
  })
}

test "a refusal names the least capacity that has a plan" with scenarios {
  with_tool(() => {
    for capacity in [12, 15] {
      write_file("uneven", "capacity {capacity}\n{uneven}")
      expect run_command("plan uneven").stdout.lines()[1]
        == "It has a plan with capacity 18, but each chute holds {capacity}."
    }

    write_file("uneven", "capacity 18\n{uneven}")
    expect run_command("plan uneven").exit_code == 0
  })
}

test "a refusal for depth names a capacity just when one up to 64 has a plan, and it's the least"
    with scenarios {
  set_time_limit(120s)
  with_tool(() => {
    var rng = random.new(1), named = 0, unnamed = 0
    for _ in 0..60 {
      score = drawn_loop(rng.between(5, 40), edit rng)
      (capacity, spare) = (rng.between(6, 20), rng.below(3) * rng.below(30))
      write_file("drawn", "capacity {capacity}\n{score}")
      run = run_command("plan drawn --spare {spare}")
      if run.exit_code == 0 { continue }

      song = score_text.parse(score)
      deeper = List.filled_by(64 - capacity, i => capacity + 1 + i)
      if deeper.first_where(more => gets_a_plan(song.with_capacity(more), spare)) is some(least) {
        expect run.stdout.lines()[1]
          == "It has a plan with capacity {least}, but each chute holds {capacity}."
        named += 1
      } else {
        expect run.stdout.lines()[1].starts_with("In the nearest plan, ")
        unnamed += 1
      }
    }

    expect named >= 20 and unnamed >= 5
  })
}

test "a refusal gives the most spares that have a plan, even if that's none" with scenarios {
  with_tool(() => {
    deeper = "It has a plan with capacity 6, but each chute holds"
    for (capacity, spare, why, most) in [
      (4, 4, "{deeper} 4.", 2),
      (2, 4, "{deeper} 2.", 0),
      (4, 63, "In the nearest plan, a chute for kick has to hold 65 marbles, but it holds 4.", 2),
      (4, 62, "It has a plan with capacity 64, but each chute holds 4.", 2),
      (
        70,
        100,
        "In the nearest plan, a chute for kick has to hold 102 marbles, but it holds 70.",
        68,
      ),
      (
        80,
        90,
        "In the nearest plan, a chute for kick has to hold 92 marbles, but it holds 80.",
        78,
      ),
    ] {
      write_file("pulse", "chutes 1\ncapacity {capacity}\n{pulse("100% to 100%", "300ms")}")
      advice = "Try deeper chutes, or fewer spares. It has a plan with --spare {most}."
      expect run_command("plan pulse --turns 1 --spare {spare}")
        == CommandResult { exit_code: 1, stdout: "Pulse: no plan found\n{why}\n{advice}\n" }
    }
  })
}

test "a refusal names a number of spares just when fewer have a plan, and it's the most"
    with scenarios {
  set_time_limit(120s)
  with_tool(() => {
    var rng = random.new(1), named = 0, unnamed = 0

    // Past a capacity of 64, there's less to fall back on.
    (shallowest, deepest) = each((2, 30), (60, 120))
    for _ in 0..40 {
      score = drawn_loop(rng.between(1, 4 * deepest), edit rng)
      (capacity, spare) = (rng.between(shallowest, deepest), rng.between(1, min(deepest, 100)))
      write_file("drawn", "capacity {capacity}\n{score}")
      run = run_command("plan drawn --spare {spare}")
      if run.exit_code == 0 { continue }

      song = score_text.parse(score).with_capacity(capacity)
      fewer = List.filled_by(spare, i => spare - 1 - i)
      if fewer.first_where(count => gets_a_plan(song, count)) is some(most) {
        expect run.stdout.lines()[2]
          == "Try deeper chutes, or fewer spares. It has a plan with --spare {most}."
        named += 1
      } else {
        expect not run.stdout.contains("spare")
        unnamed += 1
      }
    }

    expect named >= 5 and unnamed >= 5
  })
}
