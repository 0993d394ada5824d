// Runs the real main on a simulated machine. The tests of each subject are in commands/.
import server/scenarios { CommandResult, read_file, run_command, write_file }
import ./scores { beat, beat_report }

pub fn with_tool(scene: fn()) {
  scenarios.run(main, autostart: false, files: [("beat", beat)], scene)
}

pub fn save_plan() { expect run_command("plan beat --out saved").exit_code == 0 }

// Saves the plan for the beat, with one piece of it replaced.
pub fn save_edited_plan(from: Str, to: Str) {
  save_plan()
  saved = read_file("saved") else panic("it was saved")
  expect saved.contains(from)
  write_file("saved", saved.replace(from, to))
}

test "a plan is reported" with scenarios {
  with_tool(() => {
    expect run_command("plan beat") == CommandResult { stdout: beat_report }
    expect run_command("plan beat --turns 500").stdout.contains("10,000 notes in 500 turns of 2s")
  })
}

test "a score that's missing or has a mistake exits with 2" with scenarios {
  with_tool(() => {
    expect run_command("plan x")
      == CommandResult { exit_code: 2, stderr: "marbles: \"x\": no such file or folder\n" }

    write_file("typo", "\nlift fast\n")
    expect run_command("plan typo") == CommandResult {
      exit_code: 2,
      stderr: "marbles: typo: line 2: expected whole milliseconds from 1ms to 3600s, but found fast\n",
    }

    write_file("empty", "")
    expect run_command("plan empty")
      == CommandResult { exit_code: 2, stderr: "marbles: empty: no note is played\n" }
    expect run_command("plan beat --turns 0").exit_code == 2
  })
}
