// These tests run the real main on a simulated machine.
import server/scenarios { CommandResult, run_command }

const beat = "drum kick drop 50cm return 1s\nsection a\nkick x...x...\nplay a\n"

fn with_tool(scene: fn()) {
  scenarios.run(main, autostart: false, files: [("beat", beat), ("typo", "\nlift fast\n")], scene)
}

test "a score is read" with scenarios {
  with_tool(() => {
    expect run_command("beat") == CommandResult { stdout: "kick: 2 notes\n" }
  })
}

test "a score that's missing or has a mistake exits with 2" with scenarios {
  with_tool(() => {
    expect run_command("x")
      == CommandResult { exit_code: 2, stderr: "marbles: \"x\": no such file or folder\n" }
    expect run_command("typo") == CommandResult {
      exit_code: 2,
      stderr: "marbles: typo: line 2: expected whole milliseconds from 1ms to 3600s, but found fast\n",
    }
  })
}
