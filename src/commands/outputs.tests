// The files that the commands save, and those that they never write over.
import file_details
import io
import server/scenarios { CommandResult, read_file, read_file_bytes, run_command, write_file }
import ../main { save_edited_plan, with_tool }
import ../scores { beat, beat_report, one_hat }

// Each name is given with the file that it leads to.
const output_names = [
  ("out/a", "out/a"),
  ("./out//a", "out/a"),
  ("out/../out/a", "out/a"),
  ("to_out/a", "out/a"),
  ("to_a", "out/a"),
  ("to_link", "out/a"),
  ("out/b", "out/b"),
  ("a", "a"),
]

test "an approved plan is saved, and a refusal leaves the old one alone" with scenarios {
  with_tool(() => {
    expect run_command("plan beat --out saved") == CommandResult { stdout: beat_report }
    saved = read_file("saved") else panic("it was saved")
    expect saved.ends_with("distributor 3 2 3 2 1\n")

    write_file("hard", "chutes 1\n{beat}")
    expect run_command("plan hard --out saved").exit_code == 1
    expect read_file("saved") == saved
  })
}

test "a plan is saved whole or not at all" with scenarios {
  with_tool(() => {
    write_file("saved", "the old plan")
    scenarios.check_all_or_nothing("plan beat --out saved")
  })
}

test "a file that can't be written exits with 3" with scenarios {
  with_tool(() => {
    expect run_command("plan beat --out nowhere/saved").exit_code == 3
  })
}

test "the drawing has a pin for each note" with scenarios {
  with_tool(() => {
    expect run_command("plan beat --svg wheel") == CommandResult { stdout: beat_report }
    expect read_file("wheel")?.count("<circle") == 20
    expect run_command("plan beat --svg new --out ./new").exit_code == 2
  })
}

test "the sound is saved, even of a run that fails" with scenarios {
  with_tool(() => {
    write_file("tick", one_hat("x."))
    expect run_command("plan tick --wav good").exit_code == 0
    good = read_file_bytes("good") else panic("it was saved")
    expect good.starts_with("RIFF") and good[44..].any(byte => byte != 0)

    write_file("saved", "chute 1 hat stock 0\npin 0\ndistributor 1")
    expect run_command("check tick saved --wav bad").exit_code == 1
    bad = read_file_bytes("bad") else panic("it was saved")
    expect bad.size == good.size and bad[44..].all(byte => byte == 0)
  })
}

test "a recording of many turns is that of the song written out as many times" with scenarios {
  with_tool(() => {
    write_file("once", one_hat("x."))
    write_file("in_full", one_hat("x.") + " a".repeat(5))
    expect run_command("plan in_full --wav expected").exit_code == 0
    expect run_command("plan once --turns 6 --out saved --wav planned").exit_code == 0
    expect run_command("check once saved --turns 6 --wav checked").exit_code == 0
    expected = read_file_bytes("expected") else panic("it was saved")
    expect read_file_bytes("planned") == expected and read_file_bytes("checked") == expected
  })
}

test "a run that's too long for a WAV file saves nothing" with scenarios {
  with_tool(() => {
    write_file("slow", "tempo 0.001\n" + one_hat("x..."))
    expect run_command("plan slow --wav a --out b") == CommandResult {
      exit_code: 2,
      stderr: "marbles: the run is too long for a WAV file, which holds about 12 hours\n",
    }

    expect read_file("a") is none and read_file("b") is none
  })
}

test "the score is never overwritten" with scenarios {
  with_tool(() => {
    expect run_command("plan beat --out ./beat")
      == CommandResult { exit_code: 2, stderr: "marbles: ./beat would overwrite beat\n" }
    expect read_file("beat") == beat
  })
}

test "no output may be the score, or the plan that's checked" with scenarios {
  with_tool(() => {
    save_edited_plan("# Beat", "# Mine")
    saved = read_file("saved")
    option = each("--out", "--svg", "--wav")
    (command, input) =
      each(("plan beat", "beat"), ("check beat saved", "beat"), ("check beat saved", "saved"))
    expect run_command("{command} {option} ./{input}")
      == CommandResult { exit_code: 2, stderr: "marbles: ./{input} would overwrite {input}\n" }
    expect read_file("beat") == beat and read_file("saved") == saved
  })
}

test "one output can't overwrite another, however it's spelled" with scenarios {
  with_tool(() => {
    write_file("tick", one_hat("x."))
    expect run_command("plan tick --wav a --out a")
      == CommandResult { exit_code: 2, stderr: "marbles: a would overwrite a\n" }
    expect run_command("plan tick --wav b --out ./b").exit_code == 2
    expect run_command("plan tick --wav tick").exit_code == 2
  })
}

test "two spellings of one new output are refused before either is saved" with scenarios {
  with_tool(() => {
    expect run_command("plan beat --svg new --out ./new").exit_code == 2
    expect read_file("new") is none
  })
}

test "two outputs are both saved if they're two files, and otherwise neither is" with scenarios {
  with_tool(() => {
    write_file("tick", one_hat("x."))
    io.make_folders("out")
    file_details.make_symlink("out", "to_out")
    file_details.make_symlink("out/a", "to_a")
    file_details.make_symlink("to_a", "to_link")

    (option, other_option) = each(("--wav", "--svg"), ("--wav", "--out"), ("--svg", "--out"))
    (name, file) = output_names[each(0..output_names.size)]
    (other_name, other_file) = output_names[each(0..output_names.size)]
    run = run_command("plan tick {option} {name} {other_option} {other_name}")
    if file == other_file {
      expect run.exit_code == 2 and read_file_bytes(file) is none
    } else {
      expect run.exit_code == 0
      expect read_file_bytes(file) is not none and read_file_bytes(other_file) is not none
    }
  })
}

test "on a disk that ignores case, one output still isn't saved over another" with scenarios {
  with_tool(() => {
    scenarios.main_host().edit_disk(disk => { disk.ignores_case = true })
    write_file("tick", one_hat("x."))
    (first, start, second) =
      each(("--wav", "RIFF", "--svg"), ("--wav", "RIFF", "--out"), ("--svg", "<svg", "--out"))
    expect run_command("plan tick {first} new {second} NEW").exit_code == 2
    expect read_file_bytes("new") is some(saved) and saved.starts_with(start)
  })
}
