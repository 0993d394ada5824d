// The command line, and all of the program's input and output.
import cli
import file_details
import io
import system
import ./approval { Approved }
import ./audio { Recording }
import ./drawing
import ./plan { Plan, Spare }
import ./plan_text
import ./planner
import ./remedies
import ./report
import ./score { Score, Timing, Turns }
import ./score_text

// Plans a marble drumming machine, so that it can play a whole song without a chute running dry.
type Command =
  | plan(score: cli.File, Options)                   // choose the pins, the pattern and the stock
  | check(score: cli.File, plan: cli.File, Options)  // run a saved or edited plan

data Options {
  out: cli.File?,    // save the plan, with the place of every pin
  svg: cli.File?,    // save a drawing of the wheel and the distributor
  wav: cli.File?,    // save the sound of the run
  turns: Turns?,     // play N turns of the wheel, whatever the score says
  spare: Spare = 0,  // load N extra marbles into each chute
}

Command is cli.Cli
Options is cli.Cli

// There's one way to write a file, and a plan is only written out or called approved by `deliver`.
claim never uses files except [files.read, save]
claim never uses save except [run]
claim never uses plan_text.write except [deliver]
claim never uses report.approved except [deliver]

const approved_code: u8 = 0
const refused_code: u8 = 1

type Failure = bad_input(Text) | write_failed(Text)

fn read_input(file: cli.File) -> Text {
  io.read_text(file.path()) catch e { fail Failure.bad_input("{e}") }
}

fn read_score(file: cli.File, options: Options) -> Score {
  text = read_input(file)
  song = score_text.parse(text) catch e { fail Failure.bad_input("{file}: {e}") }
  Score { ..song, turns: options.turns else song.turns }
}

fn print(text: Str) {
  io.with_stdout(add => add(text)) catch e { fail Failure.write_failed("{e}") }
}

fn is_same_file(first: cli.File, second: cli.File) -> Bool {
  claim if succeeds and not result { io.is_same_file(first.path(), second.path()) returned false }

  (one, other) = (first.path(), second.path())
  (io.is_same_file(one, other) or is_same_new_file(one, other)) catch e {
    fail Failure.write_failed("{e}")
  }
}

// Returns whether saving either would make the same file. A save follows a link to nothing too.
fn is_same_new_file(first: Path, second: Path) -> Bool {
  if io.stat(first) is not none { return false }
  (one, other) = (file_details.resolve_link(first), file_details.resolve_link(second))
  io.is_within(one, other) and io.is_within(other, one)
}

// No file that's written may be one that's read, or another that's written.
fn refuse_clashes(inputs: [cli.File], options: Options) {
  claim if succeeds {
    is_apart(inputs, options.out)
      and is_apart(inputs, options.svg)
      and is_apart(inputs, options.wav)
  }

  var earlier = copy inputs
  refuse_clash(edit earlier, options.out)
  refuse_clash(edit earlier, options.svg)
  refuse_clash(edit earlier, options.wav)
}

fn refuse_clash(edit earlier: List<cli.File>, file: cli.File?) {
  claim if succeeds { is_apart(old earlier, file) }
  claim (old earlier).is_prefix_of(earlier)

  output = file else return
  for other in earlier {
    if is_same_file(other, output) { fail Failure.bad_input("{output} would overwrite {other}") }
  }

  earlier.push(output)
}

spec fn is_apart(inputs: [cli.File], file: cli.File?) -> Bool {
  if file is some(output) {
    every input in inputs { is_same_file(input, output) returned false }
  }
}

fn save(file: cli.File, fill: fn(fn([u8]) fails io.Error) fails io.Error) {
  claim before io.save_with(path, _, _) { path == file.path() }
  claim never uses files except [io.save_with]

  io.save_with(file.path(), fill: fill) catch e { fail Failure.write_failed("{e}") }
}

fn save_text(file: cli.File, text: Str) { save(file, add => add(text)) }

fn save_sound(song: Score, plan: Plan, timing: Timing, options: Options) {
  file = options.wav else return
  recording = Recording.new(song) catch _ {
    fail Failure.bad_input("the run is too long for a WAV file, which holds about 12 hours")
  }

  save(file, add => recording.write(song, plan, timing, add))
}

fn deliver(song: Score, approved: Approved, options: Options) -> u8 {
  // It was approved for this very score, with these turns.
  proved require identical(approved.song, song)

  save_sound(song, approved.plan, approved.run.timing, options)

  // On a disk that ignores case, two new names may turn out to be one file once it exists.
  refuse_clashes([], options)
  if options.svg is some(file) { save_text(file, drawing.draw(song, approved)) }
  refuse_clashes([], options)
  if options.out is some(file) { save_text(file, plan_text.write(song, approved)) }

  print(report.approved(song, approved))
  approved_code
}

fn plan_command(score_file: cli.File, options: Options) -> u8 {
  song = read_score(score_file, options)
  refuse_clashes([score_file], options)

  // allow(slow-guard): the notes are counted once
  approved = planner.make_plan(song, options.spare) catch reason {
    print(report.no_plan(song, reason, remedies.find(song, options.spare, reason)))
    return refused_code
  }

  deliver(song, approved, options)
}

fn check_command(score_file: cli.File, plan_file: cli.File, options: Options) -> u8 {
  song = read_score(score_file, options)
  text = read_input(plan_file)
  saved = plan_text.parse(text, song) catch e { fail Failure.bad_input("{plan_file}: {e}") }
  refuse_clashes([score_file, plan_file], options)
  match take saved {
    :for_this_song(plan) => judge_plan(song, plan.with_spares(options.spare), options)
    :for_another_wheel(turn) => {
      print(report.wrong_wheel(song, turn))
      refused_code
    }
  }
}

fn judge_plan(song: Score, plan: Plan, options: Options) -> u8 {
  match approval.judge(song, plan) {
    :approved(approved) => return deliver(song, approved, options)
    :misfit(misfit) => print(report.misfit(song, plan, misfit))
    :failed_run(failed) => {
      save_sound(song, plan, failed.timing, options)  // The maker can hear which notes go missing.
      print(report.failed_run(song, plan, failed))
    }
  }

  refused_code
}

fn run(command: Command) -> u8 {
  // Nothing is saved until it has been found not to be the score, or the plan that's being checked.
  claim before save(output, _) {
    match command {
      :plan(score_file, _) => is_same_file(score_file, output) returned false
      :check(score_file, plan_file, _) => is_same_file(score_file, output) returned false
        and is_same_file(plan_file, output) returned false
    }
  }

  match command {
    :plan(score_file, options) => plan_command(score_file, options)
    :check(score_file, plan_file, options) => check_command(score_file, plan_file, options)
  }
}

fn main() -> u8 {
  command = cli.read<Command>("marbles") catch e { return cli.report(e) }
  run(command) catch failure {
    match failure {
      :bad_input(message) => io.report(2, "marbles: {system.unquoted_line(message)}")
      :write_failed(message) => io.report(3, "marbles: {system.unquoted_line(message)}")
    }
  }
}
