// The command line, and all of the program's input and output.
import cli
import io
import ./score_text

// Plans a marble drumming machine.
data Options { score: cli.File }

Options is cli.Cli { score as "SCORE" }

fn main() -> u8 {
  options = cli.read<Options>("marbles") catch e { return cli.report(e) }
  text = io.read_text(options.score.path()) catch e { return io.report(2, "marbles: {e}") }
  song = score_text.parse(text) catch e { return io.report(2, "marbles: {options.score}: {e}") }
  for part in song.parts {
    Console.print("{part.name}: {part.notes.size.with_noun("note", "notes")}")
  }

  0
}
