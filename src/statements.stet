// Splits a file into statements, one to a line, and reads the numbers in them.
import system

// A keyword, and the words that follow it.
pub data Statement { line: Int, keyword: Str, words: List<Str> }

// The line is none if the mistake is in the file as a whole.
pub data Mistake { line: Int?, message: Text }

Mistake is Shown {
  fn text(self) -> LogLine {
    message = system.unquoted_line(@message)
    if @line is some(line) { "line {line}: {message}" } else { message }
  }
}

// A comment begins at a word that starts with #, so the one in F#4 doesn't begin a comment.
pub fn split(text: Str) -> List<Statement> {
  var statements = List<Statement>()
  for index, line in text.trim_prefix("\u{feff}").lines() {
    var words = line.words().list()
    if words.find_where(word => word.starts_with("#")) is some(comment) { words.truncate(comment) }
    if words.is_empty() { continue }
    keyword = words.remove(0)
    statements.push(Statement { line: index + 1, keyword, words })
  }

  statements
}

pub fn Statement.mistake(self, message: Str) -> Mistake { Mistake { line: @line, message } }

pub fn Statement.only_word(self) -> Str {
  [word] = @words else fail @mistake("{@keyword} takes one value")
  word
}

pub fn Statement.whole_number(self, word: Str, low: Int, high: Int) -> Int {
  claim if succeeds { low <= result <= high }

  if word.to_int() is some(number) and low <= number <= high { return number }
  fail @mistake("expected a whole number from {low} to {high}, but found {word}")
}
