// Splits a file into statements, one to a line, and reads the numbers in them.
import system

// A keyword, and the words that follow it.
pub data Statement { line: Int, keyword: Str, words: [Str] }

// The line is none if the mistake is in the file as a whole.
pub data Mistake { line: Int?, message: Text }

Mistake is Shown {
  fn text(self) -> LogLine {
    message = system.unquoted_line(@message)
    if @line is some(line) { "line {line}: {message}" } else { message }
  }
}

// Calls `visit` for each statement, in order. A comment begins at a word that starts with #, so the
// one in F#4 doesn't begin a comment.
pub inline fn each_statement<E>(text: Str, visit: fn(Statement) fails E) {
  var words = List<Str>()
  for index, line in text.trim_prefix("\u{feff}").lines() {
    words.clear()
    for word in line.words() {
      if word[0] == '#' { break }
      words.push(word)
    }

    if words.size > 0 {
      visit(Statement { line: index + 1, keyword: words[0], words: words[1..] })
    }
  }
}

pub fn Statement.mistake(self, message: Str) -> Mistake { Mistake { line: @line, message } }

pub fn Statement.only_word(self) -> Str {
  [word] = @words else fail @mistake("{@keyword} takes one value")
  word
}

pub fn Statement.whole_number(self, word: Str, low: Int, high: Int) -> Int {
  claim if succeeds { low <= result <= high }

  if word.to_int() is some(number) and low <= number <= high { return number }
  fail @mistake("expected a whole number from {low} to {high}, but found {word}")
}
