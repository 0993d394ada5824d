// Reads a score file. README.md describes the format.
import sorted/numbers
import ./score {
  Count, Crank, Delay, Drum, Hardware, Millimeters, Part, Pitch, Score, TurnTime, Turns,
}
import ./statements { Mistake, Statement }

type Thousandths = Decimal(3)

// A note, by its part's position in the score and its step in the section.
data Hit { part: Size, step: Size }

// The length is none until the section has a row.
data Section { length: Size? = none, hits: List<Hit> = [] }

// What has been read so far.
type Draft {
  title: Text = "Untitled",
  hardware: Hardware = Hardware {},
  tempo: Int = 120_000,  // in thousandths of a beat a minute
  steps_per_beat: Count = 4,
  turns: Turns = 1,
  settings_given: Set<Text> = Set(),
  parts: List<Part> = [],
  part_numbers: Map<Text, Size> = Map(),
  sections: Map<Text, Section> = Map(),
  open_section: Text? = none,
  played: List<Text> = [],
}

pub fn parse(text: Str) -> Score {
  var draft = Draft {}
  statements.each_statement(text, statement => {
    match statement.keyword {
      "drum" | "bar" => draft.add_part(statement)
      "section" => draft.add_section(statement)
      "play" => draft.add_played(statement)
      "notes" => draft.add_melody(statement)
      else => if draft.part_numbers.get(statement.keyword) is some(part) {
        draft.add_rhythm(statement, part)
      } else {
        draft.set(statement)
      }
    }
  })

  draft.finish()
}

const keywords =
  "drum bar section play notes title tempo steps turns chutes capacity slots reset lift ride crank"

fn Draft.set(edit self, statement: Statement) {
  match statement.keyword {
    "title" => @title = read_title(statement)
    "tempo" => @tempo = read_tempo(statement)
    "steps" => @steps_per_beat = read_count(statement)
    "turns" => @turns = statement.whole_number(statement.only_word(), 1, 1_000_000_000)
    "chutes" => @hardware.chutes = read_count(statement)
    "capacity" => @hardware.capacity = read_count(statement)
    "slots" => @hardware.slots = read_count(statement)
    "reset" => @hardware.reset = read_delay(statement, statement.only_word())
    "lift" => @hardware.lift = read_delay(statement, statement.only_word())
    "ride" => @hardware.ride = read_delay(statement, statement.only_word())
    "crank" => @hardware.crank = read_crank(statement)
    else => fail statement.mistake("{statement.keyword} isn't a keyword, or a drum or bar above")
  }

  if @settings_given.has(statement.keyword) {
    fail statement.mistake("{statement.keyword} is set twice")
  }

  @settings_given.add(statement.keyword)
}

fn Draft.add_part(edit self, statement: Statement) {
  (name, sound_name, drop, from, to) = match statement.words {
    [name, "drop", height, "return", time] => (name, name, height, time, time)
    [name, sound, "drop", height, "return", time] => (name, sound, height, time, time)
    [name, "drop", height, "return", from, "to", to] => (name, name, height, from, to)
    [name, sound, "drop", height, "return", from, "to", to] => (name, sound, height, from, to)
    else => fail statement.mistake("expected {statement.keyword} NAME drop HEIGHT return TIME")
  }

  if not is_name(name) {
    fail statement.mistake("{name} can't be the name of a drum or a bar")
  }

  if @part_numbers.has(name) {
    fail statement.mistake("there's already a drum or bar named {name}")
  }

  sound = read_sound(statement, sound_name)
  height = read_height(statement, drop)
  (shortest, longest) = (read_delay(statement, from), read_delay(statement, to))
  if shortest > longest {
    fail statement.mistake("expected the shorter return first, but found {from} to {to}")
  }

  @part_numbers[name] = @parts.size
  @parts.push(Part { name, sound, height, return_time: shortest, dawdle: longest - shortest })
}

fn is_name(word: Str) -> Bool {
  not keywords.words().has(word)
    and word.bytes.first() is some(first)
    and first.is_letter()
    and word.bytes.all(byte => byte.is_letter() or byte.is_digit() or byte is '#' | '_' | '-')
}

fn Draft.add_section(edit self, statement: Statement) {
  name = statement.only_word()
  if @sections.has(name) {
    fail statement.mistake("there's already a section named {name}")
  }

  @sections[name] = Section {}
  @open_section = name
}

fn Draft.add_played(edit self, statement: Statement) {
  for name in statement.words {
    if not @sections.has(name) {
      fail statement.mistake("there's no section named {name} above")
    }

    @played.push(name)
  }
}

// Reads a row such as `kick x... x.x.`.
fn Draft.add_rhythm(edit self, statement: Statement, part: Size) {
  var hits = List<Hit>(), step: Size = 0
  for symbol in statement.words.join("").chars {
    match symbol {
      '|' => continue
      'x' => hits.push(Hit { part, step })
      '.' => {}
      else => fail statement.mistake("expected x for a note or . for a rest, but found {symbol}")
    }

    step += 1
  }

  @add_row(statement, hits, step)
}

// Reads a row such as `notes A4 . C5+E5 .`.
fn Draft.add_melody(edit self, statement: Statement) {
  var hits = List<Hit>()
  steps = statement.words.filter(word => word != "|")
  for step, word in steps {
    if word == "." { continue }
    for name in word.split('+') {
      part = @part_numbers.get(name)
        else fail statement.mistake("there's no drum or bar named '{name}' above")
      hits.push(Hit { part, step })
    }
  }

  @add_row(statement, hits, steps.size)
}

fn Draft.add_row(edit self, statement: Statement, hits: [Hit], length: Size) {
  name = @open_section else fail statement.mistake("a row has to be in a section")
  edit section = @sections.get(name) else panic("the open section was added")
  if section.length is some(expected) and expected != length {
    fail statement.mistake("this row has {length} steps, but the one above has {expected}")
  }

  section.length = length
  section.hits.extend(hits)
}

fn Draft.section(self, name: Str) -> read Section {
  @sections.get(name) else panic("a played section was added")
}

fn Draft.finish(self) -> Score {
  if @tempo * @steps_per_beat > 60_000_000 { fail whole_file("a step is under a millisecond") }

  played = @played.map(name => @section(name))
  step_count = played.sum(section => section.length else 0)
  if played.all(section => section.hits.is_empty()) { fail whole_file("no note is played") }
  turn = TurnTime.of(@time_of(step_count)) else fail whole_file("the song is over 1000 hours")

  var counts = List.filled(@parts.size, 0), parts = @parts, first_step = 0
  for section in played {
    for hit in section.hits { counts[hit.part] += 1 }
  }

  for i, count in counts { parts[i].notes.reserve(count) }
  for section in played {
    for hit in section.hits { parts[hit.part].notes.push(@time_of(first_step + hit.step)) }
    first_step += section.length else 0
  }

  // Two rows may ask for the same note, which takes only one marble.
  for edit part in parts {
    if not part.notes.is_sorted() { numbers.sort_ints(edit part.notes) }
    part.notes.dedup()
  }

  Score { title: @title, hardware: @hardware, parts, turn, turns: @turns }
}

// Each step's time is rounded by itself, so that the errors don't add up.
fn Draft.time_of(self, step: Int) -> Int {
  step.mul_div(60_000_000, @tempo * @steps_per_beat, :half_up)
    else fail whole_file("the song is over 1000 hours")
}

fn whole_file(message: Str) -> Mistake { Mistake { line: none, message } }

// The title is printed, and goes into the files that are written.
fn read_title(statement: Statement) -> Text {
  title = statement.words.join(" ")
  if title.is_empty() or title.chars.any(char => char.is_unsafe_to_print()) {
    fail statement.mistake("expected a title, with no control characters")
  }

  title
}

fn read_count(statement: Statement) -> Count {
  statement.whole_number(statement.only_word(), 1, score.max_count)
}

fn read_tempo(statement: Statement) -> Int {
  if Thousandths.read(statement.only_word()) is some(tempo) and 1 <= tempo.units <= 60_000_000 {
    return tempo.units
  }

  fail statement.mistake("expected a tempo above 0 and up to 60000 beats a minute")
}

fn read_delay(statement: Statement, word: Str) -> Delay {
  if measure(word, [("ms", 1), ("s", 1000)]) is some(time) and Delay.of(time) is some(delay) {
    return delay
  }

  fail statement.mistake("expected whole milliseconds from 1ms to 3600s, but found {word}")
}

fn read_crank(statement: Statement) -> Crank {
  [slowest, "to", fastest] =
    statement.words else fail statement.mistake("expected crank SLOWEST% to FASTEST%")
  Crank {
    slowest: read_percent(statement, slowest, 50, 100),
    fastest: read_percent(statement, fastest, 100, 200),
  }
}

fn read_percent(statement: Statement, word: Str, low: Int, high: Int) -> Int {
  if word.strip_suffix("%")?.to_int() is some(percent) and low <= percent <= high { return percent }
  fail statement.mistake("expected a whole percent from {low}% to {high}%, but found {word}")
}

fn read_height(statement: Statement, word: Str) -> Millimeters {
  if measure(word, [("mm", 1), ("cm", 10), ("m", 1000)]) is some(length)
      and Millimeters.of(length) is some(height) {
    return height
  }

  fail statement.mistake("expected whole millimeters from 1mm to 1000m, but found {word}")
}

// Reads a number and its unit, such as 1.5s, as a whole number of the smallest unit.
fn measure(word: Str, units: [(Str, Int)]) -> Int? {
  (unit, scale) = try units.first_where(((suffix, _)) => word.ends_with(suffix))
  number = try Thousandths.read(word.trim_suffix(unit))
  thousandths = try number.units.checked_mul(scale)
  if thousandths % 1000 == 0 { thousandths / 1000 } else { none }
}

fn read_sound(statement: Statement, word: Str) -> score.Sound {
  if statement.keyword == "bar" {
    return :bar(
      parse_pitch(word)
        else fail statement.mistake("expected a pitch such as F#4, but found {word}")
    )
  }

  drums = Drum.all.map(drum => drum.name).join(", ")
  :drum(Drum.from_name(word) else fail statement.mistake("{word} isn't one of the drums: {drums}"))
}

fn parse_pitch(word: Str) -> Pitch? {
  (letter, accidental, octave) = match word.bytes {
    [letter, octave] => (letter, 0, octave)
    [letter, '#', octave] => (letter, 1, octave)
    [letter, 'b', octave] => (letter, -1, octave)
    else => return none
  }

  if not letter.is_letter() { return none }
  semitone = try "C.D.EF.G.A.B".bytes.find(letter)
  Pitch.of(12 * (Int(try octave.to_digit(10)) + 1) + semitone + accidental)
}
