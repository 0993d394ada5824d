// Writes and reads a plan file, which is the maker's drilling list and can be edited by hand.
import ./approval { Approved }
import ./plan { Chute, ChuteIndex, Plan }
import ./report { counted, seconds }
import ./score { Score, TurnTime, max_count, max_turn }
import ./statements { Mistake, Statement }

const slots_per_line = 24

pub fn write(song: Score, approved: Approved) -> Text {
  proved require identical(approved.song, song)

  marbles = counted(approved.plan.stock(), "marble")
  var text = """
    # {song.title}, approved for {counted(song.turns, "turn")} of {seconds(song.turn)}.
    # It takes {marbles}. The first step of the song is at {seconds(song.lead_in())}.
    # A pin's place is in milliseconds from the wheel's zero mark.

    wheel {song.turn}

    """

  opening_times = plan.opening_times(song)
  for index, chute in approved.plan.chutes {
    text.add("\nchute {index + 1} {song.parts[chute.part].name} stock {chute.stock}")
    opens_at = opening_times[chute.part]
    text.add(if opens_at >= 0 { "  # unlatch at {seconds(opens_at)}\n" } else { "\n" })
    for pin in chute.pins {
      degrees = 360.0 * F64(pin) / F64(song.turn)
      text.add("  pin {pin}  # {degrees.to_fixed(3)} degrees\n")
    }
  }

  text.add("\n")
  for slots in approved.plan.pattern.chunks(slots_per_line) {
    text.add("distributor")
    for chute in slots { text.add(" {chute + 1}") }
    text.add("\n")
  }

  text
}

// A plan for another wheel can't be compared with the song, so only its turn is given.
pub type Saved = for_this_song(Plan) | for_another_wheel(turn: TurnTime)

// What has been read so far. Its chutes still have their parts by name.
type Draft { turn: TurnTime? = none, chutes: List<NamedChute> = [], pattern: List<ChuteIndex> = [] }

data NamedChute { part: Text, stock: u32, pins: List<Int> }

// Only checks that the plan makes sense. Whether it works is for approval.stet to say. A plan for
// another wheel has to be well formed too, but its parts and pins needn't be the song's.
pub fn parse(text: Str, song: Score) -> Saved {
  claim if succeeds {
    match result {
      :for_this_song(plan) => if plan.turn is some(turn) { turn == song.turn }
      :for_another_wheel(turn) => turn != song.turn
    }
  }

  part_numbers = Map.of_pairs(List.filled_by(song.parts.size, i => (song.parts[i].name, i)))
  var draft = Draft {}
  statements.each_statement(text, statement => {
    is_for_song = draft.other_wheel(song) is none
    match statement.keyword {
      "wheel" => draft.set_wheel(statement)
      "chute" => draft.add_chute(statement, name => not is_for_song or part_numbers.has(name))
      "pin" => draft.add_pin(statement, if is_for_song { song.turn } else { max_turn })
      "distributor" => draft.add_slots(statement)
      else => fail statement.mistake("expected chute, pin or distributor")
    }
  })

  if draft.pattern.is_empty() {
    fail Mistake { line: none, message: "the distributor has no pattern" }
  }

  if draft.other_wheel(song) is some(turn) { return :for_another_wheel(turn) }
  :for_this_song(draft.into_plan(part_numbers))
}

fn Draft.other_wheel(self, song: Score) -> TurnTime? {
  if @turn == song.turn { none } else { @turn }
}

fn Draft.set_wheel(edit self, statement: Statement) {
  if @turn is not none { fail statement.mistake("wheel is given twice") }
  if not @chutes.is_empty() {
    fail statement.mistake("the wheel has to come before the chutes")
  }

  @turn = statement.whole_number(statement.only_word(), 1, max_turn)
}

fn Draft.add_chute(edit self, statement: Statement, allows_part: fn(Str) -> Bool) {
  [number, part, "stock", stock] =
    statement.words else fail statement.mistake("expected chute NUMBER PART stock COUNT")
  expected = @chutes.size + 1
  if statement.whole_number(number, 1, max_count) != expected {
    fail statement.mistake("expected chute {expected} next")
  }

  if not allows_part(part) { fail statement.mistake("the score has no part named {part}") }
  @chutes.push(NamedChute {
    part,
    stock: u32(statement.whole_number(stock, 0, max_count)),
    pins: [],
  })
}

inline fn Draft.add_pin(edit self, statement: Statement, turn: TurnTime) {
  edit chute = @chutes.last() else fail statement.mistake("a pin has to follow a chute")
  chute.pins.push(statement.whole_number(statement.only_word(), 0, turn - 1))
}

fn Draft.add_slots(edit self, statement: Statement) {
  if @chutes.is_empty() {
    fail statement.mistake("the distributor has to follow the chutes")
  }

  for word in statement.words {
    @pattern.push(u16(statement.whole_number(word, 1, @chutes.size) - 1))
  }
}

fn Draft.into_plan(take self, part_numbers: Map<Text, Int>) -> Plan {
  Draft { turn, chutes: named, pattern } = take self
  var chutes = List<Chute>()
  for chute in take named {
    part = part_numbers.get(chute.part) else panic("the name was checked as it was read")
    var pins = take chute.pins
    if not pins.is_sorted() { pins.sort() }
    chutes.push(Chute { part, stock: chute.stock, pins })
  }

  Plan { chutes, pattern, turn }
}
