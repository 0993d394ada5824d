// Writes and reads a plan file, which is the maker's drilling list and can be edited by hand.
import ./approval { Approved }
import ./plan { Chute, Plan }
import ./report { counted, seconds }
import ./score { Score, TurnTime, max_turn }
import ./statements { Mistake, Statement }

const slots_per_line = 24

pub fn write(song: Score, approved: Approved) -> Text {
  proved require identical(approved.song, song)

  marbles = counted(approved.plan.stock(), "marble")
  var text = """
    # {song.title}, approved for {counted(song.turns, "turn")} of {seconds(song.turn)}.
    # It takes {marbles}. The first step of the song is at {seconds(song.lead_in())}.
    # A pin's place is in milliseconds from the wheel's zero mark.

    wheel {song.turn}

    """

  opening_times = plan.opening_times(song)
  for index, chute in approved.plan.chutes {
    text.add("\nchute {index + 1} {song.parts[chute.part].name} stock {chute.stock}")
    opens_at = opening_times[chute.part]
    text.add(if opens_at >= 0 { "  # unlatch at {seconds(opens_at)}\n" } else { "\n" })
    for pin in chute.pins {
      degrees = 360.0 * F64(pin) / F64(song.turn)
      text.add("  pin {pin}  # {degrees.to_fixed(3)} degrees\n")
    }
  }

  text.add("\n")
  for slots in approved.plan.pattern.chunks(slots_per_line) {
    text.add("distributor")
    for chute in slots { text.add(" {chute + 1}") }
    text.add("\n")
  }

  text
}

// Only checks that the plan makes sense. Whether it works is for approval.stet to say. That refuses
// a plan for another wheel before it looks at the chutes, so such a plan may have pins that are
// past the song's end, and parts that are past the score's last.
pub fn parse(text: Str, song: Score) -> Plan {
  part_numbers = Map.of_pairs(List.filled_by(song.parts.size, i => (song.parts[i].name, i)))
  var chutes = List<Chute>(), pattern = List<u16>(), turn: TurnTime? = none
  var pins_end = song.turn, unknown_part: Size? = none
  statements.each_statement(text, statement => {
    match statement.keyword {
      "wheel" => {
        if turn is not none { fail statement.mistake("wheel is given twice") }
        if not chutes.is_empty() {
          fail statement.mistake("the wheel has to come before the chutes")
        }

        turn = statement.whole_number(statement.only_word(), 1, max_turn)
        if turn != song.turn { (pins_end, unknown_part) = (max_turn, song.parts.size) }
      }
      "chute" => chutes.push(read_chute(statement, chutes.size + 1, part_numbers, unknown_part))
      "pin" => {
        edit chute = chutes.last() else fail statement.mistake("a pin has to follow a chute")
        chute.pins.push(statement.whole_number(statement.only_word(), 0, pins_end - 1))
      }
      "distributor" => {
        if chutes.is_empty() {
          fail statement.mistake("the distributor has to follow the chutes")
        }

        for word in statement.words {
          pattern.push(u16(statement.whole_number(word, 1, chutes.size) - 1))
        }
      }
      else => fail statement.mistake("expected chute, pin or distributor")
    }
  })

  if pattern.is_empty() {
    fail Mistake { line: none, message: "the distributor has no pattern" }
  }

  for edit chute in chutes {
    if not chute.pins.is_sorted() { chute.pins.sort() }
  }

  Plan { chutes, pattern, turn }
}

fn read_chute(
  statement: Statement,
  expected: Int,
  part_numbers: Map<Text, Int>,
  unknown_part: Size?,
) -> Chute {
  [number, name, "stock", stock] =
    statement.words else fail statement.mistake("expected chute NUMBER PART stock COUNT")
  if statement.whole_number(number, 1, 65_535) != expected {
    fail statement.mistake("expected chute {expected} next")
  }

  Chute {
    part: part_numbers.get(name)
      else unknown_part
      else fail statement.mistake("the score has no part named {name}"),
    stock: u32(statement.whole_number(stock, 0, 65_535)),
    pins: [],
  }
}
