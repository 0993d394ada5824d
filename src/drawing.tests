import ./planner
import ./score { Part }

fn drawing_of(notes: [Int], turn: Int) -> Text {
  part = Part { name: "A4", sound: :bar(69), height: 500, return_time: 100, notes }
  song = Score { title: "<Rock & roll>", parts: [part], turn }
  draw(song, planner.make_plan(song))
}

fn pin_places(svg: Str) -> List<Text> {
  svg.lines().filter_map(line => Text((try line.strip_prefix("<circle cx=\"")).cut('"').0))
}

test "each pin is drawn once, at its angle" {
  expect pin_places(drawing_of([0, 500], 1000)) == ["150.00", "675.00"]
}

test "a crowded wheel is cut into strips" {
  svg = drawing_of([0, 200, 15_000, 22_500], 30_000)
  expect pin_places(svg) == ["150.00", "164.00", "150.00", "675.00"]
  expect svg.count(">180°<") == 2
}

test "the marks are at whole degrees" {
  expect strip_counts.all(strips => 360 % (strips * marks_per_strip) == 0)
}

test "the title can't add markup" {
  expect drawing_of([0], 1000).contains("&lt;Rock &amp; roll&gt;")
}

test "a character that XML forbids doesn't spoil the drawing" {
  part = Part { name: "A4", sound: :bar(69), height: 500, return_time: 100, notes: [0] }
  song = Score { title: "a\u{fffe}\u{ffff}", parts: [part], turn: 1000 }
  expect draw(song, planner.make_plan(song)).contains(">a\u{fffd}\u{fffd}<")
}
