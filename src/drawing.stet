// Draws an approved plan as an SVG: the distributor's pattern, and the wheel unrolled in strips.
import markup
import ./approval { Approved }
import ./plan { Plan }
import ./report { counted, seconds }
import ./score { Score }

// These are in pixels.
const page_width = 1240
const margin = 24
const lanes_left = 150
const lanes_width = 1050
const lane_height = 14
const pin_spacing = 12
const slot_size = 26

const slots_per_row = (page_width - 2 * margin) / slot_size
const marks_per_strip = 10
const strip_counts = [1, 2, 3, 4, 6, 9, 12, 18, 36]

const colors = [
  "#c2412d", "#1f6fb2", "#2e8540", "#8a4fb0", "#b36b00", "#0f8585", "#c23a7a", "#5c6470",
]

// The shapes so far, and how far down they reach.
type Page { shapes: Html = "", bottom: Int = margin }

pub fn draw(song: Score, approved: Approved) -> Text {
  proved require identical(approved.song, song)

  plan = approved.plan
  var page = Page {}
  page.add_heading(song.title, 24)
  page.add_heading(
    "{counted(plan.stock(), "marble")} in {counted(plan.chutes.size, "chute")}, "
      + "approved for {counted(song.turns, "turn")} of {seconds(song.turn)}",
    14,
  )

  page.add_heading("Distributor: the chute for each marble, over and over", 16)
  page.add_pattern(plan)

  page.add_heading("Wheel: each lane's chute, what it plays, and its stock", 16)
  strips = strip_count(song, plan)
  for strip in 0..strips { page.add_strip(song, plan, strip, strips) }

  svg: Html = """
    <svg xmlns="http://www.w3.org/2000/svg" width="{page_width}" height="{page.bottom}" font-family="sans-serif" font-size="11">
    <rect x="0" y="0" width="{page_width}" height="{page.bottom}" fill="#fffdf8"/>
    {page.shapes}</svg>

    """
  svg.xml()
}

// Returns the fewest strips that keep a lane's pins apart, or else the most that there may be.
fn strip_count(song: Score, plan: Plan) -> Int {
  var closest = Int(song.turn)
  for chute in plan.chutes {
    for i in 1..chute.pins.size { closest = min(closest, chute.pins[i] - chute.pins[i - 1]) }
  }

  for strips in strip_counts {
    if closest * strips * lanes_width >= pin_spacing * song.turn { return strips }
  }

  strip_counts[strip_counts.size - 1]
}

fn color_of(part: Size) -> Str { colors[part % colors.size] }

fn Page.add_heading(edit self, text: Str, size: Int) {
  @shapes.add("<text x=\"{margin}\" y=\"{@bottom + size}\" font-size=\"{size}\">{text}</text>\n")
  @bottom += size + 14
}

fn Page.add_label(edit self, x: Int, y: Int, text: Str, anchor: Str, color: Str) {
  @shapes.add("<text x=\"{x}\" y=\"{y}\" text-anchor=\"{anchor}\" fill=\"{color}\">{text}</text>\n")
}

fn Page.add_box(edit self, x: Int, y: Int, width: Int, height: Int, color: Str) {
  @shapes.add(
    "<rect x=\"{x}\" y=\"{y}\" width=\"{width}\" height=\"{height}\" fill=\"{color}\"/>\n"
  )
}

fn Page.add_pattern(edit self, plan: Plan) {
  for row in plan.pattern.chunks(slots_per_row) {
    for i, chute in row {
      x = margin + i * slot_size
      @add_box(x, @bottom, slot_size - 2, slot_size - 2, color_of(plan.chutes[chute].part))
      @add_label(x + slot_size / 2 - 1, @bottom + 16, "{chute + 1}", "middle", "#ffffff")
    }

    @bottom += slot_size
  }

  @bottom += margin
}

fn Page.add_strip(edit self, song: Score, plan: Plan, strip: Int, strips: Int) {
  top = @bottom + lane_height
  for index, chute in plan.chutes {
    y = top + index * lane_height
    @add_box(
      lanes_left,
      y,
      lanes_width,
      lane_height,
      if index % 2 == 0 { "#efe6d2" } else { "#f7f1e3" },
    )
    label = "{index + 1}  {song.parts[chute.part].name} ({chute.stock})"
    @add_label(lanes_left - 10, y + 11, label, "end", color_of(chute.part))
  }

  height = plan.chutes.size * lane_height
  for mark in 0..=marks_per_strip {
    x = lanes_left + mark * lanes_width / marks_per_strip
    degrees = 360 * (strip * marks_per_strip + mark) / (strips * marks_per_strip)
    @add_box(x, top, 1, height, "#cdbf9f")
    @add_label(x, top - 4, "{degrees}°", "middle", "#6b6250")
  }

  for index, chute in plan.chutes {
    y = top + index * lane_height + lane_height / 2
    first = chute.pins.partition_point(pin => pin * strips < strip * song.turn)
    for pin in chute.pins[first..] {
      if pin * strips >= (strip + 1) * song.turn { break }
      x = F64(lanes_left) + F64(pin * strips % song.turn * lanes_width) / F64(song.turn)
      @shapes.add(
        "<circle cx=\"{x.to_fixed(2)}\" cy=\"{y}\" r=\"4\" fill=\"{color_of(chute.part)}\"/>\n"
      )
    }
  }

  @bottom = top + height + margin
}
