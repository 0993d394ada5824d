import ./score { Hardware, Part }
import ./score_text

fn advice_for(notes: Size, slots: Int) -> Text {
  times = List.filled_by(notes, i => 100 * i)
  part = Part { name: "A4", sound: :bar(69), height: 500, return_time: 100, notes: times }
  advice(Score { hardware: Hardware { slots }, parts: [part], turn: 100 * notes }, :too_deep(0, 99))
}

test "a machine with the most slots that there can be isn't told to get more" {
  expect advice_for(72_832, 65_535) == "Try more or deeper chutes, or a quicker way back."
}

fn can_have_slots(count: Str) -> Bool {
  _ = score_text.parse(
    "slots {count}\ndrum hat drop 1m return 1s\nsection a\nhat x\nplay a"
  ) catch _ {
    return false
  }

  true
}

test "advice about slots can be followed, and is given whenever it could help" {
  (notes, slots) = (each(1, 64, 65, 65_535, 65_536), each(1, 64, 65_534, 65_535))
  text = advice_for(notes, slots)
  could_help = slots < notes and can_have_slots("{slots + 1}")
  expect text.contains("more slots") == could_help
  expect text.contains("With {notes},") == (could_help and can_have_slots("{notes}"))
}
