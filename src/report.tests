import ./score { Hardware, Part }

fn advice_for(notes: Size, slots: Int) -> Text {
  times = List.filled_by(notes, i => 100 * i)
  part = Part { name: "A4", sound: :bar(69), height: 500, return_time: 100, notes: times }
  advice(Score { hardware: Hardware { slots }, parts: [part], turn: 100 * notes }, :too_deep(0, 99))
}

test "a machine with the most slots that there can be isn't told to get more" {
  expect advice_for(72_832, 65_535) == "Try more or deeper chutes, or a quicker way back."
}
