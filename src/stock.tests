import ./score { Hardware, Part }

// Each marble is back after 500 ms, so the two notes need two.
const two_notes = Score {
  hardware: Hardware { reset: 100, lift: 100, ride: 100 },
  parts: [Part { name: "A4", sound: :bar(69), height: 500, return_time: 81, notes: [0, 400] }],
  turn: 1000,
  turns: 1000,
}

fn approved_with(stock: u16, idle_stock: u16) -> Approved {
  chutes = [
    Chute { part: 0, stock, pins: [0, 400] },
    Chute { part: 0, stock: idle_stock, pins: [] },
  ]
  :approved(approved) =
    approval.judge(two_notes, Plan { chutes, pattern: [0] }) else panic("it works")
  approved
}

test "one marble to spare in any chute is noticed" {
  expect is_exact(approved_with(2, 0), 0)
  expect not is_exact(approved_with(3, 0), 0)
  expect not is_exact(approved_with(2, 1), 0)
}

test "a spare too many or too few in any chute is noticed" {
  (stock, idle_stock) = (each(u16(4), 5, 6), each(u16(2), 3, 4))
  expect is_exact(approved_with(stock, idle_stock), 3) == (stock == 5 and idle_stock == 3)
}
