import ./samples { day_number }
import ./slow_shelf { Drawn }

test "a short day uses what there is, and its unmet use isn't made up from the next delivery" {
  tape = Drawn { monthly_use: 20, minimum: 0, pack_size: 0, lots: [(none, 1)] }.stock("tape")
  expect levels(tape, [Delivery { day: day_number(3), units: 1 }], day_number(4))
      .map(level => (level.available, level.unmet))
    == [(30, 0), (10, 10), (0, 20), (30, 0), (10, 10)]
}

test "the levels match taking each day's use from the lots" (drawn: Drawn, loads: List<(u8, u8)>) {
  coming = loads.map(((day, units)) => Delivery { day: day_number(day), units })
  found = levels(drawn.stock("tape"), coming, day_number(260))
  expect found.map(level => (level.available, Int(level.unmet)))
    == drawn.live_through(loads.map(((day, units)) => (Int(day), Int(units))), 260)
}
