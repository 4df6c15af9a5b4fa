import ./samples { closed, date, road_text }

test "the rows can come in any order, and a missing delivery row means 0 days" {
  rains = closed("2025-12-15", "2026-03-31")
  flood = closed("2025-06-01", "2025-06-01")
  rows = ["closed,,2025-12-15,2026-03-31", "delivery,30,,", "closed,,2025-06-01,2025-06-01"]
  expect parse(road_text(rows)) == Road(30, [flood, rains])
  expect parse(road_text(rows[..1])) == Road(0, [rains])
  expect parse(road_text([])) == Road()
}

test "a delivery and a closure can each take 365 days" {
  expect parse(road_text(["delivery,365,,", "closed,,2025-12-15,2026-12-14"]))
    == Road(365, [closed("2025-12-15", "2026-12-14")])
}

test "a spreadsheet's blank rows, spaces and other columns are passed over" {
  expect parse("entry,days,from,to,note\r\n,,,,\r\n\r\n delivery , 7 , , ,by truck\r\n") == Road(7)
}

fn day_of(text: Str) -> Int { date(text).day_number() }

test "closures that overlap, nest or touch keep the road closed" {
  rains = Road(0, [
    closed("2026-02-11", "2026-03-31"),
    closed("2026-01-05", "2026-01-06"),
    closed("2026-01-01", "2026-02-10"),
    closed("2025-12-15", "2026-01-02"),
  ])
  shut = each("2025-12-15", "2026-01-06", "2026-03-31")
  expect rains.next_open(day_of(shut)) == day_of("2026-04-01")
  open = each("2025-12-14", "2026-04-01")
  expect rains.next_open(day_of(open)) == day_of(open)
}

test "a road that's closed on the last date there is opens on the day after" {
  last = Road(0, [closed("9999-12-01", "9999-12-31")])
  expect date_text(last.next_open(day_of("9999-12-31"))) == "10000-01-01"
}

test "a period runs from the order's arrival through the 90th day of open road" {
  (ordered, first, last) = each(
    ("2025-08-17", "2025-09-16", "2025-12-14"),
    ("2025-08-18", "2025-09-17", "2026-04-01"),
    ("2025-11-14", "2025-12-14", "2026-06-28"),
    ("2025-11-15", "2026-04-01", "2026-06-29"),
  )
  expect Road(30, [closed("2025-12-15", "2026-03-31")]).period(date(ordered))
    == Period { first: day_of(first), last: day_of(last) }
}

test "a period matches counting off the open days, whatever order the closures are in" (
  delivery_days: DeliveryDays,
  spells: List<(u8, u8)>,
) {
  spans = spells.map(((start, length)) => (2 * Int(start), 2 * Int(start) + length / 4))
  closures = spans.map(((from, to)) => {
    Closure { from: Date.from_day_number(from), to: Date.from_day_number(to) }
  })

  var open = List<Int>()
  for day in delivery_days..700 {
    if not spans.any(((from, to)) => from <= day <= to) { open.push(day) }
  }

  expect Road(delivery_days, closures).period(Date.from_day_number(0))
    == Period { first: open[0], last: open[89] }
}
