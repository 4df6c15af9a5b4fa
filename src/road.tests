import ./samples { closed, road_text }

test "the rows can come in any order, and a missing delivery row means 0 days" {
  rains = closed("2025-12-15", "2026-03-31")
  flood = closed("2025-06-01", "2025-06-01")
  rows = ["closed,,2025-12-15,2026-03-31", "delivery,30,,", "closed,,2025-06-01,2025-06-01"]
  expect parse(road_text(rows)) == Road(30, [flood, rains])
  expect parse(road_text(rows[..1])) == Road(0, [rains])
  expect parse(road_text([])) == Road()
}

test "a delivery and a closure can each take 365 days" {
  expect parse(road_text(["delivery,365,,", "closed,,2025-12-15,2026-12-14"]))
    == Road(365, [closed("2025-12-15", "2026-12-14")])
}

test "a spreadsheet's blank rows, spaces and other columns are passed over" {
  expect parse("entry,days,from,to,note\r\n,,,,\r\n\r\n delivery , 7 , , ,by truck\r\n") == Road(7)
}
