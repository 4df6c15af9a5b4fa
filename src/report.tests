import ./codes { Codes }
import ./matching { match_report }
import ./samples { date, stock_on, with_code }

const today = "2027-01-01"

const rows: [Str] = [
  "2026-10-20,counted,100,never,",
  "2026-10-31,issued,10,,",
  "2026-11-01,issued,90,,",
  "2026-11-12,received,200,2026-11-29,1",
  "2026-11-13,donated,7,never,",
  "2026-11-20,discarded,20,2026-11-29,",
  "2026-11-30,counted,5,never,",
  "2026-12-01,issued,5,,",
]

fn after(previous: Report?, stocks: [Stock]) -> Report? {
  owners = match_report(Codes {}, previous, stocks)
  next(stocks, previous, owners, YearMonth { year: 2026, month: 11 }, date(today))
}

fn november() -> Report {
  after(none, [stock_on(today, "gloves", rows)]) else panic("it's due")
}

test "a report has the month's movements, from its first day to its last" {
  expect november().items.get("gloves") == Line {
    opening: 90,
    corrected: 0,
    received: 207,
    issued: 90,
    discarded: 20,
    adjusted: -2,
    closing: 185,
    available: 5,
    empty_days: 10,
  }
}

test "a report leaves out the movements and empty days of earlier months" {
  // November had ten empty days. December has only expired stock from the 2nd to the 20th.
  stock = stock_on(today, "gloves", rows + ["2026-12-21,donated,40,2026-12,"])
  expect after(november(), [stock])?.items.get("gloves") == Line {
    opening: 185,
    corrected: 0,
    received: 40,
    issued: 5,
    discarded: 0,
    adjusted: 0,
    closing: 220,
    available: 40,
    empty_days: 19,
  }
}

test "the days before a card began aren't reported as empty" {
  stock = stock_on(today, "gloves", ["2026-11-21,counted,0,never,"])
  expect after(none, [stock])?.items.get("gloves")?.empty_days == 10
}

test "a month is due from the day after it ends" {
  first = YearMonth { year: 2026, month: 11 }
  expect month_due(none, first, date("2026-11-30")) is none
  expect month_due(none, first, date("2026-12-01")) == first
  expect month_due(november(), first, date("2026-12-31")) is none
  expect month_due(november(), first, date("2027-05-01")) == YearMonth { year: 2026, month: 12 }
}

test "a card that's corrected after its month was reported doesn't move the opening count" {
  amended = stock_on(today, "gloves", rows + ["2026-11-25,issued,30,,"])
  line = after(november(), [amended])?.items.get("gloves")
  expect line is some(Line { opening: 185, corrected: -30, issued: 5, closing: 150, .. })
}

test "an item that's new to the reports opens at 0" {
  stocks = [
    stock_on(today, "gloves", rows),
    stock_on(today, "tape", ["2026-11-05,counted,8,never,"]),
  ]
  line = after(november(), stocks)?.items.get("tape")
  expect line is some(Line { opening: 0, corrected: 8, closing: 8, .. })
}

test "an item can only leave the reports once it has closed at 0" {
  tape = stock_on(today, "tape", [])
  expect after(november(), [tape]) fails DroppedItem { name: "gloves", closing: 185 }
  expect after(after(none, [tape]), [stock_on(today, "gloves", rows)])?.items.size == 1
}

test "an item's first report by code opens with what it closed with by name" {
  code = each("MS0412", "gloves")
  stock = stock_on(today, "gloves", rows + ["2026-11-25,issued,30,,"])
  by_name = after(november(), [stock]) else panic("it's due")
  by_code = after(november(), [with_code(stock, code)]) else panic("it's due")
  expect by_code.items.keys() == [code] and by_code.items.values() == by_name.items.values()
}

test "the counts under an item's code and its name add up, so that neither is lost" {
  tape = stock_on(today, "tape", ["2026-11-05,counted,8,never,"])
  gloves = stock_on(today, "gloves", rows)
  line = after(after(none, [gloves, tape]), [with_code(gloves, "tape")])?.items.get("tape")
  expect line is some(Line { opening: 193, corrected: -8, .. })
}
