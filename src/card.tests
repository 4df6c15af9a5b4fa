import ./samples { card_text, date }

test "each kind of row is read" {
  entries = parse(card_text([
    "2026-10-01,counted,500,2028-02,",
    "2026-10-02,received,200,2028-06-15,3",
    "2026-10-02,missing,100,,3",
    "2026-10-03,donated,50,never,",
    "2026-10-04,issued,30,,",
    "2026-10-05, issued , 5 , never ,",
    ",,,,",
    "2026-10-06,discarded,1,never,",
  ]))

  expect entries.map(entry => entry.quantity) == [500, 200, 100, 50, 30, 5, 1]
  expect entries.map(entry => entry.event) == [
    Event.counted(:last_day(date("2028-02-29"))),
    Event.received(:last_day(date("2028-06-15")), 3),
    Event.missing(3),
    Event.donated(:never_expires),
    Event.issued(none),
    Event.issued(Expiry.never_expires),
    Event.discarded(:never_expires),
  ]
}

test "a row that was added late takes its place by date" {
  rows = ["2026-10-05,issued,1,,", "2026-10-01,donated,9,never,", "2026-10-05,issued,2,,"]
  expect parse(card_text(rows)).map(entry => entry.line) == [3, 2, 4]
}

test "columns are found by name, as a spreadsheet may save them" {
  text = "\u{feff}order,note,expiry,quantity,entry,date\r\n3,\"wet, torn\",never,5,received,2026-10-01\r\n"
  expect parse(text) == [
    Entry { line: 2, date: date("2026-10-01"), event: :received(:never_expires, 3), quantity: 5 },
  ]
}

test "a row that leaves its lot or its order in doubt is refused" {
  row = each(
    "2026-10-01,received,5,2028-01,",
    "2026-10-01,received,5,,1",
    "2026-10-01,missing,5,,",
    "2026-10-01,donated,5,never,1",
    "2026-10-01,counted,5,never,1",
    "2026-10-01,issued,5,,1",
    "2026-10-01,discarded,5,never,1",
    "2026-10-01,counted,5,,",
    "2026-10-01,discarded,5,,",
    "2026-10-01,issued,5,soon,",
  )
  expect parse(card_text([row])) fails Mistake { line: 2, .. }
}

test "a cell that makes no sense is refused" {
  row = each(
    "2026-02-30,issued,5,,",
    "2026-10-01,borrowed,5,,",
    "2026-10-01,issued,-5,,",
    "2026-10-01,issued,1000000001,,",
    "2026-10-01,issued,,,",
  )
  expect parse(card_text([row])) fails csv.RecordError { line: 2, .. }
}

test "a new card has a heading and no rows, but an emptied file is refused" {
  expect parse(card_text([])).is_empty()
  expect parse("") fails Mistake { line: 1, .. }
  expect parse("date,entry,quantity,expiry\n") fails Mistake { line: 1, .. }
}
