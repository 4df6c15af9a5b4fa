import ./samples { date, history_on, stock_on }

test "days with an empty shelf are left out of the average" {
  // 100 were used in the ten days that there were any.
  rows = ["2026-01-01,donated,100,never,", "2026-01-10,issued,100,,"]
  expect estimate_use(history_on(each("2026-01-11", "2026-02-01", "2027-06-01"), rows)) == 300
}

test "a spell with an empty shelf, or only expired stock, doesn't change the estimate" (gap: u16) {
  // Ten days at 10 a day, then the gap, and then ten days at 20 a day.
  restocked = date("2026-01-11").day_number() + gap
  rows = [
    "2026-01-01,donated,150,2026-01-10,",
    "2026-01-10,issued,100,,",
    "{Date.from_day_number(restocked)},donated,200,never,",
    "{Date.from_day_number(restocked + 9)},issued,200,,",
  ]
  today = "{Date.from_day_number(restocked + 10)}"
  expect estimate_use(history_on(today, rows.map(row => row[..]))) == 450
}

test "eking out expired stock doesn't lower the estimate" {
  // Ten a day were used through the lot's last good day, and then one a day.
  var rows: List<Text> = ["2026-01-01,donated,160,2026-01-07,", "2026-01-07,issued,70,2026-01-07,"]
  for passed in 1..=each(0, 1, 90) {
    day = Date.from_day_number(date("2026-01-07").day_number() + passed)
    rows.push("{day},issued,1,2026-01-07,")
  }

  expect estimate_use(history_on("2026-05-01", rows.map(row => row[..]))) == 300
}

test "issues of expired stock still show a need that the days with good stock don't" {
  // It had expired before it came, or else wasn't wanted until after its six good days.
  expiry = each("2025-12", "2026-01-06")
  rows = ["2026-01-01,donated,90,{expiry},", "2026-01-20,issued,70,{expiry},"]
  expect estimate_use(history_on("2026-02-01", rows.map(row => row[..]))) == 300
}

test "only the latest 90 days in stock are averaged" {
  rows = ["2026-01-01,donated,1000,never,", "2026-01-01,issued,600,,", "2026-01-02,issued,91,,"]
  expect estimate_use(history_on("2026-04-01", rows)) == 231
  expect estimate_use(history_on("2026-04-02", rows)) == 31
}

test "a day or two on a new card is spread over a week" {
  rows = ["2026-01-01,donated,100,never,", "2026-01-01,issued,70,,"]
  expect estimate_use(history_on("2026-01-02", rows)) == 300
  expect estimate_use(history_on("2026-01-01", rows)) == 0
  expect estimate_use(history_on("2026-01-01", [])) == 0
}

test "what's discarded or found missing in a count isn't use" {
  rows = [
    "2026-01-01,donated,100,never,",
    "2026-01-05,discarded,40,never,",
    "2026-01-06,counted,10,never,",
  ]
  expect estimate_use(history_on("2026-02-01", rows)) == 0
}

test "a busy month at any time before today takes an estimate out of doubt" {
  handovers: [Str] = [
    "2026-01-01,donated,70,never,",
    "2026-01-01,issued,70,,",
    "2026-02-01,donated,70,never,",
    "2026-02-01,issued,70,,",
  ]
  day = each("2020-01-01", "2026-05-31", "2026-06-01")
  busy = ["{day},donated,900,never,", "{day},issued,900,,"]
  stock = stock_on("2026-06-01", "gloves", handovers + busy.map(row => row[..]))
  expect (doubtful_estimate(stock) is none) == (day != "2026-06-01")
}

test "stock that will expire before it's used doesn't last" {
  today = date("2026-01-01")
  rows = ["2026-01-01,donated,900,2026-01-10,", "2026-01-01,donated,50,never,"]
  shelf = history_on("2026-01-01", rows).shelf
  expect usable_thirtieths(shelf, today, 300) == 150 * 30
  expect days_left(shelf, today, 300) == 15
  expect days_left(shelf, today, 1) is none
}

test "an item that isn't used lasts until it expires" {
  shelf = history_on("2026-01-01", ["2026-01-01,donated,9,2026-01-10,"]).shelf
  expect days_left(shelf, date("2026-01-01"), 0) == 10
  expect days_left(shelf, date("2026-03-01"), 0) == 0
  expect days_left(Shelf.new(), date("2026-01-01"), 0) == 0
}

test "an item that isn't used lasts as long as its latest lot" {
  rows = ["2026-01-01,donated,9,2026-01-20,", "2026-01-01,donated,9,2026-01-10,"]
  today = date("2026-01-01")
  expect days_left(history_on("2026-01-01", rows).shelf, today, 0) == 20
  expect days_left(history_on("2026-01-01", rows + ["2026-01-01,donated,1,never,"]).shelf, today, 0)
    is none
}

test "the days left match issuing from the shelf a day at a time" (
  lots: List<(u8, u8)>,
  daily_use: u8,
) {
  if daily_use == 0 { return }
  var shelf = Shelf.new()
  for (last_day, units) in lots { shelf.add(:last_day(Date.from_day_number(last_day)), units) }
  predicted = days_left(shelf, Date.from_day_number(20), Int(daily_use) * 30)

  var day = 20
  while shelf.available(Date.from_day_number(day)) >= daily_use {
    shelf.issue(Date.from_day_number(day), daily_use)
    day += 1
  }

  expect predicted == day - 20
}
