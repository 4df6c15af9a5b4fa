import ./items { Item }
import ./orders { Order }
import ./samples { date, date_after, for_gloves, glove_order, history_on, stock_on }
import ./slow_road { DrawnOrder, DrawnRoad, orders_for }
import ./slow_shelf { Drawn }

// Gloves that are used at 300 a month, so that 900 should be held, and then these rows.
fn gloves(rows: [Str]) -> Stock {
  used_up: [Str] = ["2026-12-01,donated,300,never,", "2026-12-30,issued,300,,"]
  stock_on("2027-01-01", "gloves", used_up + rows)
}

fn packs(stock: Stock, placed: [Order]) -> Int? {
  lines([stock], placed.map(for_gloves), Road()).get("gloves")?.requested
}

test "the need is rounded up to whole packs" {
  expect packs(gloves([]), []) == 9
  expect packs(gloves(["2027-01-01,donated,99,never,"]), []) == 9
  expect packs(gloves(["2027-01-01,donated,100,never,"]), []) == 8
  expect packs(gloves(["2027-01-01,donated,899,never,"]), []) == 1
  expect packs(gloves(["2027-01-01,donated,900,never,"]), []) is none
}

test "stock that has expired, or will before it's used, doesn't fill the need" {
  expect packs(gloves(["2027-01-01,donated,5000,2026-12-31,"]), []) == 9
  expect packs(gloves(["2027-01-01,donated,5000,2027-01-20,"]), []) == 7
}

// Issues ten gloves a day, once `extra` that never expire have been added.
fn lasts_90_days(stock: Stock, extra: Int) -> Bool {
  var shelf = copy stock.history.shelf
  shelf.add(:never_expires, extra)
  for passed in 0..90 {
    shelf.issue(date_after(passed), 10) catch _ { return false }
  }

  true
}

test "the shortfall is the fewest units that get the shelf through 90 days of issues" (
  lots: List<(u8, u8)>,
) {
  rows = lots.map(((life, units)) => "2027-01-01,donated,{units},{date_after(Int(life) / 2 - 5)},")
  stock = gloves(rows.map(row => row[..]))
  lacking = shortfall(stock, [], Road().period(date_after(0)))
  expect lasts_90_days(stock, lacking)
  expect lacking == 0 or not lasts_90_days(stock, lacking - 1)
}

test "only what the depot turned down is asked for again" {
  expect packs(gloves([]), [glove_order(1, 9, none, 0)]) is none
  expect packs(gloves([]), [glove_order(1, 9, 9, 9)]) is none
  expect packs(gloves([]), [glove_order(1, 9, 6, 2)]) == 3
  expect packs(gloves([]), [glove_order(1, 9, 6, 2), glove_order(2, 2, none, 0)]) == 1
}

test "a delivery counts once, on the road or on the shelf" {
  placed = [glove_order(1, 9, 6, 6)]
  expect packs(gloves(["2027-01-01,received,400,never,1"]), placed) == 3
  expect packs(gloves(["2027-01-01,received,400,never,1", "2027-01-01,missing,200,,1"]), placed)
    == 5
}

test "an item that isn't used is kept at its minimum" {
  item = Item { name: "gloves", pack_size: 100, minimum: 250 }
  rows = ["2026-01-01,donated,100,never,", "2026-01-01,donated,500,2026-06,"]
  stock = Stock { item, history: history_on("2027-01-01", rows) }
  expect packs(stock, []) == 2
  expect packs(stock, [glove_order(1, 2, none, 0)]) is none
}

test "a line can have a million packs, and no more" {
  item = Item { name: "gloves", pack_size: 1, minimum: 1_000_001 }
  one_held = history_on("2027-01-01", ["2027-01-01,donated,1,never,"])
  expect packs(Stock { item, history: one_held }, []) == 1_000_000
  expect packs(Stock { item, history: history_on("2027-01-01", []) }, []) fails failure.Failure {
    cause: :bad_file,
    ..,
  }
}

test "an order that's too large to be real is refused" {
  rows = ["2026-12-31,donated,1000000000,never,", "2026-12-31,issued,1000000000,,"]
  expect packs(gloves(rows), []) fails failure.Failure {
    cause: :bad_file,
    message: "cards/gloves.csv calls for over a million packs, so check it",
  }
}

// Three months at five times the busiest is the most that isn't doubtful.
test "however stock is handed over, an order is never for years of it" (handovers: List<u8>) {
  var rows = List<Text>()
  for months_ago, units in handovers {
    day = date_after(-1 - 30 * months_ago)
    rows.append(["{day},donated,{units},never,", "{day},issued,{units},,"])
  }

  stock = stock_on("2027-01-01", "gloves", rows.map(row => row[..]))
  ordered = packs(stock, []) catch failure.Failure { message, .. } {
    expect message.contains("looks too high")
    return
  }

  expect (ordered else 0) * 100 < 15 * Int(handovers.max() else 0) + 100
}

// ## With a road

test "an order lasts through its period, and has no pack that it could do without" (
  drawn: Drawn,
  route: DrawnRoad,
  earlier: List<DrawnOrder>,
) {
  stock = drawn.stock("gloves")
  ordered = packs_needed(stock, orders_for("gloves", earlier).map(for_gloves), route.road())
  (first, last) = route.period()
  coming = earlier.map(order => (min(route.expected(order), first), Int(order.units)))
  for count in max(ordered - 1, 0)..=ordered {
    days = drawn.live_through(coming + [(first, count * stock.item.pack_size)], last)
    lasts = days[first].0 >= 30 * Int(drawn.minimum) and days[first..].all(day => day.1 == 0)
    expect lasts == (count == ordered)
  }
}

test "what's coming isn't requested again, however late or overdue it is" {
  due = each(none, some(date("2026-12-31")), some(date("2027-06-01")), some(date("9999-12-31")))
  order = each(glove_order(1, 9, none, 0), glove_order(1, 9, 9, 0), glove_order(1, 9, 9, 9))
  expect packs_needed(gloves([]), [], Road(30)) == 9
  expect packs_needed(gloves([]), [for_gloves(Order { ..order, due })], Road(30)) == 0
}

test "what comes before today's order is used from the day that it comes" {
  (due, needed) = each(("2027-01-01", 3), ("2027-01-21", 1), ("2027-01-30", 1), ("2027-01-31", 0))
  order = Order { ..glove_order(1, 9, 9, 9), due: date(due) }
  expect packs_needed(gloves([]), [for_gloves(order)], Road(30)) == needed
}
