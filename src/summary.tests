import ./items { Item }
import ./orders { Order }
import ./samples { closed, date, for_gloves, glove_order, placed_gloves, stock_on, with_code }

const today = "2027-01-01"

// Gloves that are used at ten a day, with this many left.
pub fn gloves(left: Int) -> Stock {
  stock_on(today, "gloves", ["2026-12-02,donated,{300 + left},never,", "2026-12-31,issued,300,,"])
}

fn due_on(day: Str, take order: Order) -> Placed { for_gloves(Order { ..order, due: date(day) }) }

test "an order whose reply was lost is shown as coming, beside the depot's" {
  book = Ledger { orders: [glove_order(1, 3, 2, 2)], unconfirmed: glove_order(2, 4, none, 0) }
  expect status([gloves(50)], book, Codes {}, date(today), Road()) == """
    Item    Available  Expired  Monthly use  Coming  Lasts
    gloves         50        0          300     600  5 days

    Order  Item    Unanswered  Approved  On the road  Turned down  Due
    1      gloves           0         0          200          100
    2      gloves         400         0            0            0

    Not heard from the depot yet, so what's coming is unknown.
    Order 2 may not have reached the depot. It's counted as coming.
    """
}

test "the days short run to the first delivery that brings anything" {
  turned_down = due_on("2027-01-07", glove_order(1, 3, 0, 0))
  undated = placed_gloves(2, 3, none, 0)
  first = due_on("2027-01-09", glove_order(3, 3, 3, 3))
  later = due_on("2027-01-30", glove_order(4, 3, 3, 0))
  expect days_short(gloves(50), [turned_down, undated, first, later], Road()) == 3
  expect days_short(gloves(50), [later, first], Road()) == 3
  expect days_short(gloves(70), [first, later], Road()) == 1
  expect days_short(gloves(80), [first, later], Road()) is none
  expect days_short(gloves(50), [turned_down, undated], Road()) is none
}

test "how long an item lasts is put in words" {
  (left, words) =
    each((0, "OUT"), (9, "under a day"), (10, "1 day"), (3599, "359 days"), (3600, "over a year"))
  expect outlook_row(gloves(left), [], Road()).last() == words
}

test "a monthly use that's given decides how long an item lasts" {
  (monthly_use, lasts) = each((600, "5 days"), (30, "100 days"), (0, "over a year"))
  stock = Stock { ..gloves(100), item: Item { name: "gloves", pack_size: 100, monthly_use } }
  expect outlook_row(stock, [], Road()) == ["gloves", "100", "0", "{monthly_use}", "0", lasts]
}

test "items are listed by how soon they run out, and not by how many are left" {
  stocks = [
    stock_on(today, "splints", ["2026-01-01,donated,1,never,"]),
    stock_on(today, "tape", ["2026-01-01,donated,2,2027-01,"]),
    gloves(50),
  ]
  names = outlook(stocks, [], Road()).lines().map(line => "{line.cut(' ').0}")
  expect names == ["Item", "gloves", "tape", "splints"]
}

test "what an older order had turned down drops from view once nothing more is coming" {
  placed = [placed_gloves(1, 3, 0, 0), placed_gloves(2, 5, 0, 0)]
  expect deliveries([gloves(50)], placed, Road()) == """
    Order  Item    Unanswered  Approved  On the road  Turned down  Due
    2      gloves           0         0            0          500
    """
}

test "a delivery is late from the day after it's due" {
  (day, shown) = each(("2027-01-01", "2027-01-01"), ("2026-12-31", "2026-12-31 (late)"))
  expect delivery_row(due_on(day, glove_order(1, 3, 3, 3)), gloves(50), true, Road())?.last()
    == shown
}

test "a due date on a closed road moves to the next open day, and is late from then" {
  (last_closed, shown, gap) = each(
    ("2026-12-19", "2026-12-20 (late)", none),
    ("2026-12-30", "2026-12-31 (late)", none),
    ("2026-12-31", "2027-01-01", none),
    ("2027-01-10", "2027-01-11", some(5)),
  )
  rains = Road(30, [closed("2026-12-15", last_closed)])
  order = due_on("2026-12-20", glove_order(1, 3, 3, 3))
  expect delivery_row(order, gloves(50), true, rains)?.last() == shown
  expect days_short(gloves(50), [order], rains) == gap
}

test "the delivery time doesn't give an order a due date" {
  undated = placed_gloves(1, 3, 3, 3)
  expect delivery_row(undated, gloves(50), true, Road(60))?.last() == ""
  expect days_short(gloves(50), [undated], Road(60)) is none
}

test "an order is shown in its own pack size, if the list's has changed since" {
  repacked = Stock { ..gloves(50), item: Item { name: "gloves", pack_size: 40 } }
  expect delivery_row(placed_gloves(1, 9, 6, 4), repacked, true, Road())
    == ["1", "gloves", "0", "200", "400", "300", ""]
}

test "a delivery from an order whose reply was lost isn't queried" {
  stock = stock_on(today, "gloves", ["2026-12-20,received,400,never,1"])
  book = Ledger { unconfirmed: glove_order(1, 4, none, 0) }
  expect not status([stock], book, Codes {}, date(today), Road()).contains("Check")
}

test "an order's lines keep their order, and one that's no item's keeps the depot's name" {
  line = Line { pack_size: 100, requested: 2 }
  items = Map<Text, Line>.of_pairs([("MS9", line), ("MS7", line)])
  expect order_lines(items, our_names([with_code(gloves(0), "MS7")]))
    == "  MS9     2  x 100\n  gloves  2  x 100"
}
