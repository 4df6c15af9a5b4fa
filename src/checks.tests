import ./codes { Codes }
import ./items { Item }
import ./ledger { Ledger }
import ./orders { Order }
import ./road { Road }
import ./samples { date, date_after, glove_order, history_on, stock_on }
import ./summary { gloves }

const today = "2027-01-01"

fn check_lines(stocks: [Stock], book: Ledger) -> List<Text> {
  printed = summary.status(stocks, book, Codes {}, date(today), Road())
  printed.lines().filter(line => line.starts_with("Check")).map(line => "{line}")
}

data PastOrder { age: u8, requested: u8, approved: u8?, shipped: u8, arrived: u8 }

test "all that holds back an order is either recent or pointed out" (
  past: List<PastOrder>,
  is_last_in_doubt: Bool,
) {
  var book = Ledger {}, rows = List<Text>(), expected = List<Text>()
  for at, order in past {
    placed = glove_order(at + 1, order.requested, order.approved, order.shipped)
    book.orders.push(Order { ..placed, date: date_after(-Int(order.age)) })
    promised = 100 * Int(max(order.approved else order.requested, order.shipped))
    arrived = min(70 * Int(order.arrived), promised)
    rows.push("{today},received,{arrived},never,{at + 1}")
    if order.age > 90 and arrived < promised {
      source = "order {at + 1} of {date_after(-Int(order.age))}"
      expected.push(
        "Check cards/gloves.csv: {promised - arrived} from {source} still count as coming."
      )
    }
  }

  if is_last_in_doubt { book.unconfirmed = book.orders.pop() }
  var stocks = [stock_on(today, "tape", []), stock_on(today, "gloves", rows.map(row => row[..]))]
  for edit stock in stocks { stock.item.monthly_use = 300 }
  expect check_lines(stocks, book) == expected
}

test "an order is old after 90 days" {
  (age, lines) = each((-1, 0), (90, 0), (91, 1))
  book = Ledger { orders: [Order { ..glove_order(1, 3, none, 0), date: date_after(-age) }] }
  expect check_lines([gloves(50)], book).size == lines
}

type Age = Int where 0 <= it <= 60
type Written = gift | expired_gift | issue | count | discard | loss

table row_for(written: Written) -> Str {
  :gift         => "donated,5,never,"
  :expired_gift => "donated,5,2020-01,"
  :issue        => "issued,0,,"
  :count        => "counted,0,2030-01,"
  :discard      => "discarded,0,never,"
  :loss         => "missing,0,,1"
}

test "stock that's in use is never shown without a warning from a card over 30 days behind" (
  card: List<(Age, Written)>,
  monthly_use: u8,
) {
  rows = card.map(((age, written)) => "{date_after(-age)},{row_for(written)}")
  item = Item { name: "gloves", pack_size: 100, monthly_use }
  stock = Stock { item, history: history_on(today, rows.map(row => row[..])) }
  lines = check_lines([stock], Ledger {})
  is_in_use = monthly_use > 0 and card.any(row => row.1 is :gift)
  if is_in_use and card.map(row => row.0).min() is some(age) and age > 30 {
    expect lines == ["Check cards/gloves.csv: nothing has been written since {date_after(-age)}."]
  } else {
    expect lines.is_empty()
  }
}

test "a card is behind after 30 days, if it has issued a unit" {
  (age, issued, lines) = each((30, 1, 0), (31, 1, 1), (31, 0, 0))
  rows = ["2026-11-01,donated,9,never,", "{date_after(-age)},issued,{issued},,"]
  expect check_lines([stock_on(today, "gloves", rows.map(row => row[..]))], Ledger {}).size == lines
}

test "a card is still behind once its estimate has fallen to 0, unless its monthly use is 0" {
  (issued, monthly_use, lines) = each((1, none, 1), (0, none, 0), (1, some(0), 0))
  rows = ["2025-02-01,donated,9,never,", "2025-03-01,issued,{issued},,"]
  item = Item { name: "gloves", pack_size: 100, monthly_use }
  stock = Stock { item, history: history_on(today, rows.map(row => row[..])) }
  expect forecast.monthly_use(stock) == 0 and check_lines([stock], Ledger {}).size == lines
}

test "each item's warnings come together, after every other line" {
  gauze = stock_on(today, "gauze", ["2026-12-20,received,1,never,9"])
  stock = stock_on(today, "gloves", ["2026-11-01,donated,9,never,", "2026-11-02,issued,1,,"])
  book = Ledger { orders: [glove_order(1, 3, none, 0, "2026-01-01")] }

  expect check_lines([stock, gauze], book) == [
    "Check cards/gauze.csv: it has more from order 9 than was expected.",
    "Check cards/gloves.csv: 300 from order 1 of 2026-01-01 still count as coming.",
    "Check cards/gloves.csv: nothing has been written since 2026-11-02.",
  ]
}

test "that an item has no use to order by is its first Check line" {
  rows = ["2025-01-01,received,5,2025-01,9"]
  book = Ledger { orders: [glove_order(1, 3, none, 0, "2026-01-01")] }

  no_use = "it's out, with no use to order by. Give its monthly_use in items.csv."
  expect check_lines([stock_on(today, "gloves", []), stock_on(today, "gauze", rows)], book) == [
    "Check cards/gauze.csv: {no_use}",
    "Check cards/gauze.csv: it has more from order 9 than was expected.",
    "Check cards/gloves.csv: {no_use}",
    "Check cards/gloves.csv: 300 from order 1 of 2026-01-01 still count as coming.",
  ]
}
