// Helpers that the tests of several modules share.
import time { Date }
import ./card { OrderNumber }
import ./codes { Codes }
import ./history { History }
import ./items { Item, PackSize, Stock }
import ./matching { match_orders }
import ./orders { Line, Order, Packs, Placed }
import ./road { Closure }

pub fn date(text: Str) -> Date { Date.read(text) else panic("a test has a bad date") }

// Days count from 2027-01-01, which is today in most tests of a single module.
pub fn day_number(passed: Int) -> Int { date("2027-01-01").day_number() + passed }

pub fn date_after(passed: Int) -> Date { Date.from_day_number(day_number(passed)) }

pub fn card_text(rows: [Str]) -> Text { "date,entry,quantity,expiry,order\n{rows.join("\n")}\n" }

pub fn history_on(today: Str, rows: [Str]) -> History {
  history.replay(card.parse(card_text(rows)), date(today))
}

// The item comes in packs of 100.
pub fn stock_on(today: Str, name: Str, rows: [Str]) -> Stock {
  Stock { item: Item { name, pack_size: 100 }, history: history_on(today, rows) }
}

pub fn with_code(take stock: Stock, code: Str) -> Stock {
  stock.item.depot_code = "{code}"
  stock
}

pub fn order_of(
  number: OrderNumber,
  ordered: Str,
  lines: [(Text, Line)],
  due: Str? = none,
) -> Order {
  Order { number, date: date(ordered), items: Map.of_pairs(lines), due: due.map(day => date(day)) }
}

pub fn shipped_line(pack_size: PackSize, packs: Packs) -> Line {
  Line { pack_size, requested: packs, approved: packs, shipped: packs }
}

// The commonest order, which is for gloves alone, in packs of 100.
pub fn glove_order(
  number: OrderNumber,
  requested: Packs,
  approved: Packs?,
  shipped: Packs,
  ordered: Str = "2026-12-01",
) -> Order {
  order_of(number, ordered, [("gloves", Line { pack_size: 100, requested, approved, shipped })])
}

// Its lines go by items.csv, in which this is the only item.
pub fn matched(order: Order, stock: Stock) -> Placed { match_orders(Codes {}, [order], [stock])[0] }

pub fn for_gloves(order: Order) -> Placed { matched(order, stock_on("2027-01-01", "gloves", [])) }

pub fn placed_gloves(
  number: OrderNumber,
  requested: Packs,
  approved: Packs?,
  shipped: Packs,
) -> Placed {
  for_gloves(glove_order(number, requested, approved, shipped))
}

pub fn road_text(rows: [Str]) -> Text { "entry,days,from,to\n{rows.join("\n")}\n" }

pub fn closed(from: Str, to: Str) -> Closure { Closure { from: date(from), to: date(to) } }
