// Helpers that the tests of several modules share.
import time { Date }
import ./card { OrderNumber }
import ./codes { Codes }
import ./history { History }
import ./items { Item, Stock }
import ./matching { match_orders }
import ./orders { Line, Order, Packs, Placed }
import ./road { Closure }

pub fn date(text: Str) -> Date { Date.read(text) else panic("a test has a bad date") }

pub fn card_text(rows: [Str]) -> Text { "date,entry,quantity,expiry,order\n{rows.join("\n")}\n" }

pub fn history_on(today: Str, rows: [Str]) -> History {
  history.replay(card.parse(card_text(rows)), date(today))
}

// The item comes in packs of 100.
pub fn stock_on(today: Str, name: Str, rows: [Str]) -> Stock {
  Stock { item: Item { name, pack_size: 100 }, history: history_on(today, rows) }
}

pub fn with_code(take stock: Stock, code: Str) -> Stock {
  stock.item.depot_code = "{code}"
  stock
}

pub fn glove_order(
  number: OrderNumber,
  requested: Packs,
  approved: Packs?,
  shipped: Packs,
) -> Order {
  line = Line { pack_size: 100, requested, approved, shipped }
  Order { number, date: date("2026-12-01"), items: Map.of_pairs([("gloves", line)]) }
}

// Its lines go by items.csv, in which this is the only item.
pub fn matched(order: Order, stock: Stock) -> Placed { match_orders(Codes {}, [order], [stock])[0] }

pub fn for_gloves(order: Order) -> Placed { matched(order, stock_on("2027-01-01", "gloves", [])) }

pub fn placed_gloves(
  number: OrderNumber,
  requested: Packs,
  approved: Packs?,
  shipped: Packs,
) -> Placed {
  for_gloves(glove_order(number, requested, approved, shipped))
}

pub fn road_text(rows: [Str]) -> Text { "entry,days,from,to\n{rows.join("\n")}\n" }

pub fn closed(from: Str, to: Str) -> Closure { Closure { from: date(from), to: date(to) } }
