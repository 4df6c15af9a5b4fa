// What the storekeeper reads.
import unicode
import ./forecast
import ./items { Stock }
import ./ledger { Ledger }
import ./orders { Line }

fn days_left(stock: Stock) -> Int? {
  history = stock.history
  forecast.days_left(history.shelf, history.today, forecast.monthly_use(history))
}

fn outlook_row(stock: Stock) -> List<Text> {
  history = stock.history
  available = history.shelf.available(history.today)
  lasts = match days_left(stock) {
    none => "over a year"
    some(0) => if available == 0 { "OUT" } else { "under a day" }
    some(days) => days.with_noun("day", "days")
  }

  [
    stock.item.code,
    "{available}",
    "{history.shelf.on_hand() - available}",
    "{forecast.monthly_use(history)}",
    lasts,
  ]
}

// Lists every item, beginning with what may run out first.
fn outlook(stocks: [Stock]) -> Text {
  var rows: List<List<Text>> = [["Item", "Available", "Expired", "Monthly use", "Lasts"]]
  var ranked = stocks.map(stock => (days_left(stock) else Int.max_value(), outlook_row(stock)))
  ranked.sort_by(((days, _)) => days)
  for (_, row) in take ranked { rows.push(row) }
  unicode.format_table(rows, [:left, :right, :right, :right, :left]).trim_end()
}

pub fn order_lines(items: Map<Text, Line>) -> Text {
  rows =
    items.map<List<Text>>((code, line) => ["  {code}", "{line.requested}", "x {line.pack_size}"])
  unicode.format_table(rows, [:left, :right, :left]).trim_end()
}

pub fn unsent_orders(book: Ledger) -> Text {
  noun = if book.unsent.size == 1 { "order" } else { "orders" }
  "the unsent {noun} of {book.unsent.map(unsent => "{unsent.date}").join(", ")}"
}

pub fn status(stocks: [Stock], book: Ledger) -> Text {
  var sections: List<Text> = [outlook(stocks)]
  if not book.unsent.is_empty() {
    sections.push("Waiting for a connection: {unsent_orders(book)}.")
  }

  sections.join("\n\n")
}
