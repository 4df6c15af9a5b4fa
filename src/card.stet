// Reads a stock card: a CSV file with a row for each thing that happened to one item.
import csv
import time { Date, YearMonth }
import ./shelf { Expiry, Quantity }

pub type OrderNumber = Int where 1 <= it <= 1_000_000_000

pub type Event =
  | received(Expiry, OrderNumber)  // came from the depot
  | missing(OrderNumber)           // left the depot, and will never arrive
  | donated(Expiry)                // came from anywhere else
  | issued(Expiry?)                // used, from this lot or else from the soonest to expire
  | discarded(Expiry)              // left the shelf without being used
  | counted(Expiry)                // what a stock count found in this lot

pub data Entry { line: Int, date: Date, event: Event, quantity: Quantity }

// Something on a card that a person has to put right.
pub data Mistake { line: Int, message: Text }

type Kind = received | missing | donated | issued | discarded | counted

data Row { date: Date, entry: Kind, quantity: Quantity, expiry: Text?, order: OrderNumber? }
Row is csv.Csv

// Packs are marked with a day or only a month, which is good to its end.
fn parse_expiry(text: Str) -> Expiry? {
  if text == "never" { return :never_expires }
  if YearMonth.parse(text) is some(month) { return :last_day(month.last_day()) }
  :last_day(try Date.parse(text))
}

// A blank isn't taken for "never", since stock would then stay available after it had expired.
fn Row.lot(self, line: Int) -> Expiry {
  parse_expiry(@expiry else "")
    else fail Mistake { line, message: "the expiry has to be like 2028-06-30, 2028-06 or never" }
}

// Without its order, a delivery would count both as on the shelf and as still coming.
fn Row.order_number(self, line: Int) -> OrderNumber {
  @order else fail Mistake { line, message: "a {@entry.name} row needs its order's number" }
}

fn Row.event(self, line: Int) -> Event {
  if @order is not none and @entry is not :received | :missing {
    fail Mistake { line, message: "only a received or missing row can name an order" }
  }

  match @entry {
    :received => :received(@lot(line), @order_number(line))
    :missing => :missing(@order_number(line))
    :donated => :donated(@lot(line))
    :issued => :issued(if @expiry is none { none } else { @lot(line) })
    :discarded => :discarded(@lot(line))
    :counted => :counted(@lot(line))
  }
}

pub spec fn is_by_date(entries: [Entry]) -> Bool {
  every i in 1..entries.size { entries[i - 1].date <= entries[i].date }
}

// Returns the entries by date, so a forgotten one can be added at the end of the card. Those of one
// day stay in the order they were written.
pub fn parse(text: Str) -> List<Entry> {
  claim if succeeds { is_by_date(result) }

  var reader = csv.named_reader(text, ','), entries = List<Entry>()

  // An emptied file would otherwise be reported to the depot as an empty shelf.
  if not csv.column_names<Row>().all(name => reader.names.has(name)) {
    fail Mistake { line: 1, message: "the columns have to be date,entry,quantity,expiry,order" }
  }

  while reader.next() {
    if reader.row.all(cell => cell.is_blank()) { continue }
    row = reader.decode<Row>(csv.RecordOptions { trim_cells: true })
    line = reader.line
    entries.push(Entry { line, date: row.date, event: row.event(line), quantity: row.quantity })
  }

  entries.sort_by(entry => entry.date)
  entries
}
