// What's noted is tested by whose the lines then are. These helpers make the notes.
import ./samples { stock_on, with_code }

// Each row is an item's name and its code.
pub fn listing(rows: [(Str, Str)]) -> List<Stock> {
  rows.map(((name, code)) => with_code(stock_on("2027-01-01", name, []), code))
}

pub fn note_sent(edit codes: Codes, outline: Outline, rows: [(Str, Str)]) {
  add_try(edit codes, outline, listing(rows))
}

pub fn note_listed(edit codes: Codes, rows: [(Str, Str)]) {
  add_renamed_items(edit codes, listing(rows))
}
