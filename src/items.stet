// The list of what the clinic stocks.
import csv
import ./history { History }
import ./shelf { Quantity }

const name_bytes = ascii_set("abcdefghijklmnopqrstuvwxyz0123456789-_")
const code_bytes = ascii_set_where(byte => byte is 'a'..='z' | 'A'..='Z' | '0'..='9' | '-' | '_')

// The clinic's name for an item, which is also the name of its card's file.
pub type Name = Text
  where not it.is_empty() and it.bytes.all(byte => name_bytes.has(byte)),
    "can only have a to z, digits, - and _"

pub type PackSize = Int where 1 <= it <= 1_000_000

pub data Item {
  name: Name,
  pack_size: PackSize,
  // units to keep however few are used, as for a new or an emergency item
  minimum: Quantity? = none,
  // replaces the estimate from the card, as for stock that goes straight to a ward
  monthly_use: Quantity? = none,
  // its number in the depot's catalogue
  depot_code: Text? = none,
}

Item is csv.Csv { name as "item" }

// What it's called in the reports and orders that are sent.
pub fn Item.depot_name(self) -> Str {
  if @depot_code is some(code) { code } else { @name }
}

// An item, with what its card says, and the codes that it had at earlier syncs.
pub data Stock { item: Item, history: History, former_codes: List<Text> = [] }

// All that the depot's orders and reports may call it, since some are older than its code.
pub fn Stock.known_as(self) -> Set<Text> {
  var names = Set.of(@former_codes)
  names.add(@item.name)
  names.add(@item.depot_name())
  names
}

// The clinic's name for each of the depot's.
pub fn our_names(stocks: [Stock]) -> Map<Text, Name> {
  var names = Map<Text, Name>()
  for stock in stocks {
    for known in stock.known_as() { names[known] = stock.item.name }
  }

  names
}

pub type ListMistake =
  | no_items
  | listed_twice(Name)
  | bad_code(Text)
  | code_given_twice(Text)
  | code_is_a_name(Text)

// No name or code could mean two items. That goes for the name of an item that has a code too,
// since the depot's older orders and reports still use it.
fn check_distinct(items: [Item]) {
  var names = Set<Text>(), codes = Set<Text>()
  for item in items {
    if names.has(item.name) { fail ListMistake.listed_twice(item.name) }
    names.add(item.name)
  }

  for item in items {
    code = item.depot_code else continue
    if codes.has(code) { fail ListMistake.code_given_twice(code) }
    if code != item.name and names.has(code) { fail ListMistake.code_is_a_name(code) }
    codes.add(code)
  }
}

pub fn parse(text: Str) -> List<Item> {
  var reader = csv.named_reader(text, ','), items = List<Item>()

  // The heading Minimum would otherwise be passed over as some other column.
  reader.rename_columns(name => name.trim().lower_ascii())
  while reader.next() {
    if reader.row.all(cell => cell.is_blank()) { continue }
    items.push(reader.decode<Item>(csv.RecordOptions {
      allow_missing: ["minimum", "monthly_use", "depot_code"],
      trim_cells: true,
    }))
  }

  if items.is_empty() { fail ListMistake.no_items }

  for item in items {
    code = item.depot_code else continue
    if not code.bytes.all(byte => code_bytes.has(byte)) { fail ListMistake.bad_code(code) }
  }

  check_distinct(items)
  items
}
