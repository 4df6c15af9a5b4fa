// The list of what the clinic stocks.
import csv
import ./history { History }
import ./shelf { Quantity }

const name_bytes = ascii_set("abcdefghijklmnopqrstuvwxyz0123456789-_")
const code_bytes = ascii_set_where(byte => byte is 'a'..='z' | 'A'..='Z' | '0'..='9' | '-' | '_')

// The clinic's name for an item, which is also the name of its card's file.
pub type Name = Text
  where not it.is_empty() and it.bytes.all(byte => name_bytes.has(byte)),
    "can only have a to z, digits, - and _"

pub type PackSize = Int where 1 <= it <= 1_000_000

pub data Item {
  name: Name,
  pack_size: PackSize,
  // units to keep however few are used, as for a new or an emergency item
  minimum: Quantity? = none,
  // replaces the estimate from the card, as for stock that goes straight to a ward
  monthly_use: Quantity? = none,
  // its number in the depot's catalogue
  depot_code: Text? = none,
  // its other names and codes, with spaces between, which are never sent
  also_called: Text? = none,
}

Item is csv.Csv { name as "item" }

// What it's called in the reports and orders that are sent.
pub fn Item.depot_name(self) -> Str {
  claim if @depot_code is some(code) { result == code } else { result == @name }

  if @depot_code is some(code) { code } else { @name }
}

fn Item.other_names(self) -> List<Text> {
  cell = @also_called else return []
  cell.words().map(word => "{word}")
}

fn Item.names(self) -> List<Text> {
  claim every name: Text { result.has(name) == is_called(self, name) }

  own: List<Text> = [@name, @depot_name()]
  own + @other_names()
}

// An item, with what its card says.
pub data Stock { item: Item, history: History }

// The item that each name and code in items.csv means.
pub fn our_names(stocks: [Stock]) -> Map<Text, Text> {
  claim every name: Text {
    result.has(name) == any stock in stocks { is_called(stock.item, name) }
  }

  claim every name, item in result {
    any stock in stocks { stock.item.name == item and is_called(stock.item, name) }
  }

  var names = Map<Text, Text>()
  for stock in stocks {
    for name in stock.item.names() { names[name] = stock.item.name }
  }

  names
}

pub type ListMistake =
  | no_items
  | listed_twice(Name)
  | bad_code(Text)
  | code_given_twice(Text)
  | code_is_a_name(Text)
  | other_name_is_taken(Text)

// The first name or code that could mean two items. That goes for the name of an item that has a
// code too, since the depot's older orders and reports still use it.
fn first_shared_name(items: [Item]) -> Text? {
  claim (result is none) == mean_one_each(items)

  var rows = Map<Text, Int>()
  for at, item in items {
    names = item.names()
    for done, name in names {
      invariant every other, row in rows { 0 <= row <= at and is_called(items[row], other) }
      invariant every i in 0..at {
        every other: Text {
          if is_called(items[i], other) { rows.get(other) == i }
        }
      }

      invariant every i in 0..done { rows.get(names[i]) == at }

      if rows.get(name) is some(row) and row != at { return name }
      rows[name] = at
    }
  }

  none
}

// Chooses the message for a list that shares this name. It may have other mistakes too, and a
// repeated item is told first, then a code, and only then also_called.
fn mistake_to_report(items: [Item], shared: Text) -> ListMistake {
  var names = Set<Text>(), codes = Set<Text>()
  for item in items {
    if not names.add(item.name) { return :listed_twice(item.name) }
  }

  for item in items {
    code = item.depot_code else continue
    if not codes.add(code) { return :code_given_twice(code) }
    if code != item.name and names.has(code) { return :code_is_a_name(code) }
  }

  :other_name_is_taken(shared)
}

pub fn parse(text: Str) -> List<Item> {
  claim if succeeds { mean_one_each(result) }

  var reader = csv.named_reader(text, ','), items = List<Item>()

  // The heading Minimum would otherwise be passed over as some other column.
  reader.rename_columns(name => name.trim().lower_ascii())
  while reader.next() {
    if reader.row.all(cell => cell.is_blank()) { continue }
    items.push(reader.decode<Item>(csv.RecordOptions {
      allow_missing: ["minimum", "monthly_use", "depot_code", "also_called"],
      trim_cells: true,
    }))
  }

  if items.is_empty() { fail ListMistake.no_items }

  for item in items {
    code = item.depot_code else continue
    if not code.bytes.all(byte => code_bytes.has(byte)) { fail ListMistake.bad_code(code) }
  }

  if first_shared_name(items) is some(name) { fail mistake_to_report(items, name) }
  items
}

// ## Names, in the words of the claims

pub spec fn is_called(item: Item, name: Text) -> Bool {
  item.name == name or item.depot_code == name or item.other_names().has(name)
}

// Nothing in items.csv can mean two items.
pub spec fn mean_one_each(items: [Item]) -> Bool {
  every i, one in items {
    every j, other in items {
      i == j or every name: Text { not (is_called(one, name) and is_called(other, name)) }
    }
  }
}

pub spec fn share_no_name(stocks: [Stock]) -> Bool {
  mean_one_each(stocks.map(stock => stock.item))
}

// Each of these is what an item is sent as. None means two items, and no two mean the same one.
pub spec fn has_each_item_once(sent: [Text], stocks: [Stock]) -> Bool {
  (every name in sent {
    any stock in stocks { stock.item.depot_name() == name }
  })
    and every i, one in stocks {
      every j, other in stocks {
        every a in sent {
          every b in sent {
            if is_called(one.item, a) and is_called(other.item, b) { (i == j) == (a == b) }
          }
        }
      }
    }
}
