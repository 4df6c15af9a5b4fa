// Reads the files that the storekeeper keeps: items.csv, a card for each item in cards/, and
// perhaps road.csv.
import csv
import io
import time { Date }
import ./card
import ./failure
import ./history { History }
import ./items { Item, ListMistake, Name, Stock, mean_one_each, share_no_name }
import ./road { Road }

fn read_items() -> List<Item> {
  claim if succeeds { mean_one_each(result) }

  items.parse(io.read_text("items.csv")) catch e {
    fail failure.of(:bad_file, match e {
      io.Error(reason) => "{reason.unquoted()}"
      csv.ParseError(reason) => "items.csv: {reason}"
      csv.RecordError(reason) => "items.csv: {reason}"
      ListMistake(:no_items) => "items.csv lists no items"
      ListMistake(:listed_twice(name)) => "items.csv lists {name} twice"
      ListMistake(:bad_code(code)) =>
        "items.csv: the code {code} can only have A to Z, a to z, digits, - and _"
      ListMistake(:code_given_twice(code)) => "items.csv gives the code {code} to two items"
      ListMistake(:code_is_a_name(code)) => "items.csv: the code {code} is another item's name"
      ListMistake(:other_name_is_taken(name)) =>
        "items.csv: {name} is under also_called, but another row has it too"
    })
  }
}

fn read_card(name: Name, today: Date, cutoff: Date?) -> History {
  {
    var entries = card.parse(io.read_text("cards/{name}.csv"))
    if cutoff is some(date) { entries.retain(entry => entry.date <= date) }
    history.replay(entries, today)
  } catch e {
    fail failure.of(:bad_file, match e {
      io.Error(reason) => "{reason.unquoted()}"
      csv.ParseError(reason) => "cards/{name}.csv: {reason}"
      csv.RecordError(reason) => "cards/{name}.csv: {reason}"
      card.Mistake(mistake) => "cards/{name}.csv: line {mistake.line}: {mistake.message}"
    })
  }
}

// A card that isn't listed would never be reported or ordered. Hidden files are editors' own.
fn check_all_listed(listed: [Item]) {
  files = io.list_names("cards") catch e { fail failure.of(:bad_file, "{e.unquoted()}") }
  names = Set.of(listed.map(item => item.name))
  for file in files {
    if file.cut_last('.') is (name, some(extension))
        and extension.equals_no_case_ascii("csv")
        and not file.starts_with(".")
        and not names.has(name) {
      fail failure.of(:bad_file, "cards/{file} is for an item that isn't in items.csv")
    }
  }
}

// Leaves out the rows that are dated after the cutoff, if there is one.
pub fn read_stock(today: Date, cutoff: Date?) -> List<Stock> {
  claim if succeeds { share_no_name(result) }

  listed = read_items()
  check_all_listed(listed)
  var stocks = List<Stock>()
  for at, item in listed {
    invariant stocks.size == at
    invariant every i in 0..at { stocks[i].item == listed[i] }

    stocks.push(Stock { item, history: read_card(item.name, today, cutoff) })
  }

  stocks
}

pub fn read_road() -> Road {
  road.parse(io.read_text("road.csv")) catch e {
    fail failure.of(:bad_file, match e {
      io.Error(error) if error.reason is :missing => return Road()
      io.Error(reason) => "{reason.unquoted()}"
      csv.ParseError(reason) => "road.csv: {reason}"
      csv.RecordError(reason) => "road.csv: {reason}"
      road.Mistake(mistake) => "road.csv: line {mistake.line}: {mistake.message}"
    })
  }
}
