// Remembers the items' codes in saved/codes.json, since the depot's orders and reports keep a code
// after items.csv has changed it. It's apart from the ledger, which may have to be deleted.
import io
import json { Json }
import ./failure
import ./items { Stock, our_names }

// For each code, the item that last had it at a sync.
data Codes { holders: Map<Text, Text> = Map() }

Codes is Json { is_saved = true }

fn load() -> Codes {
  saved = io.read("saved/codes.json") catch e {
    if e.reason is :missing { return Codes {} }
    fail failure.of(:bad_file, "{e.unquoted()}")
  }

  json.decode_saved<Codes>(saved) catch e {
    fail failure.of(:bad_file, "saved/codes.json is damaged: {e}")
  }
}

fn Codes.record(edit self, stocks: [Stock]) {
  for stock in stocks {
    item = stock.item
    _ = @holders.swap_remove(item.name)
    if item.depot_name() != item.name { @holders[item.depot_name()] = item.name }
  }
}

// A code that's now in items.csv, as a code or a name, means what it says there.
fn Codes.hand_out(self, take stocks: List<Stock>) -> List<Stock> {
  in_use = our_names(stocks)
  retired = @holders.keys().filter(code => not in_use.has(code))
  for edit stock in stocks {
    stock.former_codes = retired.filter(code => @holders.get(code) == stock.item.name)
  }

  stocks
}

// Gives each item its former codes. A command that takes the ledger's lock has to do that first,
// since the sync that it waited for may have sent a code that's new to it.
pub fn recall(take stocks: List<Stock>) -> List<Stock> { load().hand_out(stocks) }

// Writes nothing for a clinic that has never given a code.
pub fn remember(stocks: [Stock]) {
  known = load()
  var codes = copy known
  codes.record(stocks)
  if codes == known { return }

  io.save("saved/codes.json", json.encode(codes)) catch e {
    fail failure.of(:bad_file, "{e.unquoted()}")
  }
}

// Names an item that has left items.csv, given what the depot calls it.
pub fn describe(depot_name: Str) -> Text {
  if load().holders.get(depot_name) is some(name) { "{name} ({depot_name})" } else { depot_name }
}
