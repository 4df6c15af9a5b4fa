// Remembers the items' codes in saved/codes.json, since the depot's orders and reports keep a code
// after items.csv has changed it. It's apart from the ledger, which may have to be deleted.
import io
import json { Json }
import ./failure
import ./items { Stock, are_as_listed, has_no_repeats, our_names, share_no_name }

// For each code, the item that last had it at a sync.
data Codes { holders: Map<Text, Text> = Map() }

Codes is Json { is_saved = true }

fn load() -> Codes {
  saved = io.read("saved/codes.json") catch e {
    if e.reason is :missing { return Codes {} }
    fail failure.of(:bad_file, "{e.unquoted()}")
  }

  json.decode_saved<Codes>(saved) catch e {
    fail failure.of(:bad_file, "saved/codes.json is damaged: {e}")
  }
}

fn Codes.record(edit self, stocks: [Stock]) {
  proved require share_no_name(stocks)

  // Each code in items.csv is now its item's, and a code that isn't there stays whose it was.
  claim every stock in stocks { is_recorded(stock, self) }
  claim every code: Text {
    is_listed(code, stocks) or @holders.get(code) == (old @holders).get(code)
  }

  for at, stock in stocks {
    invariant every i in 0..at { is_recorded(stocks[i], self) }

    item = stock.item
    _ = @holders.swap_remove(item.name)
    if item.depot_name() != item.name { @holders[item.depot_name()] = item.name }
  }
}

// A code that's now in items.csv, as a code or a name, means what it says there.
fn Codes.hand_out(self, take stocks: List<Stock>) -> List<Stock> {
  spec listed = old stocks
  proved require are_as_listed(stocks)
  claim share_no_name(result)
  claim result.size == listed.size
  claim every at, stock in result { is_given_its_codes(stock, listed[at], self, listed) }

  in_use = our_names(stocks)
  retired = @holders.keys().filter(code => not in_use.has(code))
  prove has_no_repeats(retired)
  prove every code: Text {
    retired.has(code) == (@holders.has(code) and not is_listed(code, listed))
  }

  for at, edit stock in stocks {
    invariant every i in 0..at { is_given_its_codes(stocks[i], listed[i], self, listed) }
    invariant stocks.size == listed.size
      and every i in at..stocks.size { identical(stocks[i], listed[i]) }

    stock.former_codes = retired.filter(code => @holders.get(code) == stock.item.name)
  }

  stocks
}

// Gives each item its former codes. A command that takes the ledger's lock has to do that first,
// since the sync that it waited for may have sent a code that's new to it.
pub fn recall(take stocks: List<Stock>) -> List<Stock> {
  proved require are_as_listed(stocks)
  claim if succeeds { share_no_name(result) }

  load().hand_out(stocks)
}

// Writes nothing for a clinic that has never given a code.
pub fn remember(stocks: [Stock]) {
  proved require share_no_name(stocks)

  known = load()
  var codes = copy known
  codes.record(stocks)
  if codes == known { return }

  io.save("saved/codes.json", json.encode(codes)) catch e {
    fail failure.of(:bad_file, "{e.unquoted()}")
  }
}

// Names an item that has left items.csv, given what the depot calls it.
pub fn describe(depot_name: Str) -> Text {
  if load().holders.get(depot_name) is some(name) { "{name} ({depot_name})" } else { depot_name }
}

// ## Former codes, in the words of the claims

spec fn is_listed(name: Text, stocks: [Stock]) -> Bool {
  any stock in stocks { stock.item.name == name or stock.item.depot_code == name }
}

// A name needs no record.
spec fn is_recorded(stock: Stock, codes: Codes) -> Bool {
  item = stock.item
  not codes.holders.has(item.name)
    and (item.depot_name() == item.name or codes.holders.get(item.depot_name()) == item.name)
}

// It has every code that it was the last to hold and that's no longer listed. Nothing else changes.
spec fn is_given_its_codes(stock: Stock, before: Stock, codes: Codes, listed: [Stock]) -> Bool {
  stock.item == before.item
    and identical(stock.history, before.history)
    and has_no_repeats(stock.former_codes)
    and every code: Text {
      stock.former_codes.has(code)
        == (codes.holders.get(code) == stock.item.name and not is_listed(code, listed))
    }
}
