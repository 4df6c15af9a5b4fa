// Says whose each of the depot's lines is. Its orders and reports keep a code after items.csv has
// changed it, so saved/codes.json remembers. That's apart from the ledger, which may have to be
// deleted.
import io
import json { Json }
import ./failure
import ./items { Stock, our_names }
import ./orders { Order, Placed }
import ./owners { Owners, are_listed }
import ./report { Report }

// For each code, the item that last had it at a sync.
pub data Codes { holders: Map<Text, Text> = Map() }

Codes is Json { is_saved = true }

// A command that takes the ledger's lock has to do that first, since the sync that it waited for
// may have sent a code that's new to it.
pub fn load() -> Codes {
  saved = io.read("saved/codes.json") catch e {
    if e.reason is :missing { return Codes {} }
    fail failure.of(:bad_file, "{e.unquoted()}")
  }

  json.decode_saved<Codes>(saved) catch e {
    fail failure.of(:bad_file, "saved/codes.json is damaged: {e}")
  }
}

fn Codes.record(edit self, stocks: [Stock]) {
  for stock in stocks {
    item = stock.item
    _ = @holders.swap_remove(item.name)
    if item.depot_name() != item.name { @holders[item.depot_name()] = item.name }
  }
}

// Writes nothing for a clinic that has never given a code.
pub fn Codes.remember(edit self, stocks: [Stock]) {
  known = copy self
  @record(stocks)
  if self == known { return }

  io.save("saved/codes.json", json.encode(self)) catch e {
    fail failure.of(:bad_file, "{e.unquoted()}")
  }
}

// A line goes by items.csv only if the item that it was sent for is unknown, or no longer listed.
fn Codes.owners(self, names: [Text], ours: Map<Text, Text>) -> Owners {
  var owners = Owners()
  for name in names {
    item = ours.get(@holders.get(name) else name) else ours.get(name) else continue
    owners.give(name, item)
  }

  owners
}

pub fn Codes.match_orders(self, orders: [Order], stocks: [Stock]) -> List<Placed> {
  claim result.size == orders.size
  claim every at, placed in result {
    identical(placed.order, orders[at]) and are_listed(placed.owners, stocks)
  }

  ours = our_names(stocks)
  orders.map(order => Placed { order, owners: @owners(order.items.keys(), ours) })
}

pub fn Codes.match_report(self, held: Report?, stocks: [Stock]) -> Owners {
  claim are_listed(result, stocks)

  report = held else return Owners()
  @owners(report.items.keys(), our_names(stocks))
}

// Names an item that has left items.csv, given what the depot calls it.
pub fn Codes.describe(self, depot_name: Str) -> Text {
  if @holders.get(depot_name) is some(name) { "{name} ({depot_name})" } else { depot_name }
}
