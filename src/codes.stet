// Says whose each of the depot's lines is. Its orders and reports keep a code after items.csv has
// changed or moved it, so saved/codes.json notes the item that each line was sent for. That's apart
// from the ledger, which may have to be deleted.
import io
import json { Json }
import ./failure
import ./items { Stock, is_called, our_names, share_no_name }
import ./orders { Order, Placed }
import ./owners { Owners, are_listed }
import ./report { Report }

// Enough of an order or a report to tell it from another try at sending it.
pub data Outline { title: Text, figures: Map<Text, Text> }

pub fn of_order(order: Order) -> Outline {
  claim every name: Text { result.figures.has(name) == order.items.has(name) }

  var figures = Map<Text, Text>()
  for name, line in order.items { figures[name] = "{line.requested} x {line.pack_size}" }
  Outline { title: "order {order.number} of {order.date}", figures }
}

pub fn of_report(report: Report) -> Outline {
  claim every name: Text { result.figures.has(name) == report.items.has(name) }

  var figures = Map<Text, Text>()
  for name, line in report.items { figures[name] = "{line.closing}" }
  Outline { title: "report for {report.month}", figures }
}

pub fn Outline.has_figures_of(self, other: Outline) -> Bool {
  @figures.values().sorted() == other.figures.values().sorted()
}

// One try at sending, with the item that each line was for.
pub data Sent { outline: Outline, items: Map<Text, Text> }

// The items whose lines the depot no longer has as they were sent, by those lines' figures.
fn Sent.missing_from(self, held: Outline) -> Map<Text, List<Text>> {
  var missing = Map<Text, List<Text>>()
  for name, figures in @outline.figures {
    if held.figures.get(name) != figures and @items.get(name) is some(item) {
      missing.get_or_insert(figures, []).push(item)
    }
  }

  missing
}

// An item's name changed, as far as can be told from its keeping this code.
pub data Rename { code: Text, from: Text, to: Text }

pub data Codes {
  // Every try is kept, oldest first, since one that was cut off may yet be the one that counts.
  sent: List<Sent> = [],
  renames: List<Rename> = [],
  // For each code, the item that last had it before tries were noted. It's no longer changed.
  holders: Map<Text, Text> = Map(),
}

Codes is Json { is_saved = true }

// A command that takes the ledger's lock has to do that first, since the sync that it waited for
// may have sent a code that's new to it.
pub fn load() -> Codes {
  saved = io.read("saved/codes.json") catch e {
    if e.reason is :missing { return Codes {} }
    fail failure.of(:bad_file, "{e.unquoted()}")
  }

  json.decode_saved<Codes>(saved) catch e {
    fail failure.of(:bad_file, "saved/codes.json is damaged: {e}")
  }
}

pub fn Codes.save(self) {
  claim if succeeds { io.save returned _ }

  io.save("saved/codes.json", json.encode(self)) catch e {
    fail failure.of(:bad_file, "{e.unquoted()}")
  }
}

// The present name of an item that was sent under this code, or its last if it's no longer listed.
pub fn Codes.name_now(self, item: Text, code: Text, ours: Map<Text, Text>) -> Text {
  claim if ours.has(item) or @renames.size == 0 { result == item }

  var name = item
  for rename in @renames {
    if ours.has(name) { break }
    if rename.code == code and rename.from == name { name = rename.to }
  }

  name
}

pub fn Codes.has_heard_of(self, item: Text) -> Bool {
  @sent.any(sent => sent.items.any((_, name) => name == item))
    or @renames.any(rename => rename.to == item)
    or @holders.any((_, name) => name == item)
}

// The latest of the tries that the depot's copy is most like.
fn Codes.closest_try(self, held: Outline) -> Sent? {
  tries = @sent.filter(sent => sent.outline.title == held.title)
  tries
    .sorted_by(sent => {
      kept = held.figures.count((name, figures) => sent.outline.figures.get(name) == figures)
      (held.has_figures_of(sent.outline), kept)
    })
    .last()
}

// The item that each line was sent for, where that's known.
fn Codes.sent_for(self, held: Outline, ours: Map<Text, Text>) -> Map<Text, Text> {
  claim every name, _ in held.figures {
    if noted_item(self, held, name) is some(item) { result.get(name) == item }
  }

  claim if @sent.size == 0 and @holders.size == 0 { result.size == 0 }

  if @sent.last_where(sent => sent.outline == held) is some(sent) { return sent.items }

  closest = @closest_try(held) else Sent { outline: held, items: Map() }
  missing = closest.missing_from(held)
  var items = Map<Text, Text>()
  for name, figures in held.figures {
    if closest.outline.figures.get(name) != figures and missing.get(figures) is some(renamed) {
      // Figures alone don't vouch for a code that's new to us, or outweigh an item's own name.
      if renamed is [item] and ours.get(name) is some(listed) and listed != name {
        items[name] = item
      }
    } else if (closest.items.get(name) else @holders.get(name)) is some(item) {
      items[name] = item
    }
  }

  items
}

// A line goes by items.csv only if the item that it was sent for is unknown, or no longer listed.
fn Codes.owners(self, held: Outline, ours: Map<Text, Text>) -> Owners {
  claim every _, item in result.of_line {
    any _, listed in ours { listed == item }
  }

  claim every name, _ in held.figures {
    if noted_item(self, held, name) is some(item) and ours.has(item) {
      result.of_line.get(name) == ours.get(item)
    }
  }

  // With nothing noted, every line goes by items.csv.
  claim if @sent.size == 0 and @renames.size == 0 and @holders.size == 0 {
    every name: Text {
      result.of_line.get(name) == if held.figures.has(name) { ours.get(name) } else { none }
    }
  }

  sent_for = @sent_for(held, ours)
  var owners = Owners()
  for name, _ in held.figures {
    invariant every done, _ in owners.of_line { held.figures.has(done) and not _rest.has(done) }

    meant = @name_now(sent_for.get(name) else name, name, ours)
    item = ours.get(meant) else ours.get(name) else continue
    owners.give(name, item)
  }

  owners
}

pub fn Codes.match_orders(self, orders: [Order], stocks: [Stock]) -> List<Placed> {
  claim result.size == orders.size
  claim every at, placed in result {
    identical(placed.order, orders[at]) and are_listed(placed.owners, stocks)
  }

  claim if share_no_name(stocks) {
    every placed in result {
      are_as_sent(placed.owners, self, of_order(placed.order), stocks)
    }
  }

  ours = our_names(stocks)
  orders.map(order => Placed { order, owners: @owners(of_order(order), ours) })
}

pub fn Codes.match_report(self, held: Report?, stocks: [Stock]) -> Owners {
  claim are_listed(result, stocks)
  claim if share_no_name(stocks) and held is some(report) {
    are_as_sent(result, self, of_report(report), stocks)
  }

  report = held else return Owners()
  @owners(of_report(report), our_names(stocks))
}

// Names the item of a report's line, once it has left items.csv.
pub fn Codes.describe(self, report: Report, name: Str) -> Text {
  item = @sent_for(of_report(report), Map()).get(name) else name
  if item == name { name } else { "{item} ({name})" }
}

// ## Whose a line is, in the words of the claims

// The item that a line was sent for, if the depot holds a try just as it was noted.
pub spec fn noted_item(codes: Codes, held: Outline, name: Text) -> Text? {
  codes.sent.last_where(sent => sent.outline == held)?.items.get(name)
}

// Each line that was sent for a listed item is that item's, whoever has its code now.
spec fn are_as_sent(owners: Owners, codes: Codes, held: Outline, stocks: [Stock]) -> Bool {
  every name, _ in held.figures {
    every stock in stocks {
      if noted_item(codes, held, name) is some(item) and is_called(stock.item, item) {
        owners.of_line.get(name) == stock.item.name
      }
    }
  }
}
