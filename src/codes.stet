// Keeps saved/codes.json. The depot's orders and reports keep a code after items.csv has changed or
// moved it, so that file notes the item that each line was sent for. It's apart from the ledger,
// which may have to be deleted. noting.stet adds to it, and matching.stet goes by it.
import io
import json { Json }
import ./failure
import ./orders { Order }
import ./report { Report }

// Enough of an order or a report to tell it from another try at sending it.
//
// Never reword the texts that `of_order` and `of_report` put in it. They're saved, and compared
// with those that a later version makes, so a clinic's file would no longer match its orders.
pub data Outline { title: Text, figures: Map<Text, Text> }

pub fn of_order(order: Order) -> Outline {
  claim every name: Text { result.figures.has(name) == order.items.has(name) }

  var figures = Map<Text, Text>()
  for name, line in order.items { figures[name] = "{line.requested} x {line.pack_size}" }
  Outline { title: "order {order.number} of {order.date}", figures }
}

pub fn of_report(report: Report) -> Outline {
  claim every name: Text { result.figures.has(name) == report.items.has(name) }

  var figures = Map<Text, Text>()
  for name, line in report.items { figures[name] = "{line.closing}" }
  Outline { title: "report for {report.month}", figures }
}

pub fn Outline.has_figures_of(self, other: Outline) -> Bool {
  @figures.values().sorted() == other.figures.values().sorted()
}

// One try at sending, with the item that each line was for.
pub data Sent { outline: Outline, items: Map<Text, Text> }

// An item's name changed, as far as can be told from its keeping this code.
pub data Rename { code: Text, from: Text, to: Text }

pub data Codes {
  // Every try is kept, oldest first, since one that was cut off may yet be the one that counts.
  sent: List<Sent> = [],
  renames: List<Rename> = [],
  // For each code, the item that last had it before tries were noted. It's no longer changed, and
  // only `item_under` and `has_heard_of` read it.
  holders: Map<Text, Text> = Map(),
}

Codes is Json { is_saved = true }

// A command that takes the ledger's lock has to do that first, since the sync that it waited for
// may have sent a code that's new to it.
pub fn load() -> Codes {
  saved = io.read("saved/codes.json") catch e {
    if e.reason is :missing { return Codes {} }
    fail failure.of(:bad_file, "{e.unquoted()}")
  }

  json.decode_saved<Codes>(saved) catch e {
    fail failure.of(:bad_file, "saved/codes.json is damaged: {e}")
  }
}

pub fn Codes.save(self) {
  claim if succeeds { io.save returned _ }

  io.save("saved/codes.json", json.encode(self)) catch e {
    fail failure.of(:bad_file, "{e.unquoted()}")
  }
}

// The item that went by this name in a try, or else before tries were noted.
pub fn Codes.item_under(self, name: Text, sent: Sent?) -> Text? {
  sent?.items.get(name) else @holders.get(name)
}

pub fn Codes.has_heard_of(self, item: Text) -> Bool {
  @sent.any(sent => sent.items.any((_, name) => name == item))
    or @renames.any(rename => rename.to == item)
    or @holders.any((_, name) => name == item)
}

// The present name of an item that was sent under this code, or its last if it's no longer listed.
pub fn Codes.name_now(self, item: Text, code: Text, ours: Map<Text, Text>) -> Text {
  claim if ours.has(item) or @renames.size == 0 { result == item }

  var name = item
  for rename in @renames {
    if ours.has(name) { break }
    if rename.code == code and rename.from == name { name = rename.to }
  }

  name
}

// ## What's noted, in the words of the claims

// The item that a line was sent for, if the depot holds a try just as it was noted.
pub spec fn noted_item(codes: Codes, held: Outline, name: Text) -> Text? {
  codes.sent.last_where(sent => sent.outline == held)?.items.get(name)
}

// Nothing says what any line was sent for.
pub spec fn has_no_lines(codes: Codes) -> Bool { codes.sent.size == 0 and codes.holders.size == 0 }
