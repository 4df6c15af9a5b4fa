// Decides whose each of the depot's lines is, from the saved codes and items.csv.
import ./codes { Codes, Outline, Sent, noted_item, of_order, of_report }
import ./items { Stock, is_called, our_names, share_no_name }
import ./orders { Order, Placed }
import ./owners { Owners, are_listed }
import ./report { Report }

// The items whose lines the depot no longer has as they were sent, by those lines' figures.
fn missing_from(sent: Sent, held: Outline) -> Map<Text, List<Text>> {
  var missing = Map<Text, List<Text>>()
  for name, figures in sent.outline.figures {
    if held.figures.get(name) != figures and sent.items.get(name) is some(item) {
      missing.get_or_insert(figures, []).push(item)
    }
  }

  missing
}

// The latest of the tries that the depot's copy is most like.
fn closest_try(codes: Codes, held: Outline) -> Sent? {
  tries = codes.sent.filter(sent => sent.outline.title == held.title)
  tries
    .sorted_by(sent => {
      kept = held.figures.count((name, figures) => sent.outline.figures.get(name) == figures)
      (held.has_figures_of(sent.outline), kept)
    })
    .last()
}

// The item that each line was sent for, where that's known.
fn sent_for(codes: Codes, held: Outline, ours: Map<Text, Text>) -> Map<Text, Text> {
  claim every name, _ in held.figures {
    if noted_item(codes, held, name) is some(item) { result.get(name) == item }
  }

  claim if codes.sent.size == 0 and codes.holders.size == 0 { result.size == 0 }

  if codes.sent.last_where(sent => sent.outline == held) is some(sent) { return sent.items }

  closest = closest_try(codes, held) else Sent { outline: held, items: Map() }
  missing = missing_from(closest, held)
  var items = Map<Text, Text>()
  for name, figures in held.figures {
    if closest.outline.figures.get(name) != figures and missing.get(figures) is some(renamed) {
      // Figures alone don't vouch for a code that's new to us, or outweigh an item's own name.
      if renamed is [item] and ours.get(name) is some(listed) and listed != name {
        items[name] = item
      }
    } else if (closest.items.get(name) else codes.holders.get(name)) is some(item) {
      items[name] = item
    }
  }

  items
}

// A line goes by items.csv only if the item that it was sent for is unknown, or no longer listed.
fn owners_of(codes: Codes, held: Outline, ours: Map<Text, Text>) -> Owners {
  claim every _, item in result.of_line {
    any _, listed in ours { listed == item }
  }

  claim every name, _ in held.figures {
    if noted_item(codes, held, name) is some(item) and ours.has(item) {
      result.of_line.get(name) == ours.get(item)
    }
  }

  // With nothing noted, every line goes by items.csv.
  claim if codes.sent.size == 0 and codes.renames.size == 0 and codes.holders.size == 0 {
    every name: Text {
      result.of_line.get(name) == if held.figures.has(name) { ours.get(name) } else { none }
    }
  }

  sent_for = sent_for(codes, held, ours)
  var owners = Owners()
  for name, _ in held.figures {
    invariant every done, _ in owners.of_line { held.figures.has(done) and not _rest.has(done) }

    meant = codes.name_now(sent_for.get(name) else name, name, ours)
    item = ours.get(meant) else ours.get(name) else continue
    owners.give(name, item)
  }

  owners
}

pub fn match_orders(codes: Codes, orders: [Order], stocks: [Stock]) -> List<Placed> {
  claim result.size == orders.size
  claim every at, placed in result {
    identical(placed.order, orders[at]) and are_listed(placed.owners, stocks)
  }

  claim if share_no_name(stocks) {
    every placed in result {
      are_as_sent(placed.owners, codes, of_order(placed.order), stocks)
    }
  }

  ours = our_names(stocks)
  orders.map(order => Placed { order, owners: owners_of(codes, of_order(order), ours) })
}

pub fn match_report(codes: Codes, held: Report?, stocks: [Stock]) -> Owners {
  claim are_listed(result, stocks)
  claim if share_no_name(stocks) and held is some(report) {
    are_as_sent(result, codes, of_report(report), stocks)
  }

  report = held else return Owners()
  owners_of(codes, of_report(report), our_names(stocks))
}

// Names the item of a report's line, once it has left items.csv.
pub fn describe(codes: Codes, report: Report, name: Str) -> Text {
  item = sent_for(codes, of_report(report), Map()).get(name) else name
  if item == name { name } else { "{item} ({name})" }
}

// ## Whose a line is, in the words of the claims

// Each line that was sent for a listed item is that item's, whoever has its code now.
spec fn are_as_sent(owners: Owners, codes: Codes, held: Outline, stocks: [Stock]) -> Bool {
  every name, _ in held.figures {
    every stock in stocks {
      if noted_item(codes, held, name) is some(item) and is_called(stock.item, item) {
        owners.of_line.get(name) == stock.item.name
      }
    }
  }
}
