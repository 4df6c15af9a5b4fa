// Decides whose each of the depot's lines is, from the saved codes and items.csv.
import ./codes { Codes, Outline, Sent, has_no_lines, noted_item, of_order, of_report }
import ./items { Stock, is_called, our_names, share_no_name }
import ./orders { Order, Placed }
import ./owners { Owners, are_listed }
import ./report { Report }

// Whose a renamed line is, going by its figures. It's unclear if several lines had the same.
type Guess = item(Text) | unclear

// What the saved codes say of the lines of one order or report. No line is in both maps.
data Clues {
  by_name: Map<Text, Text> = Map(),      // the item that was sent under the line's name
  by_figures: Map<Text, Guess> = Map(),  // for each line that the depot seems to have renamed
}

// The latest of the tries that the depot's copy is most like.
fn closest_try(codes: Codes, held: Outline) -> Sent? {
  var tries = codes.sent.filter(sent => sent.outline.title == held.title)
  tries.sort_by(sent => {
    kept = held.figures.count((name, figures) => sent.outline.figures.get(name) == figures)
    (held.has_figures_of(sent.outline), kept)
  })

  tries.pop()
}

// The items whose lines the depot no longer has as they were sent, by those lines' figures.
fn missing_from(sent: Sent, held: Outline) -> Map<Text, List<Text>> {
  var missing = Map<Text, List<Text>>()
  for name, figures in sent.outline.figures {
    if held.figures.get(name) != figures and sent.items.get(name) is some(item) {
      missing.get_or_insert(figures, []).push(item)
    }
  }

  missing
}

// A line seems renamed if it wasn't sent like this, and has the figures of one that's missing.
fn guess_by_figures(sent: Sent, held: Outline) -> Map<Text, Guess> {
  missing = missing_from(sent, held)
  var guesses = Map<Text, Guess>()
  for name, figures in held.figures {
    if sent.outline.figures.get(name) == figures { continue }
    items = missing.get(figures) else continue
    guesses[name] = if items is [item] { :item(item) } else { :unclear }
  }

  guesses
}

fn find_clues(codes: Codes, held: Outline) -> Clues {
  claim every name, _ in held.figures {
    if noted_item(codes, held, name) is some(item) { result.by_name.get(name) == item }
  }

  claim if has_no_lines(codes) { result.by_name.size == 0 and result.by_figures.size == 0 }

  if codes.sent.last_where(sent => sent.outline == held) is some(exact) {
    return Clues { by_name: exact.items }
  }

  closest = closest_try(codes, held)
  var clues = Clues {}
  if closest is some(sent) { clues.by_figures = guess_by_figures(sent, held) }
  for name, _ in held.figures {
    if clues.by_figures.has(name) { continue }
    if codes.item_under(name, closest) is some(item) { clues.by_name[name] = item }
  }

  clues
}

// The item that a line was sent for, if that's known.
fn Clues.item_for(self, name: Text, ours: Map<Text, Text>) -> Text? {
  if @by_name.get(name) is some(item) { return item }
  some(:item(guessed)) = @by_figures.get(name) else return none

  // Figures alone don't vouch for a code that's new to us, or outweigh an item's own name.
  if ours.get(name) is some(listed) and listed != name { guessed } else { none }
}

// A line goes by items.csv only if the item that it was sent for is unknown, or no longer listed.
fn owners_of(codes: Codes, held: Outline, ours: Map<Text, Text>) -> Owners {
  claim every _, item in result.of_line {
    any _, listed in ours { listed == item }
  }

  claim every name, _ in held.figures {
    if noted_item(codes, held, name) is some(item) and ours.has(item) {
      result.of_line.get(name) == ours.get(item)
    }
  }

  // With nothing noted, every line goes by items.csv.
  claim if has_no_lines(codes) and codes.renames.size == 0 {
    every name: Text {
      result.of_line.get(name) == if held.figures.has(name) { ours.get(name) } else { none }
    }
  }

  clues = find_clues(codes, held)
  var owners = Owners()
  for name, _ in held.figures {
    invariant every done, _ in owners.of_line { held.figures.has(done) and not _rest.has(done) }

    meant = codes.name_now(clues.item_for(name, ours) else name, name, ours)
    item = ours.get(meant) else ours.get(name) else continue
    owners.give(name, item)
  }

  owners
}

pub fn match_orders(codes: Codes, orders: [Order], stocks: [Stock]) -> List<Placed> {
  claim result.size == orders.size
  claim every at, placed in result {
    identical(placed.order, orders[at]) and are_listed(placed.owners, stocks)
  }

  claim if share_no_name(stocks) {
    every placed in result {
      are_as_sent(placed.owners, codes, of_order(placed.order), stocks)
    }
  }

  ours = our_names(stocks)
  orders.map(order => Placed { order, owners: owners_of(codes, of_order(order), ours) })
}

pub fn match_report(codes: Codes, held: Report?, stocks: [Stock]) -> Owners {
  claim are_listed(result, stocks)
  claim if share_no_name(stocks) and held is some(report) {
    are_as_sent(result, codes, of_report(report), stocks)
  }

  report = held else return Owners()
  owners_of(codes, of_report(report), our_names(stocks))
}

// Names the item of a report's line, once it has left items.csv.
pub fn describe(codes: Codes, report: Report, name: Str) -> Text {
  item = find_clues(codes, of_report(report)).by_name.get(name) else name
  if item == name { name } else { "{item} ({name})" }
}

// ## Whose a line is, in the words of the claims

// Each line that was sent for a listed item is that item's, whoever has its code now.
spec fn are_as_sent(owners: Owners, codes: Codes, held: Outline, stocks: [Stock]) -> Bool {
  every name, _ in held.figures {
    every stock in stocks {
      if noted_item(codes, held, name) is some(item) and is_called(stock.item, item) {
        owners.of_line.get(name) == stock.item.name
      }
    }
  }
}
