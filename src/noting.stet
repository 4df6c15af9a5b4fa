// Adds to the saved codes what a sync sends, and the renames that it finds. Only `save_try` writes
// the file. The functions that begin with `add_` just change the Codes that they're given.
import ./codes { Codes, Outline, Rename, Sent, noted_item, of_order, of_report }
import ./depot { Account }
import ./items { Stock, our_names, share_no_name }
import ./ledger { Ledger }

// ## Before each report or order is sent

fn add_try(edit codes: Codes, take outline: Outline, stocks: [Stock]) {
  claim if share_no_name(stocks) { is_noted(codes, old outline, stocks) }

  // Only a try that's just the same is replaced.
  claim every earlier in (old codes).sent {
    earlier.outline == old outline or any sent in codes.sent { identical(sent, earlier) }
  }

  ours = our_names(stocks)
  var items = Map<Text, Text>()
  for name, _ in outline.figures {
    items[name] = ours.get(name) else panic("only listed items are sent")
  }

  codes.sent.retain(earlier => earlier.outline != outline)
  codes.sent.push(Sent { outline, items })
}

// It writes nothing for a clinic that has never given a code.
pub fn save_try(edit codes: Codes, take outline: Outline, stocks: [Stock]) {
  claim if succeeds
      and share_no_name(stocks)
      and any stock in stocks { stock.item.depot_name() != stock.item.name } {
    is_noted(codes, old outline, stocks)
      and last Codes.save(saved) returned _
      and identical(saved, codes)
  }

  if codes == Codes {} and stocks.all(stock => stock.item.depot_name() == stock.item.name) {
    return
  }

  add_try(edit codes, outline, stocks)
  codes.save()
}

spec fn is_noted(codes: Codes, sent: Outline, stocks: [Stock]) -> Bool {
  every stock in stocks {
    name: Text = stock.item.depot_name()
    not sent.figures.has(name) or noted_item(codes, sent, name) == stock.item.name
  }
}

// ## Once the depot has given its account

// A new name on the code of an item that has left the list is that item, renamed. Nothing prompts
// anyone to say so in also_called, and the code may yet move.
fn add_renamed_items(edit codes: Codes, stocks: [Stock]) {
  ours = our_names(stocks)
  for stock in stocks {
    code = stock.item.depot_code else continue
    latest = codes.sent.last_where(sent => sent.items.has(code))
    had_it = codes.item_under(code, latest) else continue
    from = codes.name_now(had_it, code, ours)
    if not ours.has(from) and not codes.has_heard_of(stock.item.name) {
      codes.renames.push(Rename { code, from, to: stock.item.name })
    }
  }
}

// What was sent with no note needs one once the depot has renamed its lines. The ledger's copy
// still has the old names, so that stands in for the try.
fn add_try_if_renamed(edit codes: Codes, take known: Outline, held: Outline) {
  if held == known or held.title != known.title or not held.has_figures_of(known) { return }
  if codes.sent.any(sent => sent.outline.title == known.title) { return }

  items = Map.of(known.figures.keys(), name => (name, codes.item_under(name, none) else name))
  codes.sent.push(Sent { outline: known, items })
}

// Finds the items that the clinic has renamed, and the lines that the depot has. Call it before the
// account takes the place of the ledger's copies.
pub fn add_renames(edit codes: Codes, book: Ledger, account: Account, stocks: [Stock]) {
  add_renamed_items(edit codes, stocks)
  for known in book.sent_orders() {
    held = account.orders.first_where(order => order.number == known.number) else continue
    add_try_if_renamed(edit codes, of_order(known), of_order(held))
  }

  if book.last_report is some(known) and account.last_report is some(held) {
    add_try_if_renamed(edit codes, of_report(known), of_report(held))
  }
}
