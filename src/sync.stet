// Brings the depot up to date. The depot's records decide what's left to do, so a run that was cut
// short anywhere can simply be run again.
import time { Date, YearMonth }
import ./card { OrderNumber }
import ./codes { Codes, of_order, of_report }
import ./depot { Account, Depot, kept_nothing }
import ./failure
import ./forecast { rests_on_doubt }
import ./items { Stock, has_each_item_once, share_no_name }
import ./ledger { Ledger, Unsent }
import ./matching { match_orders, match_report }
import ./noting
import ./orders {
  Order, Placed, asks_for_all, is_same_order, leave_nothing_out, owes_all_unshipped,
}
import ./report { DroppedItem, Report, adds_up, follows, is_true_of, is_up_to_date }
import ./request
import ./road { Road }
import ./summary

// A clock that has jumped ahead would file reports for months that haven't happened, for good. A
// day is allowed for midnight and time zones.
fn check_clock(today: Date, account: Account) {
  if time.days_between(today, account.today).abs() > 1 {
    fail failure.of(
      :bad_setting,
      "this computer's date is {today} but the depot's is {account.today}, so check the clock",
    )
  }
}

fn file_reports(
  depot: Depot,
  stocks: [Stock],
  first_month: YearMonth,
  today: Date,
  edit latest: Report?,
  edit codes: Codes,
) {
  proved require share_no_name(stocks)
  claim before Depot.file_report(_, sent) { has_each_item_once(sent.items.keys(), stocks) }
  claim before Depot.file_report(_, sent) {
    every _, line in sent.items { adds_up(line) }
  }

  claim before Depot.file_report(_, sent) {
    is_true_of(sent, stocks) and sent.month.last_day() < today
  }

  // No report is sent before it's been noted whose its lines are.
  claim before Depot.file_report(_, sent) {
    last noting.save_try(_, outline, listed) returned _
      and identical(outline, of_report(sent))
      and identical(listed, stocks)
  }

  // Each report that's sent carries on from the one that the depot last said it holds.
  claim before Depot.file_report(_, sent) {
    last match_report(_, previous, listed) returned owners
      and identical(listed, stocks)
      and (if Depot.file_report called {
        last Depot.file_report returned held and identical(previous, some(held))
      } else {
        identical(previous, old latest)
      })
      and if previous is some(held) {
        follows(held, owners, sent, stocks)
      } else {
        sent.month == first_month
      }
  }

  // It doesn't succeed until the depot has said that it holds the last month that's over.
  claim if succeeds {
    if Depot.file_report called {
      last Depot.file_report returned held and is_up_to_date(held, first_month, today)
    } else {
      is_up_to_date(old latest, first_month, today)
    }
  }

  loop {
    invariant if Depot.file_report called {
      last Depot.file_report returned held and identical(latest, some(held))
    } else {
      identical(latest, old latest)
    }

    owners = match_report(codes, latest, stocks)
    due = report.next(
      stocks, latest, owners, first_month, today,
    ) catch DroppedItem { name, closing } {
      item = matching.describe(codes, latest else panic("an item was dropped from it"), name)
      message = "items.csv has to list {item}, since its last report closed with {closing}"
      fail failure.of(:bad_file, message)
    }

    next = due else return
    noting.save_try(edit codes, of_report(next), stocks)
    latest = depot.file_report(next)
    Console.print("Filed the report for {next.month}.")
  }
}

// The depot gets one order a month, and another only if the storekeeper queues it.
fn is_order_due(book: Ledger, today: Date) -> Bool {
  claim result
    == (book.unsent.size > 0 or every order in book.orders {
      order.date.year != today.year or order.date.month != today.month
    })

  not book.unsent.is_empty()
    or not book.orders.any(order => order.date.year_month() == today.year_month())
}

// A delivery under a number that isn't in use yet would be taken off the order that gets it, and
// those supplies would then be requested again.
fn check_order_numbers(stocks: [Stock], book: Ledger) {
  for stock in stocks {
    for number, _ in stock.history.settled {
      if not book.has_order(number) {
        message = "cards/{stock.item.name}.csv names order {number}, which the depot doesn't have"
        fail failure.of(:bad_file, message)
      }
    }
  }
}

// A back order that's written off as missing would be requested again. Only a list that the depot
// has just given can show that, since a truck may come before word of it does.
fn check_missing(stocks: [Stock], matched: [Placed]) {
  claim succeeds == every stock in stocks {
    every placed in matched { owes_all_unshipped(placed, stock) }
  }

  for stock in stocks {
    for placed in matched {
      if placed.is_given_up_early(stock) {
        message = "cards/{stock.item.name}.csv has more missing from order {placed.order.number} "
          + "than the depot has shipped, and the rest is still to come"
        fail failure.of(:bad_file, message)
      }
    }
  }
}

// The number depends on the depot's list alone. So if an earlier order is still on its way there,
// this one gets the same number, and the depot keeps only one of the two.
fn next_number(listed: [Order]) -> OrderNumber {
  claim if succeeds {
    every order in listed { order.number < result }
  }

  highest = listed.map(order => order.number).max() else 0
  OrderNumber.of(highest + 1)
    else fail failure.of(:bad_reply, "the depot has no order numbers left")
}

// The order takes the place of the queue, and is saved as in doubt first, so it counts as coming
// even if the reply is lost or the power fails. Returns what the depot holds under its number.
fn send_order(
  depot: Depot,
  order: Order,
  stocks: [Stock],
  edit book: Ledger,
  edit codes: Codes,
) -> Order {
  noting.save_try(edit codes, of_order(order), stocks)
  book.unsent.clear()
  book.unconfirmed = order
  ledger.save(book)

  depot.place_order(order) catch e {
    if e.cause is :refused { book.requeue_unconfirmed() }
    fail e
  }
}

// An earlier order has reached the depot just ahead of ours, so this queues whatever that lacks.
// It doesn't stop at a line that's no item's, since the earlier order still has to be recorded.
// What's queued is never sent as it is, and the next sync checks before it orders.
fn queue_rest(
  earlier: Order,
  stocks: [Stock],
  today: Date,
  road: Road,
  edit book: Ledger,
  codes: Codes,
) {
  rest = request.lines(stocks, match_orders(codes, book.orders + [earlier], stocks), road)
  if not rest.is_empty() { book.unsent.push(Unsent { date: today, items: rest }) }
}

type Outcome =
  | nothing_needed
  | placed(Order, replaced: List<Unsent>)
  | rest_queued(OrderNumber)  // behind the earlier order that has this number

// Whether the latest lines were worked out from just these.
spec fn was_worked_out_from(stocks: [Stock], placed: [Placed], road: Road) -> Bool {
  last request.lines(counted, coming, route) returned _
    and identical(counted, stocks)
    and identical(coming, placed)
    and route == road
}

fn place_order(
  depot: Depot,
  stocks: [Stock],
  today: Date,
  road: Road,
  edit book: Ledger,
  edit codes: Codes,
) -> Outcome {
  spec listed = match_orders(old codes, (old book).orders, stocks)

  proved require share_no_name(stocks)
  claim before Depot.place_order(_, sent) { has_each_item_once(sent.items.keys(), stocks) }

  // Only one order is sent. It allows for every order that the depot has, and is saved first.
  claim Depot.place_order.calls.size <= 1
  claim before Depot.place_order(_, sent) {
    last request.lines returned items
      and identical(sent.items, items)
      and was_worked_out_from(stocks, listed, road)
  }

  claim before Depot.place_order(_, sent) {
    last ledger.save(saved) returned _ and identical(saved.unconfirmed, some(sent))
  }

  claim before Depot.place_order(_, sent) {
    sent.date == today and every order in (old book).orders { order.number < sent.number }
  }

  // It isn't sent before it's been noted whose its lines are.
  claim before Depot.place_order(_, sent) {
    last noting.save_try(_, outline, noted) returned _
      and identical(outline, of_order(sent))
      and identical(noted, stocks)
  }

  // Nothing is ordered, or found not to be needed, while a recent line is no item's.
  claim before Depot.place_order(_, _) { leave_nothing_out(listed, today) }
  claim if succeeds { leave_nothing_out(listed, today) }

  // No line of it rests on a doubtful estimate.
  claim before Depot.place_order(_, sent) {
    every name, _ in sent.items {
      any stock in stocks {
        stock.item.depot_name() == name and not rests_on_doubt(stock)
      }
    }
  }

  // It succeeds only by placing an order, or finding that nothing is needed.
  claim if succeeds and not Depot.place_order called {
    last request.lines returned items
      and items.size == 0
      and was_worked_out_from(stocks, listed, road)
  }

  // What was queued stays queued, or in doubt, until the depot has an order for all that's needed.
  claim if succeeds and book.unsent.size == 0 {
    last request.lines returned needed
      and if needed.size == 0 {
        was_worked_out_from(stocks, match_orders(codes, book.orders, stocks), road)
      } else {
        was_worked_out_from(stocks, listed, road)
          and last Depot.place_order returned held
          and asks_for_all(held, needed)
      }
  }

  claim if fails and (old book).unsent.size > 0 {
    book.unsent.size > 0 or book.unconfirmed is not none
  }

  // It leaves an order queued only if an earlier one got there first, and something is still
  // needed.
  claim if succeeds and book.unsent.size > 0 {
    last Depot.place_order(_, sent) returned held
      and not held.is_copy_of(sent)
      and last request.lines returned rest
      and rest.size > 0
      and was_worked_out_from(stocks, match_orders(codes, book.orders, stocks), road)
  }

  // What's recorded is the order that the depot holds, which may not be the one that was sent.
  claim if succeeds and Depot.place_order called {
    last Depot.place_order returned held
      and identical(book.orders, (old book).orders + [held])
      and book.unconfirmed is none
  }

  // An order that the depot may have goes on counting as coming.
  claim if fails {
    Depot.place_order never called or book.unconfirmed is not none or kept_nothing()
  }

  check_order_numbers(stocks, book)
  placed = match_orders(codes, book.orders, stocks)
  items = request.checked_lines(stocks, placed, today, road)
  if items.is_empty() {
    book.unsent.clear()
    return :nothing_needed
  }

  replaced = book.unsent
  order = Order { number: next_number(book.orders), date: today, items }
  held = send_order(depot, order, stocks, edit book, edit codes)

  // Only an earlier order leaves a rest. What's turned down of this one waits for the next order.
  if not held.is_copy_of(order) { queue_rest(held, stocks, today, road, edit book, codes) }
  book.unconfirmed = none
  book.orders.push(held)
  if book.unsent.is_empty() { :placed(held, replaced) } else { :rest_queued(held.number) }
}

fn Outcome.message(self, stocks: [Stock], codes: Codes) -> Text {
  match self {
    :nothing_needed => "Nothing needs ordering."
    :placed(order, replaced) =>
      summary.placed_text(match_orders(codes, [order], stocks)[0], replaced)
    :rest_queued(number) =>
      "Order {number} had already reached the depot. Run sync again to order the rest."
  }
}

// Returns the ledger as it was left. The caller holds its lock.
pub fn run(depot: Depot, stocks: [Stock], today: Date, road: Road, edit codes: Codes) -> Ledger {
  proved require share_no_name(stocks)

  // Both steps start from what the depot has just said, and never from an older copy of it.
  claim file_reports.calls.size <= 1 and place_order.calls.size <= 1
  claim before file_reports(_, reported, first_month, until, latest, _) {
    last Depot.account returned given
      and identical(latest, given.last_report)
      and first_month == given.first_month
      and until == min(today, given.today)
      and -1 <= time.days_between(today, given.today) <= 1
      and identical(reported, stocks)
  }

  // Nothing is sent unless the depot still has every order that it had confirmed.
  claim before file_reports(_, _, _, _, _, _) {
    last ledger.load returned loaded
      and last Depot.account returned given
      and every known in loaded.orders {
        any held in given.orders { is_same_order(held, known) }
      }
  }

  // Every report goes in before the order does.
  claim if succeeds { file_reports returned _ }
  claim before place_order(_, _, _, _, _, _) { file_reports returned _ }

  claim before place_order(_, counted, date, route, known, _) {
    last Depot.account returned given
      and identical(known.orders, given.orders)
      and identical(counted, stocks)
      and route == road
      and date == today
  }

  // Whatever the cards say, what the depot has yet to ship isn't requested again.
  claim before place_order(_, counted, _, _, known, remembered) {
    every stock in counted {
      every placed in match_orders(remembered, known.orders, counted) {
        owes_all_unshipped(placed, stock)
      }
    }
  }

  // An order is worked out if one is due, and only then.
  claim before place_order(_, _, _, _, known, _) { is_order_due(known, today) }
  claim if succeeds { place_order returned _ or not is_order_due(result, today) }

  // A queued order is never just forgotten, and the ledger that's returned is the one on disk.
  claim if succeeds {
    last ledger.load returned loaded and (loaded.unsent.size == 0 or place_order returned _)
  }

  claim if succeeds {
    place_order returned _
      or (last Depot.account returned given and identical(result.orders, given.orders))
  }

  claim if succeeds {
    last ledger.save(saved) returned _ and identical(saved, result)
  }

  var book = ledger.load()
  account = depot.account()
  check_clock(today, account)

  // Renames show against the ledger's old copies, so they're found before `learn` replaces those.
  // They're saved only after it, since it fails if this may be another clinic's account.
  loaded = copy codes
  noting.add_renames(edit codes, book, account, stocks)
  book.learn(account, today)
  if codes != loaded { codes.save() }

  {
    file_reports(
      depot,
      stocks,
      account.first_month,
      min(today, account.today),
      edit book.last_report,
      edit codes,
    )
    check_missing(stocks, match_orders(codes, book.orders, stocks))
    if is_order_due(book, today) {
      outcome = place_order(depot, stocks, today, road, edit book, edit codes)
      Console.print(outcome.message(stocks, codes))
    }
  } catch e {
    // What was learned is kept even if the connection drops, for `status` to show.
    ledger.save(book)
    fail e
  }

  ledger.save(book)
  book
}
