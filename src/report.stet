// A month's stock report, which carries on from the one that the depot already has.
import json { Json }
import time { Date, YearMonth, epoch_day }
import ./card { Entry }
import ./card_spec {
  available_at, discarded_in, empty_days_between, issued_in, on_hand_at, period_is_a_difference,
  received_in, rows_between,
}
import ./history { History }
import ./items { Stock }
import ./owners { Owners, are_listed }

pub data Line is Json {
  opening: Size,
  corrected: Int,  // changes to the card that are dated in months which were already reported
  received: Size,
  issued: Size,
  discarded: Size,
  adjusted: Int,
  closing: Size,
  available: Size,  // the closing count, less what had expired by the month's last day
  empty_days: Size,
}

pub data Report is Json { month: YearMonth, items: Map<Text, Line> }

// An item can't leave the reports while it still has stock, or its count would vanish.
pub data DroppedItem { name: Text, closing: Int }

// An item's closing count, whatever the report called it. It's 0 if the item isn't listed.
spec fn closed_with(report: Report, owners: Owners, stock: Stock) -> Int {
  opaque

  // It adds up any number of lines. In the usual case, the only one that's an item's is under its
  // own name, and the count is then just that line's.
  claim if every name: Text {
    (owners.of_line.get(name) == stock.item.name)
      == (name == stock.item.name and report.items.has(name))
  } {
    result == (report.items.get(stock.item.name)?.closing else 0)
  }

  owners.lines_of(stock).sum(name => report.items.get(name)?.closing else 0)
}

spec fn carries_on(
  name: Text,
  line: Line,
  earlier: Report,
  owners: Owners,
  stocks: [Stock],
) -> Bool {
  any stock in stocks {
    stock.item.depot_name() == name and line.opening == closed_with(earlier, owners, stock)
  }
}

// Nothing is gained or lost between two reports.
pub spec fn follows(earlier: Report, owners: Owners, later: Report, stocks: [Stock]) -> Bool {
  later.month.year * 12 + later.month.month == earlier.month.year * 12 + earlier.month.month + 1
    and (every name, line in later.items { carries_on(name, line, earlier, owners, stocks) })
    and (every name, line in earlier.items {
      line.closing == 0 or any stock in stocks {
        owners.of_line.get(name) == stock.item.name and later.items.has(stock.item.depot_name())
      }
    })
}

pub spec fn adds_up(line: Line) -> Bool {
  line.opening + line.corrected + line.received - line.issued - line.discarded + line.adjusted
    == line.closing
}

// The line's counts are the shelf's at each end of the month, and its movements are that month's
// rows. With `adds_up`, that leaves `adjusted` only one value too.
pub spec fn agrees_with(line: Line, card: [Entry], month: YearMonth) -> Bool {
  first = epoch_day(month.first_day())
  last = epoch_day(month.last_day())
  rows = rows_between(card, first, last)
  line.closing == on_hand_at(card, last)
    and line.available == available_at(card, last)
    and line.opening + line.corrected == on_hand_at(card, first - 1)
    and line.received == received_in(rows)
    and line.issued == issued_in(rows)
    and line.discarded == discarded_in(rows)
    and line.empty_days == empty_days_between(card, first, last)
}

// Every item has a line, and every line agrees with its own item's card.
pub spec fn is_true_of(report: Report, stocks: [Stock]) -> Bool {
  (every stock in stocks { report.items.has(stock.item.depot_name()) })
    and (every name, line in report.items {
      any stock in stocks {
        stock.item.depot_name() == name and agrees_with(line, stock.history.card, report.month)
      }
    })
}

// Whether every month that ended before today has been reported.
pub spec fn is_up_to_date(latest: Report?, first_month: YearMonth, today: Date) -> Bool {
  unreported = if latest is some(report) {
    report.month.year * 12 + report.month.month + 1
  } else {
    first_month.year * 12 + first_month.month
  }

  unreported >= today.year * 12 + today.month
}

spec fn drops_stock(previous: Report?, owners: Owners) -> Bool {
  previous is some(report)
    and any name, line in report.items { line.closing > 0 and not owners.of_line.has(name) }
}

// The oldest month that has ended and hasn't been reported.
pub fn month_due(previous: Report?, first_month: YearMonth, today: Date) -> YearMonth? {
  claim (result is none) == is_up_to_date(previous, first_month, today)

  month = if previous is some(report) { try report.month.plus_months(1) } else { first_month }
  if month.last_day() < today { month } else { none }
}

fn Report.closing(self, owners: Owners, stock: Stock) -> Size {
  claim result == closed_with(self, owners, stock)

  owners.lines_of(stock).sum(name => @items.get(name)?.closing else 0)
}

// `opening` is none in the clinic's very first report, which opens with what the card says.
fn line_for(history: History, month: YearMonth, opening: Size?) -> Line {
  claim adds_up(result)
  claim if opening is some(count) { result.opening == count } else { result.corrected == 0 }
  claim agrees_with(result, history.card, month)

  proof period_is_a_difference(
    history.card,
    epoch_day(month.first_day()),
    epoch_day(month.last_day()),
  )
  start = history.totals_before(month.first_day())
  end = history.end_of(month.last_day())
  opens_with = opening else start.on_hand()
  Line {
    opening: opens_with,
    corrected: start.on_hand() - opens_with,
    received: end.totals.received - start.received,
    issued: end.totals.issued - start.issued,
    discarded: end.totals.discarded - start.discarded,
    adjusted: end.totals.adjusted - start.adjusted,
    closing: end.totals.on_hand(),
    available: end.available,
    empty_days: end.totals.empty_days - start.empty_days,
  }
}

// Returns the report that comes after `previous`, or none if its month isn't over. `owners` says
// whose the lines of `previous` are.
pub fn next(
  stocks: [Stock],
  previous: Report?,
  owners: Owners,
  first_month: YearMonth,
  today: Date,
) -> Report? {
  proved require are_listed(owners, stocks)
  claim if succeeds and result is some(report) {
    report.month.last_day() < today
      and (every _, line in report.items { adds_up(line) })
      and if previous is some(earlier) {
        follows(earlier, owners, report, stocks)
      } else {
        report.month == first_month and every _, line in report.items { line.corrected == 0 }
      }
  }

  claim if succeeds and result is some(report) { is_true_of(report, stocks) }

  // A month that's due gets its report, unless an item with stock has left the list.
  claim if succeeds {
    (result is none) == is_up_to_date(previous, first_month, today)
  }

  claim if fails { drops_stock(previous, owners) }

  month = try month_due(previous, first_month, today)
  var lines = Map<Text, Line>()
  for stock in stocks {
    invariant if previous is some(earlier) {
      every name, line in lines { carries_on(name, line, earlier, owners, stocks) }
    }

    opening = previous.map(report => report.closing(owners, stock))
    lines[stock.item.depot_name()] = line_for(stock.history, month, opening)
  }

  if previous is some(report) {
    prove every stock in stocks { lines.has(stock.item.depot_name()) }
    for name, line in report.items {
      if line.closing > 0 and not owners.of_line.has(name) {
        fail DroppedItem { name, closing: line.closing }
      }
    }
  }

  Report { month, items: lines }
}
