// What the storekeeper reads.
import time { Date }
import unicode
import ./checks { Check }
import ./codes { Codes }
import ./forecast
import ./items { Stock, our_names }
import ./ledger { Ledger, Unsent }
import ./matching { match_orders }
import ./orders { Line, Placed }
import ./plan { Plan }
import ./report
import ./road { Road, date_text }

fn messages(found: [Check]) -> List<Text> { found.map(check => check.message()) }

fn days_left(stock: Stock) -> Int? {
  history = stock.history
  forecast.days_left(history.shelf, history.today, forecast.monthly_use(stock))
}

// The depot's date for the rest of an order, moved off a closed road.
fn due_day(placed: Placed, stock: Stock, road: Road) -> Int? {
  if placed.coming(stock).total() == 0 { return none }
  road.next_open((try placed.order.due).day_number())
}

// The days for which the shelf will be empty before the first delivery that has a date.
fn days_short(stock: Stock, placed: [Placed], road: Road) -> Int? {
  first = try placed.filter_map(one => due_day(one, stock, road)).min()
  gap = first - stock.history.today.day_number() - try days_left(stock)
  if gap > 0 { gap } else { none }
}

fn outlook_row(stock: Stock, placed: [Placed], road: Road) -> List<Text> {
  history = stock.history
  available = history.shelf.available(history.today)
  var lasts = match days_left(stock) {
    none => "over a year"
    some(0) => if available == 0 { "OUT" } else { "under a day" }
    some(days) => days.with_noun("day", "days")
  }

  if days_short(stock, placed, road) is some(gap) {
    lasts += " ({gap.with_noun("day", "days")} short of its delivery)"
  }

  [
    stock.item.name,
    "{available}",
    "{history.shelf.on_hand() - available}",
    "{forecast.monthly_use(stock)}",
    "{orders.units_coming(placed, stock)}",
    lasts,
  ]
}

// Lists every item, beginning with what may run out first.
fn outlook(stocks: [Stock], placed: [Placed], road: Road) -> Text {
  var rows: List<List<Text>> = [["Item", "Available", "Expired", "Monthly use", "Coming", "Lasts"]]
  var ranked =
    stocks.map(stock => (days_left(stock) else Int.max_value(), outlook_row(stock, placed, road)))
  ranked.sort_by(((days, _)) => days)
  for (_, row) in take ranked { rows.push(row) }
  unicode.format_table(rows, [:left, :right, :right, :right, :right, :left]).trim_end()
}

// Returns none once nothing more is coming. The latest order's refusals stay in view, though.
fn delivery_row(placed: Placed, stock: Stock, is_latest: Bool, road: Road) -> List<Text>? {
  share = placed.share(stock)
  coming = placed.coming(stock)
  turned_down = max(share.requested - share.promised, 0)
  if coming.total() == 0 and not (is_latest and turned_down > 0) { return none }

  due = match due_day(placed, stock, road) {
    some(day) if day < stock.history.today.day_number() => "{date_text(day)} (late)"
    some(day) => date_text(day)
    none => ""
  }

  [
    "{placed.order.number}",
    stock.item.name,
    "{coming.unanswered}",
    "{coming.approved}",
    "{coming.on_the_road}",
    "{turned_down}",
    due,
  ]
}

fn deliveries(stocks: [Stock], placed: [Placed], road: Road) -> Text? {
  var rows: List<List<Text>> = [
    ["Order", "Item", "Unanswered", "Approved", "On the road", "Turned down", "Due"],
  ]
  latest = placed.map(one => one.order.number).max()
  for one in placed {
    rows.append(
      stocks.filter_map(stock => delivery_row(one, stock, one.order.number == latest, road))
    )
  }

  if rows.size == 1 { return none }
  unicode.format_table(rows, [:left, :left, :right, :right, :right, :right, :left]).trim_end()
}

// A late order may have a line for an item that's no longer listed.
fn order_lines(items: Map<Text, Line>, ours: Map<Text, Text>) -> Text {
  rows = items.map<List<Text>>((name, line) => {
    ["  {ours.get(name) else name}", "{line.requested}", "x {line.pack_size}"]
  })

  unicode.format_table(rows, [:left, :right, :left]).trim_end()
}

fn unsent_orders(queue: [Unsent]) -> Text {
  noun = if queue.size == 1 { "order" } else { "orders" }
  "the unsent {noun} of {queue.map(unsent => "{unsent.date}").join(", ")}"
}

pub fn placed_text(placed: Placed, replaced: [Unsent]) -> Text {
  replacing = if replaced.is_empty() { "" } else { ", in place of {unsent_orders(replaced)}" }
  lines = order_lines(placed.order.items, placed.owners.of_line)
  "Placed order {placed.order.number}{replacing}:\n{lines}"
}

pub fn queued_text(items: Map<Text, Line>, stocks: [Stock]) -> Text {
  lines: List<Text> = if items.is_empty() {
    ["Nothing needs ordering."]
  } else {
    [
      "Queued an order, which will be brought up to date when it's sent:",
      order_lines(items, our_names(stocks)),
    ]
  }

  (lines + messages(checks.for_order(stocks))).join("\n")
}

fn reminders(stocks: [Stock], book: Ledger, placed: [Placed], today: Date) -> List<Text> {
  var lines = List<Text>()
  if book.contact is some(contact) {
    lines.push("Last heard from the depot on {contact.date}.")
    if report.month_due(book.last_report, contact.first_month, today) is some(month) {
      count = month.months_until(today.year_month())
      lines.push("Waiting for a connection: {count.with_noun("report", "reports")}, from {month}.")
    }
  } else {
    lines.push("Not heard from the depot yet, so what's coming is unknown.")
  }

  if not book.unsent.is_empty() {
    lines.push("Waiting for a connection: {unsent_orders(book.unsent)}.")
  }

  if book.unconfirmed is some(order) {
    lines.push("Order {order.number} may not have reached the depot. It's counted as coming.")
  }

  lines + messages(checks.for_status(stocks, placed, today))
}

pub fn status(stocks: [Stock], book: Ledger, codes: Codes, today: Date, road: Road) -> Text {
  placed = match_orders(codes, book.sent_orders(), stocks)
  var sections: List<Text> = [outlook(stocks, placed, road)]
  if deliveries(stocks, placed, road) is some(section) { sections.push(section) }
  sections.push(reminders(stocks, book, placed, today).join("\n"))
  sections.join("\n\n")
}

pub fn plan_text(plan: Plan, stocks: [Stock]) -> Text {
  var lines: List<Text> = [
    "An order placed on {plan.today} arrives on {date_text(plan.period.first)} "
      + "and has to last through {date_text(plan.period.last)}.",
    if plan.items.is_empty() {
      "Nothing needs ordering."
    } else {
      order_lines(plan.items, our_names(stocks))
    },
  ]
  if plan.deadline is some(deadline) {
    lines.push(
      "Order and sync by {date_text(deadline.order_by)} "
        + "to beat the road closing on {date_text(deadline.closes)}."
    )
  }

  for shortage in plan.shortages {
    days = "from {date_text(shortage.first)} to {date_text(shortage.last)}"
    lines.push("{shortage.name} will be short {days}: borrow {shortage.to_borrow}.")
  }

  if plan.shortages.is_empty() { lines.push("Nothing will run short.") }
  (lines + messages(checks.for_order(stocks))).join("\n")
}
