// Files a clinic's stock reports and supply orders with its depot. It's run in the clinic's folder.
import cli
import io
import system
import time { Date }
import zone
import ./clinic
import ./codes { Codes }
import ./depot { Depot }
import ./failure
import ./items { Stock }
import ./ledger { Unsent }
import ./matching { match_orders }
import ./orders { leave_nothing_out }
import ./plan
import ./request
import ./road { Road }
import ./summary
import ./sync

// Files a clinic's stock reports and supply orders. Run it in the folder that has items.csv.
data Options { command: Command }

type Command =
  | status             // show what's coming, and what may run out first
  | plan(date: Date?)  // show the order and what to borrow, as of today or an earlier date
  | order              // queue an order, which needs no connection
  | sync               // file overdue reports, and then one current order

Options is cli.Cli { command as "COMMAND" }

// Reports and orders leave only through the two functions whose claims say what may be sent.
claim never uses Depot.file_report except [sync.file_reports]
claim never uses Depot.place_order except [sync.place_order]
claim never uses network except [Depot.account, Depot.file_report, Depot.place_order]

// Only a late order's rest is worked out without the check for lines that are no item's.
claim never uses request.lines except [request.checked_lines, sync.queue_rest]

fn local_date() -> Date {
  here = zone.local(system.time_zone()) catch e { fail failure.of(:bad_setting, "{e}") }
  here.to_local(Clock.now()).date
}

fn queue_order(stocks: [Stock], codes: Codes, today: Date, road: Road) {
  // It allows for an order whose reply was lost, as well as those that the depot is known to have.
  claim before request.lines(_, placed, _) {
    last ledger.load returned saved
      and identical(placed, match_orders(codes, saved.sent_orders(), stocks)[..])
  }

  claim before request.lines(counted, _, route) { identical(counted, stocks) and route == road }
  claim before request.lines(_, placed, _) { leave_nothing_out(placed, today) }

  var book = ledger.load()
  placed = match_orders(codes, book.sent_orders(), stocks)
  items = request.checked_lines(stocks, placed, today, road)
  if not items.is_empty() {
    book.unsent.retain(unsent => unsent.date != today)
    book.unsent.push(Unsent { date: today, items })
    ledger.save(book)
  }

  Console.print(summary.queued_text(items, stocks))
}

fn show_plan(stocks: [Stock], codes: Codes, today: Date, road: Road, cutoff: Date?) {
  // With no date, it starts from the same orders as `queue_order` does.
  claim before plan.make(_, counted, _, _) {
    cutoff is not none
      or (last ledger.load returned saved
        and identical(counted, match_orders(codes, saved.sent_orders(), stocks)[..]))
  }

  claim before plan.make(counted, _, date, route) {
    identical(counted, stocks) and date == today and route == road
  }

  claim never uses network
  claim never uses files except [files.read]

  var placed = match_orders(codes, ledger.load().sent_orders(), stocks)
  if cutoff is some(date) { placed.retain(one => one.order.date <= date) }
  Console.print(summary.plan_text(plan.make(stocks, placed, today, road), stocks))
}

fn run(command: Command) {
  now = local_date()
  cutoff = if command is :plan(date) { date } else { none }
  today = cutoff else now
  if today > now {
    fail failure.of(:bad_setting, "{today} is after today, {now}")
  }

  stocks = clinic.read_stock(today, cutoff)
  road = clinic.read_road()
  match command {
    :status => Console.print(summary.status(stocks, ledger.load(), codes.load(), today, road))
    :plan(_) => show_plan(stocks, codes.load(), today, road, cutoff)
    :order => {
      _lock = ledger.lock()
      queue_order(stocks, codes.load(), today, road)
    }
    :sync => {
      depot = depot.from_settings()
      _lock = ledger.lock()
      var known = codes.load()
      book = sync.run(depot, stocks, today, road, edit known)
      if book.unsent.is_empty() { Console.print("The depot is up to date.") }
      Console.print("\n{summary.status(stocks, book, known, today, road)}")
    }
  }
}

fn main() -> u8 {
  options = cli.read<Options>("requisition") catch e { return cli.report(e) }
  run(options.command) catch e {
    return io.report(e.cause.exit_code, "requisition: {system.unquoted_line(e.message)}")
  }

  0
}
