// Brings the depot up to date. The depot's records decide what's left to do, so a run that was cut
// short anywhere can simply be run again.
import time { Date }
import ./depot { Account, Depot }
import ./failure
import ./items { Stock }
import ./ledger { Ledger }
import ./report { DroppedItem, follows }

// A clock that has jumped ahead would file reports for months that haven't happened, for good. A
// day is allowed for midnight and time zones.
fn check_clock(today: Date, account: Account) {
  if time.days_between(today, account.today).abs() > 1 {
    fail failure.of(
      :bad_setting,
      "this computer's date is {today} but the depot's is {account.today}, so check the clock",
    )
  }
}

fn file_reports(depot: Depot, stocks: [Stock], today: Date, edit account: Account) {
  // Each report that's sent carries on from the one that the depot last said it holds.
  claim before Depot.file_report(_, sent) {
    if Depot.file_report called {
      last Depot.file_report returned held and follows(held, sent)
    } else {
      if (old account).last_report is some(held) {
        follows(held, sent)
      } else {
        sent.month == (old account).first_month
      }
    }
  }

  loop {
    invariant account.first_month == (old account).first_month
    invariant if Depot.file_report called {
      last Depot.file_report returned held and identical(account.last_report, some(held))
    } else {
      identical(account.last_report, (old account).last_report)
    }

    due = report.next(
      stocks,
      account.last_report,
      account.first_month,
      min(today, account.today),
    ) catch DroppedItem { code, closing } {
      message = "items.csv has to list {code}, since its last report closed with {closing}"
      fail failure.of(:bad_file, message)
    }

    next = due else return
    account.last_report = depot.file_report(next)
    Console.print("Filed the report for {next.month}.")
  }
}

// Returns the ledger as it was left.
pub fn run(stocks: [Stock], today: Date) -> Ledger {
  depot = depot.from_settings()
  _lock = ledger.lock()
  var book = ledger.load()
  var account = depot.account()
  check_clock(today, account)

  // What was learned is kept even if the connection drops, for `status` to show.
  file_reports(depot, stocks, today, edit account) catch e {
    book.account = account
    ledger.save(book)
    fail e
  }

  book.account = account
  ledger.save(book)
  book
}
