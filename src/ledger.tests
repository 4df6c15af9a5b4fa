import ./samples { date, glove_order }

fn account_with(take orders: List<Order>) -> Account {
  first_month = YearMonth { year: 2026, month: 12 }
  Account { today: date("2027-01-05"), first_month, last_report: none, orders }
}

test "an order in doubt counts once when the depot turns out to have it" {
  var book = Ledger { unconfirmed: glove_order(1, 9, none, 0) }
  book.learn(account_with([glove_order(1, 9, 6, 0)]), date("2027-01-05"))
  expect book.placed() == [glove_order(1, 9, 6, 0)] and book.unsent.is_empty()
}

test "an order in doubt that the depot doesn't have goes back in the queue, one for each day" {
  lost = glove_order(2, 9, none, 0)
  same_day = Unsent { date: lost.date, items: Map() }
  later = Unsent { date: date("2026-12-20"), items: Map() }
  var book = Ledger { unconfirmed: lost, unsent: [same_day, later] }
  book.learn(account_with([glove_order(1, 3, 3, 3)]), date("2027-01-05"))
  expect book.placed() == [glove_order(1, 3, 3, 3)]
  expect book.unsent == [Unsent { date: lost.date, items: lost.items }, later]
}

test "a lost order is noticed among others, and nothing is learned" {
  known = Ledger { orders: [glove_order(1, 3, 3, 3), glove_order(2, 4, none, 0)] }
  var book = copy known
  account = account_with([glove_order(each(1, 2), 3, 3, 3), glove_order(3, 4, none, 0)])
  expect book.learn(account, date("2027-01-05")) fails failure.Failure { cause: :bad_reply, .. }
  expect book == known
}
