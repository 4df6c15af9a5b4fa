import ./samples { date, glove_order, order_of }

fn account_with(take orders: List<Order>) -> Account {
  first_month = YearMonth { year: 2026, month: 12 }
  Account { today: date("2027-01-05"), first_month, last_report: none, orders }
}

test "an order in doubt counts once when the depot turns out to have it" {
  var book = Ledger { unconfirmed: glove_order(1, 9, none, 0) }
  book.learn(account_with([glove_order(1, 9, 6, 0)]), date("2027-01-05"))
  expect book.sent_orders() == [glove_order(1, 9, 6, 0)] and book.unsent.is_empty()
}

test "an order in doubt that the depot doesn't have goes back in the queue, one for each day" {
  lost = glove_order(2, 9, none, 0)
  same_day = Unsent { date: lost.date, items: Map() }
  later = Unsent { date: date("2026-12-20"), items: Map() }
  var book = Ledger { unconfirmed: lost, unsent: [same_day, later] }
  book.learn(account_with([glove_order(1, 3, 3, 3)]), date("2027-01-05"))
  expect book.sent_orders() == [glove_order(1, 3, 3, 3)]
  expect book.unsent == [Unsent { date: lost.date, items: lost.items }, later]
}

test "a lost order is noticed among others, and nothing is learned" {
  known = Ledger { orders: [glove_order(1, 3, 3, 3), glove_order(2, 4, none, 0)] }
  var book = copy known
  account = account_with([glove_order(each(1, 2), 3, 3, 3), glove_order(3, 4, none, 0)])
  expect book.learn(account, date("2027-01-05")) fails failure.Failure { cause: :bad_reply, .. }
  expect book == known
}

// Each line is a name, its pack size and its packs.
fn asking_for(lines: [(Text, Int, Int)]) -> List<(Text, Line)> {
  lines.map(((name, pack_size, requested)) => (name, Line { pack_size, requested }))
}

test "a confirmed order is known by its date and its lines' packs, under whatever names" {
  (day, lines, is_same): (Str, List<(Text, Int, Int)>, Bool) = each(
    ("2026-12-01", [("MS3", 10, 3), ("MS2", 100, 8), ("MS1", 100, 8)], true),
    ("2026-12-01", [("a", 10, 3), ("b", 100, 8), ("c", 100, 8)], true),
    ("2026-12-02", [("a", 100, 8), ("b", 100, 8), ("c", 10, 3)], false),
    ("2026-12-01", [("a", 100, 8), ("b", 100, 7), ("c", 10, 3)], false),
    ("2026-12-01", [("a", 100, 8), ("b", 50, 16), ("c", 10, 3)], false),
    ("2026-12-01", [("a", 100, 8), ("b", 100, 3), ("c", 10, 8)], false),
    ("2026-12-01", [("a", 100, 8), ("b", 10, 3), ("c", 10, 3)], false),
    ("2026-12-01", [("a", 100, 8), ("c", 10, 3)], false),
    ("2026-12-01", [("a", 100, 8), ("b", 100, 8), ("c", 10, 3), ("d", 10, 3)], false),
  )
  known = order_of(1, "2026-12-01", asking_for([("a", 100, 8), ("b", 100, 8), ("c", 10, 3)]))
  var book = Ledger { orders: [known] }
  book.learn(account_with([order_of(1, day, asking_for(lines))]), date("2027-01-05")) catch _ {}
  expect (book.contact is not none) == is_same
}
