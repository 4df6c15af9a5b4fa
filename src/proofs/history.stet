// Lemmas for the claims in history.stet.
part of history

// Restates what one more row does, in the words that Shelf's claims use.
proof fn one_more_row(lots: [Lot], rows: [Entry], row: Entry) {
  require every day: Int { good_on(lots, day) == left_good(rows, day) }
  claim every day: Int { left_good(rows + [row], day) == good_after(lots, row, day) }
  claim can_take(rows, row) == match row.event {
    :issued(some(expiry)) | :discarded(expiry) => row.quantity <= in_lot(lots, expiry)
    :issued(none) => row.quantity <= good_on(lots, epoch_day(row.date))
    else => true
  }
}

spec fn good_after(lots: [Lot], row: Entry, day: Int) -> Int {
  had = good_on(lots, day)
  match row.event {
    :received(expiry, _) | :donated(expiry) => had + if_good(expiry, day, row.quantity)
    :issued(some(expiry)) | :discarded(expiry) => had - if_good(expiry, day, row.quantity)
    :issued(none) => after_issue(lots, epoch_day(row.date), row.quantity, day)
    :counted(expiry) => had + if_good(expiry, day, row.quantity - in_lot(lots, expiry))
    :missing(_) => had
  }
}

proof fn earlier_days_stand(card: [Entry], row: Entry) {
  claim every day: Int {
    day >= epoch_day(row.date) or rows_through(card + [row], day) == rows_through(card, day)
  }
}

proof fn all_rows_count(card: [Entry], day: Int) {
  require every row in card { epoch_day(row.date) <= day }
  claim rows_through(card, day) == card
}
