// Lemmas for the claims in history.stet.
part of history

// Restates what one more row does, in the words that Shelf's claims use.
proof fn one_more_row(lots: [Lot], rows: [Entry], row: Entry) {
  require every day: Int { good_on(lots, day) == left_good(rows, day) }
  claim every day: Int { left_good(rows + [row], day) == good_after(lots, row, day) }
  claim can_take(rows, row) == match row.event {
    :issued(some(expiry)) | :discarded(expiry) => row.quantity <= in_lot(lots, expiry)
    :issued(none) => row.quantity <= good_on(lots, epoch_day(row.date))
    else => true
  }
}

spec fn good_after(lots: [Lot], row: Entry, day: Int) -> Int {
  had = good_on(lots, day)
  match row.event {
    :received(expiry, _) | :donated(expiry) => had + if_good(expiry, day, row.quantity)
    :issued(some(expiry)) | :discarded(expiry) => had - if_good(expiry, day, row.quantity)
    :issued(none) => after_issue(lots, epoch_day(row.date), row.quantity, day)
    :counted(expiry) => had + if_good(expiry, day, row.quantity - in_lot(lots, expiry))
    :missing(_) => had
  }
}

proof fn all_rows_count(card: [Entry], day: Int) {
  require every row in card { epoch_day(row.date) <= day }
  claim rows_through(card, day) == card
}

// One of today's rows changes nothing that was recorded of earlier days.
proof fn records_stand(days: [Day], card: [Entry], row: Entry) {
  spec today = epoch_day(row.date)

  require every at, record in days { is_end_of(record, card, today - days.size + at) }

  claim every at, record in days { is_end_of(record, card + [row], today - days.size + at) } by {
    same_empty_days(card, card + [row], today, today - days.size + at)
  }

  claim empty_days_through(card + [row], today - 1) == empty_days_through(card, today - 1) by {
    same_empty_days(card, card + [row], today, today - 1)
  }

  claim daily_use(card + [row], today) == daily_use(card, today) by {
    same_use(card, card + [row], today, today)
  }

  claim daily_good_use(card + [row], today) == daily_good_use(card, today)
}
