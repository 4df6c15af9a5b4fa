// What a stock card's rows mean, for claims to compare the code with. None of this runs, and it
// shares nothing with the code that replays a card. Days count from 1970, as `epoch_day` does.
part proofs/card_spec

import time { Date, epoch_day }
import ./card { Entry, OrderNumber }
import ./shelf { Expiry, before_any_date, if_good, last_good_day }

// ## The shelf

// Of the units that these rows leave on the shelf, those that won't have expired by this day.
pub spec fn left_good(rows: [Entry], day: Int) -> Int {
  row = rows.last() else return 0
  earlier = rows[..rows.size - 1]
  had = left_good(earlier, day)
  match row.event {
    :received(expiry, _) | :donated(expiry) => had + if_good(expiry, day, row.quantity)
    :issued(some(expiry)) | :discarded(expiry) => had - if_good(expiry, day, row.quantity)
    :issued(none) => if day <= epoch_day(row.date) {
      had - row.quantity
    } else {
      min(had, left_good(earlier, epoch_day(row.date)) - row.quantity)
    }
    :counted(expiry) => {
      last = last_good_day(expiry)
      in_lot = left_good(earlier, last) - left_good(earlier, last + 1)
      had + if_good(expiry, day, row.quantity - in_lot)
    }
    :missing(_) => had
  }
}

// All that these rows leave on the shelf, expired or not.
pub spec fn left_on_hand(rows: [Entry]) -> Int { left_good(rows, before_any_date) }

// Whether the earlier rows leave all that this one takes.
pub spec fn can_take(earlier: [Entry], row: Entry) -> Bool {
  match row.event {
    :issued(some(expiry)) | :discarded(expiry) => {
      last = last_good_day(expiry)
      row.quantity <= left_good(earlier, last) - left_good(earlier, last + 1)
    }
    :issued(none) => row.quantity <= left_good(earlier, epoch_day(row.date))
    :received(_, _) | :donated(_) | :counted(_) | :missing(_) => true
  }
}

pub spec fn left_in_lot(rows: [Entry], last_day: Date) -> Int {
  left_good(rows, epoch_day(last_day)) - left_good(rows, epoch_day(last_day) + 1)
}

pub spec fn is_counted_on(card: [Entry], date: Date, expiry: Expiry) -> Bool {
  any row in card { row.date == date and row.event == :counted(expiry) }
}

// Whether this row counts a lot that the earlier rows leave empty, while they leave stock in
// another lot of the same month that the card doesn't count on that day.
pub spec fn may_count_twice(card: [Entry], earlier: [Entry], row: Entry) -> Bool {
  :counted(:last_day(own)) = row.event else return false
  left_in_lot(earlier, own) == 0 and any other: Date {
    other.year == own.year
      and other.month == own.month
      and left_in_lot(earlier, other) > 0
      and not is_counted_on(card, row.date, :last_day(other))
  }
}

// ## What came and went

pub spec fn received_in(rows: [Entry]) -> Int {
  rows.sum(row => if row.event is :received(_, _) | :donated(_) { row.quantity } else { 0 })
}

pub spec fn issued_in(rows: [Entry]) -> Int {
  rows.sum(row => if row.event is :issued(_) { row.quantity } else { 0 })
}

pub spec fn discarded_in(rows: [Entry]) -> Int {
  rows.sum(row => if row.event is :discarded(_) { row.quantity } else { 0 })
}

// The units of an order that have arrived or been given up as missing, in any number of rows.
pub spec fn settled_units(rows: [Entry], order: OrderNumber) -> Int {
  rows.sum(row => match row.event {
    :received(_, number) | :missing(number) if number == order => row.quantity
    else => 0
  })
}

pub spec fn arrived_units(rows: [Entry], order: OrderNumber) -> Int {
  rows.sum(row => if row.event is :received(_, number) and number == order {
    row.quantity
  } else {
    0
  })
}

// ## The card over time

pub spec fn rows_through(card: [Entry], day: Int) -> [Entry] {
  card.filter(row => epoch_day(row.date) <= day)
}

pub spec fn rows_between(card: [Entry], first: Int, last: Int) -> [Entry] {
  card.filter(row => first <= epoch_day(row.date) <= last)
}

// What's on the shelf at the end of a day, expired or not.
pub spec fn on_hand_at(card: [Entry], day: Int) -> Int { left_on_hand(rows_through(card, day)) }

// What's on the shelf at the end of a day, and hasn't expired.
pub spec fn available_at(card: [Entry], day: Int) -> Int { left_good(rows_through(card, day), day) }

pub spec fn issued_in_30_days(card: [Entry], last: Int) -> Int {
  issued_in(rows_between(card, last - 29, last))
}

// ## Days in stock

pub spec fn issued_on(card: [Entry], day: Int) -> Int { issued_in(rows_between(card, day, day)) }

// The day on which the last unit was issued still counts.
pub spec fn is_in_stock(card: [Entry], day: Int) -> Bool {
  available_at(card, day) > 0 or issued_on(card, day) > 0
}

pub spec fn issued_expired_in(rows: [Entry]) -> Int {
  rows.sum(row => match row.event {
    :issued(some(expiry)) if last_good_day(expiry) < epoch_day(row.date) => row.quantity
    else => 0
  })
}

// The same as being in stock, except that issuing expired stock doesn't count.
pub spec fn has_good_stock(card: [Entry], day: Int) -> Bool {
  available_at(card, day) > 0
    or issued_on(card, day) > issued_expired_in(rows_between(card, day, day))
}

// The days before a card began aren't known to have been empty.
pub spec fn is_empty_day(card: [Entry], day: Int) -> Bool {
  rows_through(card, day).size > 0 and not is_in_stock(card, day)
}

pub spec fn empty_days_between(card: [Entry], first: Int, last: Int) -> Int {
  opaque
  range_list(first, last + 1).count(day => is_empty_day(card, day))
}

pub spec fn empty_days_through(card: [Entry], day: Int) -> Int {
  empty_days_between(card, before_any_date, day)
}

// What was issued on each day in stock before today, oldest first.
pub spec fn daily_use(card: [Entry], today: Int) -> [Int] {
  opaque
  range_list(before_any_date, today)
    .filter(day => is_in_stock(card, day))
    .map(day => issued_on(card, day))
}

// The same, for only the days with good stock.
pub spec fn daily_good_use(card: [Entry], today: Int) -> [Int] {
  opaque
  range_list(before_any_date, today)
    .filter(day => has_good_stock(card, day))
    .map(day => issued_on(card, day))
}
