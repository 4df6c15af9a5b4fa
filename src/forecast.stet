// Estimates how fast an item is used, and how far the stock on its shelf will go.
import time { Date }
import ./history { History }
import ./shelf { Shelf, unexpired_units }

const days_in_month = 30
const sample_days = 90

// One busy day on a new card would otherwise pass for thirty.
const fewest_sample_days = 7

const outlook_months = 12

// Averages the latest days in stock, however long ago they were, so an item that has been out for
// months is still known to be needed.
pub fn monthly_use(history: History) -> Size {
  sample = history.issued_while_stocked.last_items(sample_days)
  (sample.sum() * days_in_month).ceil_div(max(sample.size, fewest_sample_days))
}

// How much of the shelf will be used before it expires, in the given months from today. The answer
// is in thirtieths of a unit, so that a day's use is exactly `monthly_use` of them.
fn usable_thirtieths(shelf: Shelf, today: Date, monthly_use: Size, months: Size) -> Int {
  claim 0 <= result <= unexpired_units(shelf.lots, today) * days_in_month

  days = months * days_in_month
  var used = 0
  for at, lot in shelf.lots {
    invariant 0 <= used <= unexpired_units(shelf.lots[..at], today) * days_in_month

    if not lot.expiry.is_good_on(today) { continue }
    good_days = match lot.expiry {
      :never_expires => days
      :last_day(last) => min(days, time.days_between(today, last) + 1)
    }

    used = min(used + lot.units * days_in_month, monthly_use * good_days)
  }

  used
}

// The units on the shelf that will be used within `months`, before they expire.
pub fn usable(shelf: Shelf, today: Date, monthly_use: Size, months: Size) -> Int {
  claim 0 <= result <= unexpired_units(shelf.lots, today)

  usable_thirtieths(shelf, today, monthly_use, months) / days_in_month
}

// The full days that the shelf lasts if nothing arrives, or none if that's a year or more.
pub fn days_left(shelf: Shelf, today: Date, monthly_use: Size) -> Int? {
  days = if monthly_use > 0 {
    usable_thirtieths(shelf, today, monthly_use, outlook_months) / monthly_use
  } else {
    // What isn't used lasts until its last lot expires.
    latest = shelf.lots.last() else return 0
    :last_day(last) = latest.expiry else return none
    max(time.days_between(today, last) + 1, 0)
  }

  if days < outlook_months * days_in_month { days } else { none }
}
