// Estimates how fast an item is used, and how far the stock on its shelf will go.
import time { Date, epoch_day }
import ./card { Entry }
import ./card_spec { daily_good_use, daily_use, issued_in_30_days }
import ./history { History }
import ./items { Stock }
import ./shelf { Lot, Shelf, good_on, last_good_day, unexpired_units }

pub const days_in_month = 30
const sample_days = 90

// One busy day on a new card would otherwise pass for thirty.
const fewest_sample_days = 7

// An estimate is doubtful above this many times the most that was issued in any 30 days.
const doubtful_multiple = 5

const outlook_days = 360

// Averages the latest of these days, however long ago they were, so an item that has been out for
// months is still known to be needed.
fn monthly_average(issued_each_day: [Int]) -> Size {
  claim result == monthly_rate(issued_each_day)

  sample = issued_each_day.last_items(sample_days)
  (sample.sum() * days_in_month).ceil_div(max(sample.size, fewest_sample_days))
}

// Expired stock is eked out, so its issues can show a need, but not that the need has fallen.
fn estimate_use(history: History) -> Size {
  claim result == estimate(history.card, epoch_day(history.today))

  max(monthly_average(history.issued_while_good), monthly_average(history.issued_while_stocked))
}

pub fn monthly_use(stock: Stock) -> Size {
  claim result == expected_use(stock)

  stock.item.monthly_use else estimate_use(stock.history)
}

// Stock that's handed over as it comes leaves so few days in stock that the estimate runs away. An
// item that's really short looks the same, so a person has to decide.
pub fn doubtful_estimate(stock: Stock) -> Size? {
  claim (result is not none) == rests_on_doubt(stock)

  if stock.item.monthly_use is not none { return none }
  estimated = estimate_use(stock.history)
  if estimated <= doubtful_multiple * stock.history.most_issued_in_30_days() { return none }
  estimated
}

// Such an item would never be ordered, and while it's out its card can't show that it's needed.
pub fn is_out_with_no_use(stock: Stock) -> Bool {
  history = stock.history
  history.shelf.available(history.today) == 0
    and stock.item.monthly_use is none
    and (stock.item.minimum else 0) == 0
    and estimate_use(history) == 0
}

// How much of the shelf will be used before it expires, in the outlook's days from today. The
// answer is in thirtieths of a unit, so that a day's use is exactly `monthly_use` of them.
fn usable_thirtieths(shelf: Shelf, today: Date, monthly_use: Size) -> Int {
  claim 0 <= result <= unexpired_units(shelf.lots, today) * days_in_month

  // It's the tightest of the limits that the period's days set.
  claim result <= monthly_use * 360
  claim every passed in 0..360 { result <= use_limit(shelf.lots, today, monthly_use, passed) }

  claim result == monthly_use * 360
    or any passed in 0..360 { result == use_limit(shelf.lots, today, monthly_use, passed) }

  var used = 0
  spec var tightest = 0  // the days until the latest lot that can't all be used has expired
  for at, lot in shelf.lots {
    invariant 0 <= used <= unexpired_units(shelf.lots[..at], today) * days_in_month
    invariant used <= monthly_use * outlook_days
    invariant every passed in 0..outlook_days {
      used <= use_limit(shelf.lots[..at], today, monthly_use, passed)
    }

    invariant 0 <= tightest <= outlook_days
    invariant used
      == if tightest == outlook_days {
        monthly_use * outlook_days
      } else {
        use_limit(shelf.lots[..at], today, monthly_use, tightest)
      }

    invariant tightest == 0 or every i in at..shelf.lots.size {
      epoch_day(today) + tightest <= last_good_day(shelf.lots[i].expiry)
    }

    if not lot.expiry.is_good_on(today) { continue }
    good_days = match lot.expiry {
      :never_expires => outlook_days
      :last_day(last) => min(outlook_days, time.days_between(today, last) + 1)
    }

    spec tightest = if used + lot.units * 30 > monthly_use * good_days {
      good_days
    } else {
      tightest
    }

    used = min(used + lot.units * days_in_month, monthly_use * good_days)
  }

  used
}

// The full days that the shelf lasts if nothing arrives, or none if that's a year or more.
pub fn days_left(shelf: Shelf, today: Date, monthly_use: Size) -> Int? {
  claim if monthly_use > 0 {
    lasts(shelf.lots, 0, today, monthly_use, result else 360)
      and if result is some(days) {
        0 <= days < 360 and not lasts(shelf.lots, 0, today, monthly_use, days + 1)
      }
  }

  days = if monthly_use > 0 {
    usable_thirtieths(shelf, today, monthly_use) / monthly_use
  } else {
    // What isn't used lasts until its last lot expires.
    latest = shelf.lots.last() else return 0
    :last_day(last) = latest.expiry else return none
    max(time.days_between(today, last) + 1, 0)
  }

  if days < outlook_days { days } else { none }
}

// ## Use, and how long stock lasts, in the words of the claims

pub spec fn expected_use(stock: Stock) -> Int { stock.item.monthly_use else estimated_use(stock) }

pub spec fn estimated_use(stock: Stock) -> Int {
  estimate(stock.history.card, epoch_day(stock.history.today))
}

// No figure is given, and the estimate is over five times what was issued in any 30 days before
// today.
pub spec fn rests_on_doubt(stock: Stock) -> Bool {
  stock.item.monthly_use is none and every last: Int {
    if last < epoch_day(stock.history.today) {
      estimated_use(stock) > 5 * issued_in_30_days(stock.history.card, last)
    }
  }
}

spec fn estimate(card: [Entry], today: Int) -> Int {
  max(monthly_rate(daily_good_use(card, today)), monthly_rate(daily_use(card, today)))
}

// Thirty days at the rate of the latest 90, rounded up. Fewer than 7 count as 7.
spec fn monthly_rate(days: [Int]) -> Int {
  latest = days[max(days.size - 90, 0)..]
  (latest.sum() * 30).ceil_div(max(latest.size, 7))
}

// Whether the lots, with `extra` units that keep, meet every day's use for so many days from today.
// On each of those days, what's still good has to be enough for all the days that are left.
pub spec fn lasts(lots: [Lot], extra: Int, today: Date, monthly_use: Int, days: Int) -> Bool {
  every passed in 0..days {
    (good_on(lots, epoch_day(today) + passed) + extra) * 30 >= monthly_use * (days - passed)
  }
}

// No more thirtieths can be used than the first days' use, and then all that's still good.
spec fn use_limit(lots: [Lot], today: Date, monthly_use: Int, passed: Int) -> Int {
  monthly_use * passed + good_on(lots, epoch_day(today) + passed) * 30
}
