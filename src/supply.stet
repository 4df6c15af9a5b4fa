// Follows an item's stock from today, as it's used, expires and is delivered. Stock is counted in
// thirtieths of a unit, so that a day's use is exactly `monthly_use` of them.
part proofs/supply

import time { epoch_day }
import ./forecast { days_in_month, expected_use }
import ./items { Stock }
import ./orders { Delivery }
import ./shelf { good_on }

// One day, in thirtieths. What's available includes that day's deliveries, and is before its use.
pub data Level { available: Int, unmet: Size }

// Every day from today through `last`.
pub fn levels(stock: Stock, coming: [Delivery], last: Int) -> List<Level> {
  spec first = epoch_day(stock.history.today)
  require stock.history.today.day_number() <= last
  claim result.size == last + 1 - first
  claim every passed, level in result {
    level.available == available_on(stock, coming, first + passed)
      and level.unmet == unmet_on(stock, coming, first + passed)
  }

  history = stock.history
  daily_use = forecast.monthly_use(stock)
  var left = history.shelf.available(history.today) * days_in_month
  var days = List<Level>(), delivered = 0
  for day in history.today.day_number()..last + 1 {
    invariant days.size == day - first and delivered == delivered_in(coming, first, day - 1)
    invariant left
      == if day == first {
        30 * good_on(history.shelf.lots, day)
      } else {
        max(available_on(stock, coming, day - 1) - daily_use, 0)
      }

    arriving = coming.sum(delivery => if delivery.day == day { delivery.units } else { 0 })
    delivered += arriving

    // What expires soonest was used first, so what's left is the stock that keeps longest.
    unexpired = history.shelf.good_on_day(day) + delivered
    available = min(left + arriving * days_in_month, unexpired * days_in_month)
    prove available == available_on(stock, coming, day) by {
      if day > first { longest_keeping_is_left(stock, coming, day - 1, day) }
    }

    days.push(Level { available, unmet: max(daily_use - available, 0) })
    left = max(available - daily_use, 0)
  }

  days
}

// ## The days ahead, in the words of the claims

pub spec fn available_on(stock: Stock, coming: [Delivery], day: Int) -> Int {
  still_good(stock, coming, day, day)
}

// A day is short if this is above 0.
pub spec fn unmet_on(stock: Stock, coming: [Delivery], day: Int) -> Int {
  max(expected_use(stock) - available_on(stock, coming, day), 0)
}

pub spec fn unmet_in(stock: Stock, coming: [Delivery], first: Int, last: Int) -> Int {
  range_list(first, last + 1).sum(day => unmet_on(stock, coming, day))
}

// Of the thirtieths that are there before `day`'s use, those that won't have expired by `later`.
// Each day's use reaches them only when all that expires sooner has gone.
spec fn still_good(stock: Stock, coming: [Delivery], day: Int, later: Int) -> Int {
  decreases day - epoch_day(stock.history.today)
  claim result >= 0

  kept = if day <= epoch_day(stock.history.today) {
    30 * good_on(stock.history.shelf.lots, later)
  } else {
    unused = max(still_good(stock, coming, day - 1, day - 1) - expected_use(stock), 0)
    min(still_good(stock, coming, day - 1, later), unused)
  }

  kept + 30 * delivered_in(coming, day, day)
}

pub spec fn delivered_in(coming: [Delivery], first: Int, last: Int) -> Int {
  coming.sum(delivery => if first <= delivery.day <= last { delivery.units } else { 0 })
}
