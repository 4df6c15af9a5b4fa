// Lemmas about the days ahead, for the claims in supply.stet and request.stet.
part of supply

// What's available says how much is left of every lot.
proof fn longest_keeping_is_left(stock: Stock, coming: [Delivery], day: Int, later: Int) {
  spec today = epoch_day(stock.history.today)
  spec lots = stock.history.shelf.lots

  require today <= day <= later and expected_use(stock) >= 0
  decreases day - today

  claim still_good(stock, coming, day, later) == min(
    available_on(stock, coming, day),
    30 * (good_on(lots, later) + delivered_in(coming, today, day)),
  )

  if day > today {
    longest_keeping_is_left(stock, coming, day - 1, later)
    longest_keeping_is_left(stock, coming, day - 1, day)
    prove delivered_in(coming, today, day)
      == delivered_in(coming, today, day - 1) + delivered_in(coming, day, day)
  }
}

// One more delivery is drawn on only for use that would have been unmet.
pub proof fn extra_is_used_last(
  stock: Stock,
  coming: [Delivery],
  extra: Delivery,
  day: Int,
  later: Int,
) {
  spec today = epoch_day(stock.history.today)

  require today <= day and today <= extra.day
  decreases day - today

  claim still_good(stock, coming + [extra], day, later)
    == still_good(stock, coming, day, later)
      + if day < extra.day {
        0
      } else {
        max(30 * extra.units - unmet_in(stock, coming, extra.day, day - 1), 0)
      }

  if day > today {
    extra_is_used_last(stock, coming, extra, day - 1, later)
    extra_is_used_last(stock, coming, extra, day - 1, day - 1)
  }
}

pub proof fn extra_meets_the_unmet(stock: Stock, coming: [Delivery], extra: Delivery, last: Int) {
  require epoch_day(stock.history.today) <= extra.day <= last + 1
  decreases last + 1 - extra.day
  claim (every day in extra.day..=last { unmet_on(stock, coming + [extra], day) == 0 })
    == (30 * extra.units >= unmet_in(stock, coming, extra.day, last))

  if last >= extra.day {
    extra_meets_the_unmet(stock, coming, extra, last - 1)
    extra_is_used_last(stock, coming, extra, last, last)
  }
}

// Use is met only from the deliveries and the stock that's good today.
pub proof fn use_comes_from_good_stock(stock: Stock, coming: [Delivery], first: Int, day: Int) {
  spec today = epoch_day(stock.history.today)
  spec met = expected_use(stock) * max(day - first, 0) - unmet_in(stock, coming, first, day - 1)

  require today <= first and today <= day and expected_use(stock) >= 0
  decreases day - today

  claim met >= 0
  claim met + available_on(stock, coming, day)
    <= 30 * (good_on(stock.history.shelf.lots, today) + delivered_in(coming, today, day))

  if day > today {
    use_comes_from_good_stock(stock, coming, first, day - 1)
    prove delivered_in(coming, today, day)
      == delivered_in(coming, today, day - 1) + delivered_in(coming, day, day)
  }
}

pub proof fn levels_add_up(stock: Stock, coming: [Delivery], days: [Level], start: Int, end: Int) {
  spec today = epoch_day(stock.history.today)

  require 0 <= start <= end <= days.size
  require every passed, level in days { level.unmet == unmet_on(stock, coming, today + passed) }
  decreases end

  claim days[start..end].sum(day => day.unmet)
    == unmet_in(stock, coming, today + start, today + end - 1)

  if start < end { levels_add_up(stock, coming, days, start, end - 1) }
}

// With no later deliveries, what it takes to get through some days and still have `spare`.
pub proof fn all_here_today(stock: Stock, coming: [Delivery], days: Int, spare: Int) {
  spec today = epoch_day(stock.history.today)
  spec extra = coming.sum(delivery => delivery.units)

  require days >= 0 and expected_use(stock) >= 0 and spare >= 0
  require every delivery in coming { delivery.day == today }
  decreases days

  claim (available_on(stock, coming, today + days) >= spare
      and every day in today..today + days { unmet_on(stock, coming, day) == 0 })
    == every passed in 0..=days {
      (good_on(stock.history.shelf.lots, today + passed) + extra) * 30
        >= expected_use(stock) * (days - passed) + spare
    }

  if days > 0 {
    all_here_today(stock, coming, days - 1, spare + expected_use(stock))
    longest_keeping_is_left(stock, coming, today + days - 1, today + days)
    prove delivered_in(coming, today + days, today + days) == 0
  }
}
