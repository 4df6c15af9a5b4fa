// Decides what to ask the depot for today.
part proofs/request

import time { Date, epoch_day }
import ./card_spec {
  all_use_is_good, empty_days_add_no_use, expired_days_add_no_good_use, has_good_stock, is_in_stock,
  rows_through,
}
import ./checks { Check }
import ./failure
import ./forecast { days_in_month, estimated_use, expected_use, lasts, rests_on_doubt }
import ./items { PackSize, Stock }
import ./orders {
  Delivery, Line, Packs, Placed, expected_day, leave_nothing_out, owed, owed_deliveries,
}
import ./road { Period, Road, first_open }
import ./shelf { before_any_date, unexpired_units }
import ./supply { available_on, unmet_on }

// The fewest units that have to arrive on the period's first day, beside what's coming by then.
fn shortfall(stock: Stock, coming: [Delivery], period: Period) -> Int {
  proved require is_in_time(stock, coming, period)

  // However much expired stock there is, the clinic asks for all that its good stock doesn't cover.
  spec good = unexpired_units(stock.history.shelf.lots, stock.history.today)
  claim 30 * (result + good + coming.sum(delivery => delivery.units)) >= target(stock, period)
  claim 30 * (result - 1) < target(stock, period)

  claim result >= 0
  claim every units: Size { is_enough(stock, coming, period, units) == (units >= result) } by {
    what_is_enough(stock, coming, period, units)
  }

  days = supply.levels(stock, coming, period.last)
  arrival = period.first - stock.history.today.day_number()

  // What's ordered is used last, so all of it goes to the days that would have been short.
  unmet = days[arrival..].sum(day => day.unmet)
  below_minimum = (stock.item.minimum else 0) * days_in_month - days[arrival].available
  proof supply.levels_add_up(stock, coming, days, arrival, days.size)
  proof supply.use_comes_from_good_stock(stock, coming, period.first, period.first)
  proof supply.use_comes_from_good_stock(stock, coming, period.first, period.last + 1)
  spec today = epoch_day(stock.history.today)
  prove supply.delivered_in(coming, today, period.first) == coming.sum(delivery => delivery.units)
  max(unmet, below_minimum).ceil_div(days_in_month)
}

// The period's use or the minimum, in thirtieths.
spec fn target(stock: Stock, period: Period) -> Int {
  max(expected_use(stock) * (period.last + 1 - period.first), 30 * (stock.item.minimum else 0))
}

spec fn is_in_time(stock: Stock, coming: [Delivery], period: Period) -> Bool {
  today = epoch_day(stock.history.today)
  today <= period.first and every delivery in coming { today <= delivery.day <= period.first }
}

// With these units on the period's first day, the item is at its minimum then, and no day is short.
spec fn is_enough(stock: Stock, coming: [Delivery], period: Period, units: Size) -> Bool {
  all = coming + [Delivery { day: period.first, units }]
  available_on(stock, all, period.first) >= 30 * (stock.item.minimum else 0)
    and every day in period.first..=period.last { unmet_on(stock, all, day) == 0 }
}

// All that's owed, with whatever is expected after today's order counted as arriving with it.
spec fn counted_deliveries(stock: Stock, placed: [Placed], road: Road, arrival: Int) -> [Delivery] {
  owed_deliveries(placed, stock, road).map(delivery => delivery.no_later_than(arrival))
}

fn packs_needed(stock: Stock, placed: [Placed], road: Road) -> Int {
  spec covered = road.period(stock.history.today)
  spec counted = counted_deliveries(stock, placed, road, covered.first)

  // Every unit that's owed is counted, and none as coming after these packs.
  claim counted.sum(delivery => delivery.units) == owed(placed, stock)
  claim is_in_time(stock, counted, covered)

  // The clinic is neither left short nor sent a pack that it could do without.
  claim result >= 0 and (result == 0) == is_enough(stock, counted, covered, 0)
  claim every packs: Packs {
    is_enough(stock, counted, covered, packs * stock.item.pack_size) == (packs >= result)
  }

  period = road.period(stock.history.today)
  coming =
    orders.deliveries(placed, stock, road).map(delivery => delivery.no_later_than(period.first))
  prove coming == counted and period == covered
  shortfall(stock, coming, period).ceil_div(stock.item.pack_size)
}

// The lines of the one order that brings every item up to date, by the depot's names. It doesn't
// depend on how many months were missed, or on any order that was never sent. It passes over
// lines that are no item's, so call `checked_lines`.
pub fn lines(stocks: [Stock], placed: [Placed], road: Road) -> Map<Text, Line> {
  claim fails == any stock in stocks {
    packs_needed(stock, placed, road) > 1_000_000
      or (packs_needed(stock, placed, road) > 0 and rests_on_doubt(stock))
  }

  claim if succeeds {
    every name, line in result {
      any stock in stocks {
        stock.item.depot_name() == name
          and not rests_on_doubt(stock)
          and line.pack_size == stock.item.pack_size
          and line.requested == packs_needed(stock, placed, road)
          and line.requested > 0
          and line.approved is none
          and line.shipped == 0
      }
    }
  }

  claim if succeeds {
    every stock in stocks {
      packs_needed(stock, placed, road) == 0 or result.has(stock.item.depot_name())
    }
  }

  var wanted = Map<Text, Line>()
  for stock in stocks {
    packs = packs_needed(stock, placed, road)
    if packs == 0 { continue }
    if forecast.doubtful_estimate(stock) is some(estimate) {
      fail failure.of(:bad_file, Check.card(stock.item.name, :too_high(estimate)).message())
    }

    requested = Packs.of(packs) else fail failure.of(
      :bad_file,
      "cards/{stock.item.name}.csv calls for over a million packs, so check it",
    )
    wanted[stock.item.depot_name()] = Line { pack_size: stock.item.pack_size, requested }
  }

  wanted
}

// What every command works out its order with. A stray line's supplies could be any item's, so
// nothing can safely be ordered beside one. That's reported ahead of a doubtful estimate.
pub fn checked_lines(
  stocks: [Stock],
  placed: [Placed],
  today: Date,
  road: Road,
) -> Map<Text, Line> {
  claim succeeds == (leave_nothing_out(placed, today) and lines(stocks, placed, road) returns _)
  claim if succeeds { identical(result, lines(stocks, placed, road)) }

  if orders.strays(placed, today).first() is some(line) {
    fail failure.of(:bad_file, Check.stray(line).message())
  }

  lines(stocks, placed, road)
}

// Once an order has been placed, asking again asks for nothing, until the depot turns some down or
// brings it forward. That holds however late it's expected.
pub proof fn nothing_is_requested_twice(
  stock: Stock,
  placed: [Placed],
  latest: Placed,
  more: [Placed],
  road: Road,
) {
  require identical(more, placed + [latest])
  require not stock.history.settled.has(latest.order.number)
  require latest.owners.of_line.get(stock.item.depot_name()) == stock.item.name
  require latest.order.items.get(stock.item.depot_name()) is some(line)
    and line.pack_size == stock.item.pack_size
    and line.requested == packs_needed(stock, placed, road)
    and (line.approved is none or line.approved == line.requested)
  require expected_day(latest.order, road, stock.history.today)
    >= first_open(road, epoch_day(stock.history.today) + road.delivery_days)
  claim packs_needed(stock, more, road) == 0 by {
    period = road.period(stock.history.today)
    units = packs_needed(stock, placed, road) * stock.item.pack_size
    enough_once_placed(stock, placed, latest, road, period, units)
  }
}

// Without road.csv, the period is 90 days from today, and all that's coming counts as here already.
pub proof fn no_road_means_90_days(
  stock: Stock,
  placed: [Placed],
  road: Road,
  period: Period,
  units: Size,
) {
  spec today = stock.history.today
  spec lots = stock.history.shelf.lots
  spec counted = counted_deliveries(stock, placed, road, period.first)
  spec extra = owed(placed, stock) + units

  require period.first == epoch_day(today) and period.last == period.first + 89

  claim if forecast.monthly_use(stock) returns monthly_use {
    is_enough(stock, counted, period, units)
      == (unexpired_units(lots, today) + extra >= (stock.item.minimum else 0)
        and lasts(lots, extra, today, monthly_use, 90))
  } by {
    all = counted + [Delivery { day: period.first, units }]
    prove every delivery in all { delivery.day == period.first }
    prove all.sum(delivery => delivery.units) == extra
    shelf.unexpired_is_good(lots, today)
    supply.all_here_today(stock, all, 89, expected_use(stock))
  }
}

// However long an item has been out, and whatever was written on its card meanwhile, it looks no
// less needed than it did when that began, for a period that's as long.
pub proof fn empty_days_never_lower_the_need(
  then: Stock,
  now: Stock,
  earlier: Period,
  later: Period,
) {
  spec first_empty_day = epoch_day(then.history.today)
  spec today = epoch_day(now.history.today)

  require now.item.minimum == then.item.minimum and now.item.monthly_use == then.item.monthly_use
  require first_empty_day <= today
  require rows_through(now.history.card, first_empty_day - 1)
    == rows_through(then.history.card, first_empty_day - 1)
  require every day in first_empty_day..today { not is_in_stock(now.history.card, day) }

  claim estimated_use(now) == estimated_use(then)
  claim if first_empty_day <= earlier.first
      and today <= later.first
      and later.last - later.first >= earlier.last - earlier.first
      and shortfall(then, [], earlier) returns before
      and shortfall(now, [], later) returns after {
    unexpired_units(now.history.shelf.lots, now.history.today) > 0 or after >= before
  }

  empty_days_add_no_use(then.history.card, first_empty_day, now.history.card, today)
}

// Once the good stock has gone, making do with expired stock can't make an item look less used than
// it did before the clinic first had to.
pub proof fn expired_stock_never_lowers_the_estimate(then: Stock, now: Stock) {
  spec ran_out = epoch_day(then.history.today)
  spec today = epoch_day(now.history.today)

  require ran_out <= today
  require rows_through(now.history.card, ran_out - 1)
    == rows_through(then.history.card, ran_out - 1)
  require every day in before_any_date..ran_out {
    is_in_stock(then.history.card, day) == has_good_stock(then.history.card, day)
  }

  require every day in ran_out..today { not has_good_stock(now.history.card, day) }

  claim estimated_use(now) >= estimated_use(then)

  all_use_is_good(then.history.card, ran_out)
  expired_days_add_no_good_use(then.history.card, ran_out, now.history.card, today)
}
