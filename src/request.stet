// Decides what to ask the depot for today.
import time { epoch_day }
import ./card_spec {
  all_use_is_good, empty_days_add_no_use, expired_days_add_no_good_use, has_good_stock, is_in_stock,
  rows_through,
}
import ./failure
import ./forecast { estimated_use, expected_use, lasts, rests_on_doubt }
import ./items { PackSize, Stock }
import ./orders { Line, Order, Packs, owed }
import ./shelf { before_any_date, unexpired_units }

const months_to_hold = 3

// What the shelf lacks, before any deliveries. Stock that expires unused doesn't fill the need.
fn shortfall(stock: Stock) -> Int {
  // However much expired stock there is, the clinic asks for all that its good stock doesn't cover.
  claim result >= target(stock) - unexpired_units(stock.history.shelf.lots, stock.history.today)
  claim result <= target(stock)

  // It's the fewest units that would be enough.
  claim result >= 0 and is_enough(stock, result)
  claim result == 0 or not is_enough(stock, result - 1)

  history = stock.history
  monthly_use = forecast.monthly_use(stock)
  usable = forecast.usable(history.shelf, history.today, monthly_use, months_to_hold)
  max(
    monthly_use * months_to_hold - usable,
    (stock.item.minimum else 0) - history.shelf.available(history.today),
  )
}

spec fn target(stock: Stock) -> Int { max(3 * expected_use(stock), stock.item.minimum else 0) }

// With `extra` more units, the item is at its minimum and wouldn't run out for 90 days.
pub spec fn is_enough(stock: Stock, extra: Int) -> Bool {
  lots = stock.history.shelf.lots
  today = stock.history.today
  unexpired_units(lots, today) + extra >= (stock.item.minimum else 0)
    and lasts(lots, extra, today, expected_use(stock), 90)
}

fn packs_needed(stock: Stock, placed: [Order]) -> Int {
  claim result >= 0

  // With what's coming, the packs fill the shortfall, and one pack fewer wouldn't.
  claim owed(placed, stock) + result * stock.item.pack_size >= shortfall(stock)
  claim result == 0 or owed(placed, stock) + (result - 1) * stock.item.pack_size < shortfall(stock)

  // The clinic is neither left short nor sent a pack that it could do without.
  claim is_enough(stock, owed(placed, stock) + result * stock.item.pack_size)
  claim result == 0
    or not is_enough(stock, owed(placed, stock) + (result - 1) * stock.item.pack_size)

  lacking = shortfall(stock) - orders.units_coming(placed, stock)
  if lacking > 0 { lacking.ceil_div(stock.item.pack_size) } else { 0 }
}

// The lines of the one order that brings every item up to date. It doesn't depend on how many
// months were missed, or on any order that was never sent.
pub fn lines(stocks: [Stock], placed: [Order]) -> Map<Text, Line> {
  claim fails == any stock in stocks {
    packs_needed(stock, placed) > 1_000_000
      or (packs_needed(stock, placed) > 0 and rests_on_doubt(stock))
  }

  claim if succeeds {
    every code, line in result {
      any stock in stocks {
        stock.item.code == code
          and not rests_on_doubt(stock)
          and line.pack_size == stock.item.pack_size
          and line.requested == packs_needed(stock, placed)
          and line.requested > 0
          and line.approved is none
          and line.shipped == 0
      }
    }
  }

  claim if succeeds {
    every stock in stocks {
      packs_needed(stock, placed) == 0 or result.has(stock.item.code)
    }
  }

  var wanted = Map<Text, Line>()
  for stock in stocks {
    code = stock.item.code
    packs = packs_needed(stock, placed)
    if packs == 0 { continue }
    if forecast.doubt(stock) is some(message) { fail failure.of(:bad_file, message) }

    requested = Packs.of(packs) else fail failure.of(
      :bad_file,
      "cards/{code}.csv calls for over a million packs, so check it",
    )
    wanted[code] = Line { pack_size: stock.item.pack_size, requested }
  }

  wanted
}

// Once an order has been placed, asking again asks for nothing, until the depot turns some down.
pub proof fn nothing_is_requested_twice(
  stock: Stock,
  placed: [Order],
  order: Order,
  more: [Order],
) {
  require more == placed + [order]
  require not stock.history.settled.has(order.number)
  require order.items.get(stock.item.code) is some(line)
    and line.pack_size == stock.item.pack_size
    and line.requested == packs_needed(stock, placed)
    and (line.approved is none or line.approved == line.requested)
  claim packs_needed(stock, more) == 0
}

// However long an item has been out, and whatever was written on its card meanwhile, it looks no
// less needed than it did when that began.
pub proof fn empty_days_never_lower_the_need(then: Stock, now: Stock) {
  spec first_empty_day = epoch_day(then.history.today)
  spec today = epoch_day(now.history.today)

  require now.item.minimum == then.item.minimum and now.item.monthly_use == then.item.monthly_use
  require first_empty_day <= today
  require rows_through(now.history.card, first_empty_day - 1)
    == rows_through(then.history.card, first_empty_day - 1)
  require every day in first_empty_day..today { not is_in_stock(now.history.card, day) }

  claim estimated_use(now) == estimated_use(then)
  claim if shortfall(then) returns before and shortfall(now) returns after {
    unexpired_units(now.history.shelf.lots, now.history.today) > 0 or after >= before
  }

  empty_days_add_no_use(then.history.card, first_empty_day, now.history.card, today)
}

// Once the good stock has gone, making do with expired stock can't make an item look less used than
// it did before the clinic first had to.
pub proof fn expired_stock_never_lowers_the_estimate(then: Stock, now: Stock) {
  spec ran_out = epoch_day(then.history.today)
  spec today = epoch_day(now.history.today)

  require ran_out <= today
  require rows_through(now.history.card, ran_out - 1)
    == rows_through(then.history.card, ran_out - 1)
  require every day in before_any_date..ran_out {
    is_in_stock(then.history.card, day) == has_good_stock(then.history.card, day)
  }

  require every day in ran_out..today { not has_good_stock(now.history.card, day) }

  claim estimated_use(now) >= estimated_use(then)

  all_use_is_good(then.history.card, ran_out)
  expired_days_add_no_good_use(then.history.card, ran_out, now.history.card, today)
}
