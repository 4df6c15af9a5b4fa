// Today's order, and the days on which the clinic will be short even with it.
import time { Date, epoch_day }
import ./forecast { days_in_month }
import ./items { Name, Stock }
import ./orders { Delivery, Line, Placed, leave_nothing_out, owed_deliveries }
import ./request
import ./road { Deadline, Period, Road }
import ./supply { Level, unmet_in, unmet_on }

// An unbroken run of short days.
pub data Shortage { name: Name, first: Int, last: Int, to_borrow: Int }

pub data Plan {
  today: Date,
  period: Period,
  items: Map<Text, Line>,
  deadline: Deadline?,
  shortages: List<Shortage>,
}

// The positions at which each run of short days begins and ends.
fn short_runs(days: [Level]) -> List<(Int, Int)> {
  claim every at, day in days {
    if day.unmet > 0 {
      any run in result { run.0 <= at <= run.1 }
    }
  }

  claim every run in result { is_short_run(days, run.0, run.1) }

  var runs = List<(Int, Int)>(), start = 0
  for at, day in days {
    invariant 0 <= start <= at and (start == 0 or days[start - 1].unmet == 0)
    invariant every i in start..at { days[i].unmet > 0 }

    // Each short day so far is in a run, unless its run is still going on.
    invariant every i in 0..at {
      days[i].unmet == 0
        or (i >= start and at < days.size and days[at].unmet > 0)
        or any run in runs { run.0 <= i <= run.1 }
    }

    if day.unmet == 0 {
      start = at + 1
    } else if at + 1 == days.size or days[at + 1].unmet == 0 {
      runs.push((start, at))
    }
  }

  runs
}

fn shortages_of(stock: Stock, coming: [Delivery], last: Int) -> List<Shortage> {
  claim shows_every_short_day(result, stock, coming, last)
  claim every shortage in result { is_shortage_of(shortage, stock, coming, last) }

  today = stock.history.today.day_number()
  days = supply.levels(stock, coming, last)
  short_runs(days).map(((start, end)) => Shortage {
    name: stock.item.name,
    first: today + start,
    last: today + end,
    to_borrow: days[start..end + 1].sum(day => day.unmet).ceil_div(days_in_month),
  })
}

// Fails just as working out the order does.
pub fn make(stocks: [Stock], placed: [Placed], today: Date, road: Road) -> Plan {
  claim succeeds
    == (leave_nothing_out(placed, today) and request.lines(stocks, placed, road) returns _)
  claim if succeeds { identical(result.items, request.lines(stocks, placed, road)) }
  claim if succeeds {
    result.today == today and result.period == road.period(today)
  }

  claim if succeeds { result.deadline == road.deadline(result.period) }
  claim if succeeds {
    every stock in stocks {
      coming = all_coming(stock, placed, road, result.items, result.period)
      shows_every_short_day(result.shortages, stock, coming, result.period.last)
    }
  }

  claim if succeeds {
    every shortage in result.shortages {
      any stock in stocks {
        coming = all_coming(stock, placed, road, result.items, result.period)
        is_shortage_of(shortage, stock, coming, result.period.last)
      }
    }
  }

  items = request.checked_lines(stocks, placed, today, road)
  period = road.period(today)
  var shortages = List<Shortage>()
  for at, stock in stocks {
    invariant every done in stocks[..at] {
      shows_every_short_day(
        shortages,
        done,
        all_coming(done, placed, road, items, period),
        period.last,
      )
    }

    units = if items.get(stock.item.depot_name()) is some(line) {
      line.requested * line.pack_size
    } else {
      0
    }

    coming = orders.deliveries(placed, stock, road) + [Delivery { day: period.first, units }]
    prove coming == all_coming(stock, placed, road, items, period)
    shortages.append(shortages_of(stock, coming, period.last))
  }

  shortages.sort_by(shortage => shortage.first)
  Plan { today, period, items, deadline: road.deadline(period), shortages }
}

// ## Shortages, in the words of the claims

// Today's order is placed, and every delivery comes on its own day.
spec fn all_coming(
  stock: Stock,
  placed: [Placed],
  road: Road,
  items: Map<Text, Line>,
  period: Period,
) -> [Delivery] {
  opaque
  units = if items.get(stock.item.depot_name()) is some(line) {
    line.requested * line.pack_size
  } else {
    0
  }

  owed_deliveries(placed, stock, road) + [Delivery { day: period.first, units }]
}

spec fn is_short_run(days: [Level], start: Int, end: Int) -> Bool {
  0 <= start <= end < days.size
    and (start == 0 or days[start - 1].unmet == 0)
    and (end + 1 == days.size or days[end + 1].unmet == 0)
    and every at in start..=end { days[at].unmet > 0 }
}

spec fn shows_every_short_day(
  shown: [Shortage],
  stock: Stock,
  coming: [Delivery],
  last: Int,
) -> Bool {
  every day in epoch_day(stock.history.today)..=last {
    unmet_on(stock, coming, day) == 0
      or any run in shown { run.name == stock.item.name and run.first <= day <= run.last }
  }
}

// Each of its days is short, it couldn't be any longer, and it borrows their unmet use.
spec fn is_shortage_of(run: Shortage, stock: Stock, coming: [Delivery], last: Int) -> Bool {
  today = epoch_day(stock.history.today)
  run.name == stock.item.name
    and today <= run.first <= run.last <= last
    and (run.first == today or unmet_on(stock, coming, run.first - 1) == 0)
    and (run.last == last or unmet_on(stock, coming, run.last + 1) == 0)
    and run.to_borrow == unmet_in(stock, coming, run.first, run.last).ceil_div(30)
    and every day in run.first..=run.last { unmet_on(stock, coming, day) > 0 }
}
