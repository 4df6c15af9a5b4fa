import ./samples { date_after, day_number, matched, with_code }
import ./slow_road { DrawnOrder, DrawnRoad, orders_for }
import ./slow_shelf { Drawn }

test "a plan has the order's packs, and every day that's short even with them" (
  drawn: Drawn,
  route: DrawnRoad,
  earlier: List<DrawnOrder>,
) {
  (code, ordered_as) = each((none, "tape"), (some("MS7"), "tape"), (some("MS7"), "MS7"))
  stock = drawn.stock("tape")
  stocks = [if code is some(given) { with_code(stock, given) } else { stock }]
  placed = orders_for(ordered_as, earlier).map(order => matched(order, stocks[0]))
  plan = make(stocks, placed, date_after(0), route.road())
  expect plan.items == request.lines(stocks, placed, route.road())

  (first, last) = route.period()
  var coming = earlier.map(order => (route.expected(order), Int(order.units)))
  for _, line in plan.items { coming.push((first, line.requested * line.pack_size)) }

  var expected = List<Shortage>(), passed = 0
  days = drawn.live_through(coming, last)
  for run in days.chunks_by(day => day.1 > 0) {
    unmet = run.sum(day => day.1)
    if unmet > 0 {
      expected.push(Shortage {
        name: "tape",
        first: day_number(passed),
        last: day_number(passed + run.size - 1),
        to_borrow: (unmet + 29) / 30,
      })
    }

    passed += run.size
  }

  expect plan.shortages == expected
}

test "the deadline is the last day on which an order beats the period's first closed day" (
  route: DrawnRoad,
) {
  (first, last) = route.period()
  deadline = make([], [], date_after(0), route.road()).deadline
  for day in first..=last {
    if not route.is_closed(day) { continue }
    expect deadline?.closes == day_number(day)
    order_by = (deadline?.order_by else panic("there is one")) - day_number(0)
    expect order_by >= 0 and route.arrival(order_by) < day and route.arrival(order_by + 1) > day
    return
  }

  expect deadline is none
}
