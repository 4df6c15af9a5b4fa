// Lemmas for the claims in request.stet.
part of request

proof fn one_more_order(stock: Stock, placed: [Placed], latest: Placed, road: Road, arrival: Int) {
  spec asked = orders.owed_delivery(latest, stock, road).no_later_than(arrival)
  spec counted = counted_deliveries(stock, placed, road, arrival)

  require before_any_date <= arrival <= shelf.after_any_date
  require not stock.history.settled.has(latest.order.number)
  require latest.owners.of_line.get(stock.item.depot_name()) == stock.item.name

  claim if latest.order.items.get(stock.item.depot_name()) is some(line) {
    asked.units >= (line.approved else line.requested) * line.pack_size
  } by {
    prove card_spec.settled_units(stock.history.card, latest.order.number) == 0
  }

  claim counted_deliveries(stock, placed + [latest], road, arrival)
    == if asked.units > 0 { counted + [asked] } else { counted }
}

proof fn more_is_enough(stock: Stock, coming: [Delivery], period: Period, fewer: Size, more: Size) {
  require epoch_day(stock.history.today) <= period.first and fewer <= more
  require is_enough(stock, coming, period, fewer)
  claim is_enough(stock, coming, period, more)

  what_is_enough(stock, coming, period, fewer)
}

proof fn what_is_enough(stock: Stock, coming: [Delivery], period: Period, units: Size) {
  require epoch_day(stock.history.today) <= period.first
  claim is_enough(stock, coming, period, units)
    == (30 * units >= supply.unmet_in(stock, coming, period.first, period.last)
      and 30 * units + available_on(stock, coming, period.first)
        >= 30 * (stock.item.minimum else 0))

  extra = Delivery { day: period.first, units }
  supply.extra_is_used_last(stock, coming, extra, period.first, period.first)
  supply.extra_meets_the_unmet(stock, coming, extra, period.last)
}

proof fn enough_once_placed(
  stock: Stock,
  placed: [Placed],
  latest: Placed,
  road: Road,
  period: Period,
  units: Size,
) {
  spec counted = counted_deliveries(stock, placed, road, period.first)

  require not stock.history.settled.has(latest.order.number)
  require epoch_day(stock.history.today)
    <= period.first
    <= expected_day(latest.order, road, stock.history.today)
  require latest.owners.of_line.get(stock.item.depot_name()) == stock.item.name
  require latest.order.items.get(stock.item.depot_name()) is some(line)
    and (line.approved else line.requested) * line.pack_size == units
  require is_enough(stock, counted, period, units)

  claim is_enough(
    stock,
    counted_deliveries(stock, placed + [latest], road, period.first),
    period,
    0,
  )

  asked = orders.owed_delivery(latest, stock, road).no_later_than(period.first)
  one_more_order(stock, placed, latest, road, period.first)
  more_is_enough(stock, counted, period, units, asked.units)
}
