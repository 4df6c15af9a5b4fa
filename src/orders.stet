// Orders as the depot holds them, and what each has still to deliver.
import json { Json }
import time { Date, epoch_day }
import ./card { OrderNumber }
import ./card_spec { arrived_units, settled_units }
import ./items { PackSize, Stock }
import ./owners { Owners }
import ./road { Road, first_open }
import ./shelf { after_any_date }

// An older line may be for an item that's long gone, and is passed over.
const recent_days = 365

pub type Packs = Int where 0 <= it <= 1_000_000

// The pack size is the order's own, so a later change to items.csv doesn't alter what's coming.
pub data Line is Json {
  pack_size: PackSize,
  requested: Packs,
  approved: Packs? = none,  // none until the depot answers
  shipped: Packs = 0,
}

pub data Order is Json {
  number: OrderNumber,
  date: Date,
  items: Map<Text, Line>,
  due: Date? = none,  // when the depot expects to deliver
}

// Whether this is the order that was sent, apart from what the depot fills in. Its number doesn't
// show that, since an order that was cut off shares it with its replacement.
pub fn Order.is_copy_of(self, sent: Order) -> Bool {
  claim if result { @number == sent.number and asks_for_all(self, sent.items) }

  @number == sent.number
    and @date == sent.date
    and @items.size == sent.items.size
    and sent.items.all((name, line) => {
      @items.get(name) is some(held)
        and held.pack_size == line.pack_size
        and held.requested == line.requested
    })
}

fn Order.packs_asked(self) -> List<(PackSize, Packs)> {
  @items.values().map(line => (line.pack_size, line.requested)).sorted()
}

// Whether this is still the order that the depot confirmed, though it may have renamed the lines.
pub fn Order.is_still(self, known: Order) -> Bool {
  claim result == is_same_order(self, known)

  @number == known.number and @date == known.date and @packs_asked() == known.packs_asked()
}

// An order can be counted only once it's known whose each line is.
pub data Placed { order: Order, owners: Owners }

// A line that may be bringing supplies which no item counts.
pub data Stray { order: OrderNumber, name: Text }

pub fn strays(orders: [Placed], today: Date) -> List<Stray> {
  claim (result.size == 0) == leave_nothing_out(orders, today)

  var found = List<Stray>()
  for placed in orders {
    order = placed.order
    if time.days_between(order.date, today) > recent_days { continue }
    for name, line in order.items {
      is_turned_down = line.approved == 0 and line.shipped == 0
      if not is_turned_down and not placed.owners.of_line.has(name) {
        found.push(Stray { order: order.number, name })
      }
    }
  }

  found
}

// Units that haven't arrived yet, by how far they've got.
pub data Coming { unanswered: Size = 0, approved: Size = 0, on_the_road: Size = 0 }

pub fn Coming.total(self) -> Int { @unanswered + @approved + @on_the_road }

// All that the line will ever bring. What was turned down isn't coming, and what was shipped is.
fn Line.promised(self) -> Size { max(@approved else @requested, @shipped) * @pack_size }

// One item's part of an order, in units. What's unanswered leaves out any that's been shipped.
pub data Share { requested: Size, promised: Size, shipped: Size, unanswered: Size }

pub fn Placed.share(self, stock: Stock) -> Share {
  spec held = lines_of(self, stock)
  claim result.promised == held.sum(line => brings(line))
  claim result.shipped == held.sum(line => line.shipped * line.pack_size)
  claim result.shipped <= result.promised

  lines = @owners.lines_of(stock).filter_map(name => @order.items.get(name))
  Share {
    requested: lines.sum(line => line.requested * line.pack_size),
    promised: lines.sum(line => line.promised()),
    shipped: lines.sum(line => line.shipped * line.pack_size),
    unanswered: lines.sum(line => {
      if line.approved is none { line.promised() - line.shipped * line.pack_size } else { 0 }
    }),
  }
}

pub fn Placed.coming(self, stock: Stock) -> Coming {
  claim result.total() == owed_by(self, stock)

  share = @share(stock)
  settled = stock.history.settled.get(@order.number) else 0
  on_the_road = max(share.shipped - settled, 0)
  unshipped = max(share.promised - settled, 0) - on_the_road
  unanswered = min(share.unanswered, unshipped)
  Coming { unanswered, approved: unshipped - unanswered, on_the_road }
}

pub fn units_coming(orders: [Placed], stock: Stock) -> Int {
  claim result == owed(orders, stock)

  var total = 0
  for placed in orders { total += placed.coming(stock).total() }

  total
}

// One that's overdue is expected with today's order.
fn Order.expected(self, road: Road, today: Date) -> Int {
  claim result == expected_day(self, road, today)

  day = if @due is some(due) { road.next_open(due.day_number()) } else { road.arrival(@date) }
  if day < today.day_number() { road.arrival(today) } else { day }
}

pub data Delivery { day: Int, units: Size }

pub fn Delivery.no_later_than(self, day: Int) -> Delivery {
  Delivery { ..self, day: min(@day, day) }
}

// What's still to come of an item, and when.
pub fn deliveries(orders: [Placed], stock: Stock, road: Road) -> List<Delivery> {
  claim result == owed_deliveries(orders, stock, road)

  var coming = List<Delivery>()
  for at, placed in orders {
    invariant coming == owed_deliveries(orders[..at], stock, road)

    units = placed.coming(stock).total()
    if units > 0 {
      coming.push(Delivery { day: placed.order.expected(road, stock.history.today), units })
    }
  }

  coming
}

// The orders for which the card has more than was promised, which suggests a mistyped number.
pub fn overfilled(orders: [Placed], stock: Stock) -> List<OrderNumber> {
  stock.history.settled.filter_map((number, settled) => {
    share = orders.first_where(placed => placed.order.number == number)?.share(stock)
    if settled > (share?.promised else 0) { number } else { none }
  })
}

// Whether the card gives up as missing some of what the depot has yet to ship.
pub fn Placed.is_given_up_early(self, stock: Stock) -> Bool {
  claim result == not owes_all_unshipped(self, stock)

  share = @share(stock)
  gone = max(share.shipped, stock.history.arrived.get(@order.number) else 0)
  gone < min(share.promised, stock.history.settled.get(@order.number) else 0)
}

// ## What's owed, in the spec's words

spec fn lines_of(placed: Placed, stock: Stock) -> [Line] {
  claim result.size <= 70_000

  placed.owners.lines_of(stock).filter_map(name => placed.order.items.get(name))
}

spec fn brings(line: Line) -> Int {
  claim 0 <= result <= 1_000_000 * 1_000_000

  match line.approved {
    some(packs) => max(packs * line.pack_size, line.shipped * line.pack_size)
    none => max(line.requested * line.pack_size, line.shipped * line.pack_size)
  }
}

spec fn owed_by(placed: Placed, stock: Stock) -> Int {
  claim 0 <= result <= 1 << 56
  claim if placed.owners.of_line.get(stock.item.depot_name()) == stock.item.name
      and placed.order.items.get(stock.item.depot_name()) is some(line) {
    result >= brings(line) - settled_units(stock.history.card, placed.order.number)
  }

  settled = settled_units(stock.history.card, placed.order.number)
  max(lines_of(placed, stock).sum(line => brings(line)) - settled, 0)
}

// `owed_by` adds up any number of lines. In the usual case, the only one that's an item's is under
// its own name, and the item is then owed just what that line has yet to bring.
pub proof fn one_line_owes_what_it_brings(placed: Placed, stock: Stock) {
  spec settled = settled_units(stock.history.card, placed.order.number)

  require every name: Text {
    (placed.owners.of_line.get(name) == stock.item.name)
      == (name == stock.item.name and placed.order.items.has(name))
  }

  claim owed_by(placed, stock)
    == if placed.order.items.get(stock.item.name) is some(line) {
      max(brings(line) - settled, 0)
    } else {
      0
    }
}

// The units that are approved, on the road or in an unanswered order.
pub spec fn owed(orders: [Placed], stock: Stock) -> Int {
  orders.sum(placed => owed_by(placed, stock))
}

pub spec fn expected_day(order: Order, road: Road, today: Date) -> Int {
  claim epoch_day(today) <= result <= after_any_date

  day = first_open(road, match order.due {
    some(due) => epoch_day(due)
    none => epoch_day(order.date) + road.delivery_days
  })

  if day < epoch_day(today) { first_open(road, epoch_day(today) + road.delivery_days) } else { day }
}

pub spec fn owed_deliveries(orders: [Placed], stock: Stock, road: Road) -> [Delivery] {
  claim result.sum(delivery => delivery.units) == owed(orders, stock)
  claim every delivery in result { delivery.day >= epoch_day(stock.history.today) }

  orders.map(placed => owed_delivery(placed, stock, road)).filter(delivery => delivery.units > 0)
}

pub spec fn owed_delivery(placed: Placed, stock: Stock, road: Road) -> Delivery {
  opaque

  claim result.day == expected_day(placed.order, road, stock.history.today)
  claim result.units == owed_by(placed, stock)

  Delivery {
    day: expected_day(placed.order, road, stock.history.today),
    units: owed_by(placed, stock),
  }
}

// Whatever is approved or unanswered, and has neither left the depot nor arrived, counts as owed.
pub spec fn owes_all_unshipped(placed: Placed, stock: Stock) -> Bool {
  lines = lines_of(placed, stock)
  shipped = lines.sum(line => line.shipped * line.pack_size)
  gone = max(shipped, arrived_units(stock.history.card, placed.order.number))
  owed_by(placed, stock) >= lines.sum(line => brings(line)) - gone
}

// Whatever an order of the last 365 days may bring counts for some item.
pub spec fn leave_nothing_out(orders: [Placed], today: Date) -> Bool {
  every placed in orders {
    every name, line in placed.order.items {
      placed.owners.of_line.has(name)
        or epoch_day(placed.order.date) < epoch_day(today) - 365
        or (line.approved == 0 and line.shipped == 0)
    }
  }
}

// It has the same number and date, and its lines ask for the same packs, under whatever names.
pub spec fn is_same_order(held: Order, known: Order) -> Bool {
  held.number == known.number
    and held.date == known.date
    and is_permutation(
      held.items.values().map(line => (line.pack_size, line.requested)),
      known.items.values().map(line => (line.pack_size, line.requested)),
    )
}

pub spec fn asks_for_all(order: Order, needed: Map<Text, Line>) -> Bool {
  every name, line in needed {
    order.items.get(name) is some(asked)
      and asked.requested * asked.pack_size >= line.requested * line.pack_size
  }
}
