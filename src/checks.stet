// The Check lines: what may be making an order wrong, and only the storekeeper can settle.
import time { Date }
import ./card { OrderNumber }
import ./forecast
import ./items { Name, Stock }
import ./orders { Placed, Stray }

const old_order_days = 90
const quiet_card_days = 30

pub type Problem =
  | no_use                                             // it's out, and would never be ordered
  | surplus(OrderNumber)                               // the card has more than that order brings
  | too_high(estimate: Size)                           // the estimate of monthly use is doubtful
  | old_order(OrderNumber, ordered: Date, units: Int)  // these still count as coming
  | quiet_card(last_written: Date)                     // the card seems to be behind

pub type Check = card(Name, Problem) | stray(Stray)

// ## What's said

fn Problem.message(self) -> Text {
  match self {
    :no_use => "it's out, with no use to order by. Give its monthly_use in items.csv."
    :surplus(number) => "it has more from order {number} than was expected."
    :too_high(estimate) => "{estimate} a month looks too high. Give its monthly_use in items.csv."
    :old_order(number, ordered, units) =>
      "{units} from order {number} of {ordered} still count as coming."
    :quiet_card(last_written) => "nothing has been written since {last_written}."
  }
}

pub fn Check.message(self) -> Text {
  match self {
    :card(item, problem) => "Check cards/{item}.csv: {problem.message()}"
    :stray(line) => "Check items.csv: order {line.order} has {line.name}, which is no item's."
  }
}

// ## What's found

// This doesn't go by the estimate, which falls to 0 on a card that's far enough behind.
fn is_in_use(stock: Stock) -> Bool {
  if stock.item.monthly_use is some(given) { return given > 0 }
  stock.history.totals_before(stock.history.today).issued > 0
}

fn problems_of(stock: Stock, placed: [Placed]) -> List<Problem> {
  history = stock.history
  var problems = List<Problem>()
  if forecast.is_out_with_no_use(stock) { problems.push(:no_use) }
  for number in orders.overfilled(placed, stock) { problems.push(:surplus(number)) }
  if forecast.doubtful_estimate(stock) is some(estimate) { problems.push(:too_high(estimate)) }

  for one in placed {
    order = one.order
    units = one.coming(stock).total()
    if units > 0 and time.days_between(order.date, history.today) > old_order_days {
      problems.push(:old_order(order.number, order.date, units))
    }
  }

  if history.last_written is some(date)
      and time.days_between(date, history.today) > quiet_card_days
      and history.shelf.available(history.today) > 0
      and is_in_use(stock) {
    problems.push(:quiet_card(date))
  }

  problems
}

// All that `status` ends with, in the order that it's shown.
pub fn for_status(stocks: [Stock], placed: [Placed], today: Date) -> List<Check> {
  var ranked = List<(Int, Check)>()
  for stock in stocks {
    problems = problems_of(stock, placed)

    // A card's lines as far as its last surplus go ahead of every card's other lines.
    last_surplus = problems.find_last_where(problem => problem is :surplus(_)) else -1
    for at, problem in problems {
      ranked.push((if at <= last_surplus { 0 } else { 1 }, :card(stock.item.name, problem)))
    }
  }

  ranked.sort_by(((rank, _)) => rank)
  ranked.map(((_, check)) => check) + orders.strays(placed, today).map(line => Check.stray(line))
}

// What `plan` and `order` end with, since their lines leave these items out.
pub fn for_order(stocks: [Stock]) -> List<Check> {
  stocks.filter_map(stock => {
    if forecast.is_out_with_no_use(stock) { Check.card(stock.item.name, :no_use) } else { none }
  })
}
