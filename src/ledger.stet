// What the program remembers between runs, in saved/ledger.json.
import io
import json { Json }
import time { Date, YearMonth }
import ./card { OrderNumber }
import ./depot { Account }
import ./failure
import ./orders { Line, Order, asks_for_all, is_same_order }
import ./report { Report }

// An order that's waiting for a connection. It's never sent as it is, since it will be out of date.
pub data Unsent is Json { date: Date, items: Map<Text, Line> }

pub data Contact is Json { date: Date, first_month: YearMonth }

pub data Ledger {
  // These three are as the depot last gave them.
  contact: Contact? = none,
  last_report: Report? = none,
  orders: List<Order> = [],

  // An order that was sent, with no word yet that it arrived.
  unconfirmed: Order? = none,
  unsent: List<Unsent> = [],
}

pub Ledger is Json { is_saved = true }

// Every order that the depot has, or may have.
pub fn Ledger.sent_orders(self) -> List<Order> {
  claim if @unconfirmed is some(order) {
    identical(result, @orders + [order])
  } else {
    identical(result, @orders)
  }

  if @unconfirmed is some(order) { @orders + [order] } else { @orders }
}

pub fn Ledger.has_order(self, number: OrderNumber) -> Bool {
  @orders.any(order => order.number == number)
}

// Puts an order that didn't get through back in the queue, so that it's replaced too.
pub fn Ledger.requeue_unconfirmed(edit self) {
  order = @unconfirmed.take() else return
  @unsent.retain(unsent => unsent.date != order.date)
  @unsent.insert(0, Unsent { date: order.date, items: order.items })
}

// Fails if the depot has lost an order, since its supplies may be on the road all the same. Another
// order under its number may also mean that this is another clinic's account.
pub fn Ledger.learn(edit self, take account: Account, today: Date) {
  claim if succeeds { identical(@orders, (old account).orders) }
  claim if succeeds { identical(@last_report, (old account).last_report) }
  claim if succeeds { @unconfirmed is none }
  claim if (old @unsent).size > 0 { @unsent.size > 0 }
  claim succeeds == every known in old @orders {
    any order in (old account).orders { is_same_order(order, known) }
  }

  // An order in doubt goes back in the queue, unless all of it did get ordered.
  claim if succeeds and (old @unconfirmed) is some(sent) {
    @unsent.size > 0 or any held in @orders {
      held.number == sent.number and asks_for_all(held, sent.items)
    }
  }

  for known in @orders {
    if not account.orders.any(order => order.is_still(known)) {
      fail failure.of(
        :bad_reply,
        "the depot no longer has order {known.number}, so ask them about it",
      )
    }
  }

  @contact = Contact { date: today, first_month: account.first_month }
  @last_report = account.last_report
  @orders = account.orders
  if @unconfirmed is some(sent) and @orders.any(held => held.is_copy_of(sent)) {
    @unconfirmed = none
  }

  @requeue_unconfirmed()
}

// Commands that change the ledger hold this from before they load it until they end.
pub fn lock() -> io.Lock {
  {
    io.make_folders("saved")
    io.lock("saved/")
  } catch e {
    fail failure.of(:bad_file, "{e.unquoted()}")
  }
}

pub fn load() -> Ledger {
  saved = io.read("saved/ledger.json") catch e {
    if e.reason is :missing { return Ledger {} }
    fail failure.of(:bad_file, "{e.unquoted()}")
  }

  json.decode_saved<Ledger>(saved) catch e {
    fail failure.of(:bad_file, "saved/ledger.json is damaged: {e}")
  }
}

pub fn save(ledger: Ledger) {
  claim if succeeds { io.save returned _ }

  io.save("saved/ledger.json", json.encode(ledger)) catch e {
    fail failure.of(:bad_file, "{e.unquoted()}")
  }
}
