// The depot as DEPOT.md describes it. It checks the reports itself, from their JSON.
import json
import time { Date, YearMonth }
import server/scenarios { FakeResponse, PeerRequest, Peers }
import ./orders { Order, Packs }

pub const token = "placeholder-token"

const first_month = YearMonth { year: 2026, month: 12 }

pub shared type FakeDepot {
  pub reports: List<Text> = [],
  pub orders: List<Order> = [],
  pub days_behind: Int = 0,
  pub straggler: Order? = none,             // arrives just before the next order does
  pub late_report: Text? = none,            // arrives just before the next report does
  pub wrong_reply: Text? = none,            // answers the next report, which isn't kept
  pub catalogue: Map<Text, Text> = Map(),   // the item that each code means
  pub last_meant: Map<Text, Text> = Map(),  // the catalogue as it was for the last report
}

pub FakeDepot is Peers {
  fn respond(edit self, request: PeerRequest) -> FakeResponse {
    if request.header("authorization") != "Bearer {token}" {
      return FakeResponse { status: 401, body: "unknown clinic" }
    }

    body = match request.route {
      ["GET", "account"] => @account(request.at)
      ["PUT", "reports", month] => @put_report(month, request) catch e { panic("{e}") }
      ["PUT", "orders", number] => @put_order(number, request) catch e { panic("{e}") }
      else => return FakeResponse { status: 404 }
    }

    FakeResponse { body }
  }
}

fn FakeDepot.account(self, now: Moment) -> Text {
  today = time.date(now - 24h * @days_behind)
  last = @reports.last() else "null"
  "\{\"today\":\"{today}\",\"first_month\":\"{first_month}\",\"last_report\":{last},\"orders\":{json.encode(@orders)}}"
}

fn FakeDepot.put_report(edit self, name: Str, request: PeerRequest) -> Text fails json.Error {
  month = YearMonth.parse(name) else panic("that isn't a month")
  position = first_month.months_until(month)
  if @wrong_reply.take() is some(reply) { return reply }
  if @late_report.take() is some(earlier) { @reports.push(earlier) }
  if position < @reports.size { return @reports[position] }

  expect position == @reports.size and request.text_at("month") == name
  expect month.last_day() < time.date(request.at - 24h * @days_behind)
  if @reports.last() is some(last) {
    earlier = json.parse(last)
    sent = json.parse(request.body)
    names = sent.at("items").entries().map(item => "{item.name}")
    for item in earlier.at("items").entries() {
      meant = @last_meant.get(item.name) else @meaning(item.name)
      called = names.filter(other => @meaning(other) == meant)
      expect called.size == 1
      expect request.int_at("items.{called[0]}.opening") == item.value.at("closing").int()
    }
  }

  @reports.push(request.body)
  @last_meant = @catalogue
  request.body
}

fn FakeDepot.meaning(self, name: Str) -> Text { @catalogue.get(name) else name }

pub fn FakeDepot.add_codes(edit self, item: Str, codes: [Str]) {
  for code in codes { @catalogue[code] = item }
}

pub fn FakeDepot.set_days_behind(edit self, days: Int) { @days_behind = days }

fn FakeDepot.put_order(edit self, number: Str, request: PeerRequest) -> Text fails json.Error {
  order = json.decode_strict<Order>(request.body)
  expect "{order.number}" == number and order.number <= @orders.size + 1
  if @straggler.take() is some(earlier) { @orders.push(earlier) }
  if order.number > @orders.size { @orders.push(order) }
  json.encode(@orders[order.number - 1])
}

pub fn FakeDepot.answer(edit self, number: Int, item: Str, approved: Packs, shipped: Packs) {
  edit line = @orders[number - 1].items.get(item) else panic("that wasn't ordered")
  line.approved = approved
  line.shipped = shipped
}

pub fn FakeDepot.set_due(edit self, number: Int, due: Date) { @orders[number - 1].due = due }

pub fn FakeDepot.delay(edit self, take order: Order) { @straggler = order }

// One item in the clinic's first report. It opens at 0, and a stock count explains the rest.
pub data FirstLine { name: Text, issued: Int, closing: Int, expired: Int = 0 }

pub fn FakeDepot.delay_first_report(edit self, lines: [FirstLine]) {
  items = lines.map(line => {
    "\"{line.name}\":\{\"opening\":0,\"corrected\":0,\"received\":0,\"issued\":{line.issued},"
      + "\"discarded\":0,\"adjusted\":{line.issued + line.closing},\"closing\":{line.closing},"
      + "\"available\":{line.closing - line.expired},\"empty_days\":0}"
  })

  @late_report = "\{\"month\":\"{first_month}\",\"items\":\{{items.join(",")}}}"
  @last_meant = @catalogue
}

pub fn FakeDepot.reply_wrongly(edit self, take reply: Text) { @wrong_reply = reply }

pub fn FakeDepot.lose_orders(edit self) { @orders.clear() }

pub fn FakeDepot.set_orders(edit self, take orders: List<Order>) { @orders = orders }

pub fn FakeDepot.rename_in_orders(edit self, name: Str, code: Str) {
  for edit order in @orders {
    if order.items.swap_remove(name) is some(line) { order.items[code] = line }
  }
}

// In its reports too.
pub fn FakeDepot.rename(edit self, name: Str, code: Str) {
  @rename_in_orders(name, code)
  for edit report in @reports { report = report.replace("\"{name}\"", "\"{code}\"") }
  @last_meant[code] = @meaning(name)
}

// The packs of an item in each order.
pub fn FakeDepot.requested(self, item: Str) -> List<Int> {
  @orders.map(order => order.items.get(item)?.requested else 0)
}
