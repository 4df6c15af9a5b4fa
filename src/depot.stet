// The depot's HTTP API, which DEPOT.md describes.
import json { Json }
import time { Date, YearMonth }
import web
import ./failure
import ./orders { Order }
import ./report { Report }

// All that the depot holds for this clinic. `orders` has no default, since a reply that left it out
// would have everything ordered again.
pub data Account is Json {
  today: Date,
  first_month: YearMonth,
  last_report: Report?,
  orders: List<Order>,
}

pub type Depot { api: web.Client }

const quoted_reason_bytes = 300
const longest_silence = 2m

// The token says which clinic is calling, and goes only to this URL's host.
pub fn from_settings() -> Depot {
  api = web.from_env(url: "DEPOT_URL", bearer: "DEPOT_TOKEN") catch e {
    fail failure.of(:bad_setting, "{e}")
  }

  Depot { api }
}

// Whether the latest call got a 4xx, which is the only word that the depot kept nothing.
pub spec fn kept_nothing() -> Bool {
  last web.with_retries returned :response(response) and 400 <= response.status < 500
}

// With `open`, the request's timeout limits each wait and not the whole reply, which may be slow.
fn Depot.try_once(self, path: Url, request: web.Request) -> web.SendResult {
  {
    var reply = @api.open(path, request), body = List<u8>(), piece = List<u8>()
    while reply.next(edit piece) { body.extend(piece) }
    :response(web.Response { status: reply.response.status, body })
  } catch outcome {
    outcome
  }
}

// A reply that can't be read is most likely a hotspot's sign-in page, or one that was cut off.
fn Depot.call<T: Json + Owned>(self, task: Str, path: Url, request: web.Request) -> T {
  patient = web.Request { ..request, timeout: longest_silence }
  retry = web.Retry { max_attempts: 3, first_delay: 2s, retry_truncated: true }
  outcome = web.with_retries(patient, retry, () => @try_once(path, patient))
  :response(response) = outcome else fail failure.of(:offline, "can't {task}: {outcome.describe()}")

  if 400 <= response.status < 500 and response.status is not 408 | 429 {
    reason = response.lossy_text()
    said = "{response.status} {reason.trim().first_bytes(quoted_reason_bytes)}"
    fail failure.of(:refused, "can't {task}: the depot said {said.trim()}")
  }

  if not response.ok() {
    fail failure.of(:offline, "can't {task}: the depot said {response.status}")
  }

  json.decode<T>(response.body) catch e {
    fail failure.of(:offline, "can't {task}: the reply can't be read: {e}")
  }
}

pub fn Depot.account(self) -> Account {
  @call<Account>("reach the depot", "/account", web.Request { decompress: true })
}

// Returns the report that the depot holds for that month. It's an earlier one if that got there
// first.
pub fn Depot.file_report(self, report: Report) -> Report {
  claim if succeeds { result.month == report.month }

  task = "file the report for {report.month}"
  body = json.encode(report)
  put = web.Request { method: "PUT", body: :json(body) }
  held = @call<Report>(task, "/reports/{report.month}", put)
  if held.month != report.month {
    fail failure.of(:bad_reply, "can't {task}: the depot answered for {held.month}")
  }

  held
}

// Returns the order that the depot holds under that number. It's an earlier one if that got there
// first, which is what makes it safe to replace an order whose reply was lost.
pub fn Depot.place_order(self, order: Order) -> Order {
  claim if succeeds { result.number == order.number }

  task = "place order {order.number}"
  body = json.encode(order)
  put = web.Request { method: "PUT", body: :json(body) }
  held = @call<Order>(task, "/orders/{order.number}", put)
  if held.number != order.number {
    fail failure.of(:bad_reply, "can't {task}: the depot answered for order {held.number}")
  }

  held
}
