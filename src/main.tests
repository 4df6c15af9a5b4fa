// The tests in scenes/ run the real main on a simulated machine, and each begins on 2027-03-01.
// This is the clinic that they start from, with the helpers that several of their files share.
import json
import tasks
import time
import server/scenarios {
  Behavior, CommandResult, Peers, day, move_clock, peer_address, read_file, remove_file,
  run_command, set_peer, set_peer_behavior, wait, write_file,
}
import ./fake_depot { FakeDepot, token }
import ./ledger { Contact, Ledger }
import ./orders { Line, Order }
import ./report { Report }
import ./samples { card_text, date, glove_order, order_of, road_text }

with scenarios
with Peers = FakeDepot {}

// Gloves are used at 300 a month. The gauze ran out in January, apart from a lot that has expired.
pub const glove_rows: [Str] = [
  "2026-12-01,counted,1300,2029-01,",
  "2026-12-15,issued,300,,",
  "2027-01-15,issued,300,,",
  "2027-02-15,issued,300,,",
]

pub const gauze_rows: [Str] = [
  "2026-12-01,counted,60,never,",
  "2026-12-01,counted,25,2026-11,",
  "2027-01-14,issued,60,,",
]

pub fn in_clinic(story: fn()) {
  gloves = card_text(glove_rows)
  gauze = card_text(gauze_rows)
  files: [(Str, [u8])] = [
    ("items.csv", "item,pack_size\ngloves,100\ngauze,50\n"),
    ("cards/gloves.csv", gloves),
    ("cards/gauze.csv", gauze),
  ]
  settings: [Str] = ["DEPOT_URL={peer_address("depot")}", "DEPOT_TOKEN={token}"]
  scenarios.run(main, autostart: false, settings: settings, files: files, story)
}

// ## The clinic's files

// Each row has an item and its pack size, and then these columns.
pub fn write_items(rows: [Str], columns: Str = "") {
  more = if columns.is_empty() { "" } else { ",{columns}" }
  write_file("items.csv", "item,pack_size{more}\n{rows.map(row => "{row}\n").join("")}")
}

// The depot is told of each change, so that it can check the opening counts.
pub fn give_codes(gloves: Str, gauze: Str) {
  write_items(["gloves,100,{gloves}", "gauze,50,{gauze}"], columns: "depot_code")
  Peers.add_codes("gloves", [gloves])
  Peers.add_codes("gauze", [gauze])
}

// Takes away the two cards that the clinic begins with.
pub fn replace_cards(cards: [(Str, Text)]) {
  remove_file("cards/gloves.csv")
  remove_file("cards/gauze.csv")
  for (name, text) in cards { write_file("cards/{name}.csv", text) }
}

pub fn write_gloves(more_rows: [Str]) {
  write_file("cards/gloves.csv", card_text(glove_rows + more_rows))
}

pub fn counted_on(when: Str, units: Int) -> Text { card_text(["{when},counted,{units},never,"]) }

// For a year, each month's 300 went to a ward on the day that they came.
pub fn handed_over() -> Text {
  var rows = List<Text>()
  for month in 1..=12 {
    rows.push("2025-{month.zero_pad(2)}-01,donated,300,never,")
    rows.push("2025-{month.zero_pad(2)}-01,issued,300,,")
  }

  card_text(rows.map(row => row[..]))
}

pub fn write_road(rows: [Str]) { write_file("road.csv", road_text(rows)) }

// No report is due.
pub fn write_ledger(last_heard: Str, take orders: List<Order>, take unconfirmed: Order? = none) {
  contact = Contact { date: date(last_heard), first_month: date("2099-01-01").year_month() }
  write_file("saved/ledger.json", json.encode(Ledger { contact, orders, unconfirmed }))
}

pub fn saved_ledger() -> Ledger {
  json.decode<Ledger>(read_file("saved/ledger.json") else panic("it was saved"))
}

// ## Commands

pub fn sync() -> Text {
  run = run_command("sync")
  expect run.exit_code == 0 and run.stderr == ""
  run.stdout
}

pub fn expect_failure(command: Str, exit_code: Int, message: Str) {
  run = run_command(command)
  expect run.stderr == "requisition: {message}\n" and run.exit_code == exit_code
}

pub fn expect_plan(as_of: Str, printed: Str) {
  expect run_command("plan {as_of}") == CommandResult { stdout: "{printed}\n" }
}

pub fn no_use(name: Str) -> Text {
  "Check cards/{name}.csv: it's out, with no use to order by. Give its monthly_use in items.csv.\n"
}

// ## The depot

pub fn reported_names() -> List<List<Text>> {
  Peers.reports.map(text => json.decode<Report>(text).items.keys())
}

pub fn expect_filed_once() {
  expect Peers.reports.size == 3
  expect Peers.requested("gloves") == [5] and Peers.requested("gauze") == [3]
}

// An order for five packs of gloves is cut off, and will reach the depot just ahead of the next.
pub fn cut_off_glove_order() {
  write_items(["gloves,100,", "tape,10,50"], columns: "minimum")
  replace_cards([
    ("gloves", card_text(glove_rows)),
    ("tape", card_text(["2027-02-01,counted,50,never,"])),
  ])
  set_peer_behavior("depot", Behavior { path: "/orders", response: :status(503) })
  expect run_command("sync").exit_code == 3 and Peers.orders.is_empty()
  set_peer("depot", :ok)
  Peers.delay(glove_order(1, 5, none, 0, "2027-03-01"))
}

// ## Filing reports

test "the exit code tells a bad connection from a refusal or a bad setting" {
  in_clinic(() => {
    expect_failure(
      "DEPOT_TOKEN=other sync",
      4,
      "can't reach the depot: the depot said 401 unknown clinic",
    )
    expect run_command("DEPOT_URL=nowhere sync").exit_code == 2
    expect run_command("send").exit_code == 2

    set_peer_behavior(
      "depot",
      each(
        Behavior { response: :status(500) },
        Behavior { response: :status(408) },
        Behavior { response: :status(429) },
        Behavior { response: :drop },
        Behavior {
          response: :status(503),
          body: `{"today":"2027-03-01","first_month":"2027-03","orders":[]}`,
        },
        Behavior { body: "<html>Buy more airtime</html>" },
        Behavior { body: `{"today":"2027-03-01","first_month":"2026-12"}` },
      ),
    )
    expect run_command("sync").exit_code == 3 and Peers.reports.is_empty()
    expect run_command("status").stdout.contains("Not heard from the depot yet")
  })
}

test "an account that takes 140 seconds to come is waited for" {
  in_clinic(() => {
    set_peer_behavior("depot", Behavior { path: "/account", send_duration: 140s })
    _ = sync()
    expect_filed_once()
  })
}

type Silence = Int where 0 <= it < 120
type Minutes = Int where 0 <= it <= 10

test "any reply that keeps coming is waited for" (
  seconds_silent: Silence,
  minutes_coming: Minutes,
) {
  set_time_limit(120s)
  in_clinic(() => {
    path = each("/account", "/reports", "/orders")
    slowly = Behavior { path, delay: 1s * seconds_silent, send_duration: 1m * minutes_coming }
    set_peer_behavior("depot", slowly)
    _ = sync()
    expect_filed_once()
  })
}

test "each try is given up after two minutes of silence, before a reply or within it" {
  in_clinic(() => {
    // A write that has been answered with a 2xx isn't sent again.
    (silent, tries) = each(
      (Behavior { path: "/account", response: :stall }, 3),
      (Behavior { path: "/reports", response: :stall }, 3),
      (Behavior { path: "/account", send_duration: day * 30 }, 3),
      (Behavior { path: "/orders", send_duration: day * 30 }, 1),
    )
    set_peer_behavior("depot", silent)
    began = Clock.now()
    expect run_command("sync").exit_code == 3
    expect 2m * tries <= Clock.now() - began < 2m * tries + 10s
  })
}

// ## Placing orders

test "the orders of missed months become one, for what's needed now" {
  in_clinic(() => {
    _ = run_command("order")
    move_clock(day * 31)
    _ = run_command("order")
    move_clock(day * 30)
    write_gloves(["2027-03-15,issued,300,,", "2027-04-30,issued,100,,"])

    expect sync()
      .contains("Placed order 1, in place of the unsent orders of 2027-03-01, 2027-04-01:")
    expect Peers.reports.size == 5 and Peers.requested("gloves") == [8]
    expect not run_command("status").stdout.contains("unsent")
  })
}

test "a queued order is dropped if the need has passed" {
  in_clinic(() => {
    _ = run_command("order")
    write_gloves(["2027-03-01,donated,500,never,"])
    write_file("cards/gauze.csv", card_text(gauze_rows + ["2027-03-01,donated,120,never,"]))
    printed = sync()
    expect printed.contains("Nothing needs ordering.") and not printed.contains("unsent")
    expect Peers.orders.is_empty()
  })
}

test "an unanswered order isn't repeated, even months later or without the ledger" {
  in_clinic(() => {
    _ = sync()
    expect run_command("order").stdout == "Nothing needs ordering.\n"
    move_clock(day * 61)
    remove_file("saved/ledger.json")
    _ = sync()
    expect Peers.requested("gloves") == [5] and Peers.requested("gauze") == [3]
  })
}

test "what was turned down waits for next month's order, unless one is queued" {
  in_clinic(() => {
    _ = sync()
    Peers.answer(1, "gauze", 1, 1)
    _ = sync()
    expect Peers.requested("gauze") == [3]

    if each(true, false) { _ = run_command("order") } else { move_clock(day * 31) }
    _ = sync()
    expect Peers.requested("gauze") == [3, 2] and Peers.requested("gloves") == [5, 0]
  })
}

test "an order doesn't hold back the one for the same month of the next year" {
  in_clinic(() => {
    _ = sync()
    Peers.answer(1, "gauze", 1, 1)
    move_clock(day * 366)
    expect sync().contains("Filed the report for 2028-02.\nPlaced order 2:")
    expect Peers.requested("gauze") == [3, 2]
  })
}

test "a month's order holds back another until the month's last day" {
  in_clinic(() => {
    _ = sync()
    Peers.answer(1, "gauze", 1, 1)
    move_clock(day * 30)
    _ = sync()
    expect Peers.requested("gauze") == [3]
  })
}

test "a reply for another number isn't taken for the order" {
  in_clinic(() => {
    _ = sync()
    Peers.answer(1, "gauze", 1, 1)
    move_clock(day * 31)
    number = each(1, 3)
    body = json.encode(glove_order(number, 7, none, 0))
    set_peer_behavior("depot", Behavior { path: "/orders", body })
    expect_failure("sync", 4, "can't place order 2: the depot answered for order {number}")

    // The depot did keep it, so it counts as coming, and the next sync finds it there.
    expect run_command("order").stdout == "Nothing needs ordering.\n"
    expect run_command("status").stdout.contains("Order 2 may not have reached the depot.")
    set_peer("depot", :ok)
    expect not sync().contains("Placed") and Peers.requested("gauze") == [3, 2]
  })
}

test "an order whose reply was lost counts as coming, and isn't sent again" {
  in_clinic(() => {
    set_peer_behavior("depot", Behavior { path: "/orders", delay: 5m })
    expect run_command("sync").exit_code == 3
    expect run_command("status").stdout.contains("Order 1 may not have reached the depot.")
    expect run_command("order").stdout == "Nothing needs ordering.\n"

    set_peer("depot", :ok)
    expect not sync().contains("Placed") and Peers.requested("gloves") == [5]
  })
}

test "an order that never arrived, or was refused, is replaced by a current one" {
  in_clinic(() => {
    (status, exit_code) = each((503, 3), (422, 4))
    set_peer_behavior("depot", Behavior { path: "/orders", response: :status(status) })
    expect run_command("sync").exit_code == exit_code
    expect run_command("status").stdout.contains("the unsent order of") == (status == 422)

    set_peer("depot", :ok)
    write_gloves(["2027-03-01,issued,200,,"])
    expect sync().contains("Placed order 1, in place of the unsent order of 2027-03-01:")
    expect Peers.requested("gloves") == [7]
  })
}

test "nothing is ordered while a card names an order that the depot doesn't have" {
  in_clinic(() => {
    write_gloves(["2027-03-01,received,100,never,1"])
    expect_failure("sync", 1, "cards/gloves.csv names order 1, which the depot doesn't have")
    expect Peers.orders.is_empty()
  })
}

test "a card can't name the number that the next order will get" {
  in_clinic(() => {
    _ = sync()
    move_clock(day * 31)
    write_gloves(["2027-03-10,received,100,never,1", "2027-03-11,missing,100,,2"])
    expect_failure("sync", 1, "cards/gloves.csv names order 2, which the depot doesn't have")
    expect Peers.orders.size == 1
    expect run_command("status").stdout.contains("Last heard from the depot on 2027-04-01.")
  })
}

test "a back order isn't requested again because a card gives it up as missing" {
  in_clinic(() => {
    _ = sync()
    Peers.answer(1, "gloves", 5, 2)
    move_clock(day * each(31, 11))
    write_gloves([
      "2027-03-10,issued,100,,",
      "2027-03-12,received,200,never,1",
      "2027-03-12,missing,300,,1",
    ])
    run = run_command("sync")
    expect Peers.requested("gloves") == [5]
    expect run.exit_code == 1
    expect run.stderr
      == "requisition: cards/gloves.csv has more missing from order 1 than the depot has shipped, "
        + "and the rest is still to come\n"
  })
}

test "what was shipped and never came is requested again, though the rest is still to come" {
  in_clinic(() => {
    _ = sync()
    Peers.answer(1, "gloves", 5, 2)
    write_gloves(["2027-03-01,received,100,never,1", "2027-03-01,missing,100,,1"])

    // This is queued before the clinic has heard that anything was shipped.
    expect run_command("order").stdout.ends_with(":\n  gloves  1  x 100\n")
    _ = sync()
    expect Peers.requested("gloves") == [5, 1]
  })
}

test "nothing is ordered from a depot that has lost an order" {
  in_clinic(() => {
    _ = sync()
    Peers.lose_orders()
    expect_failure("sync", 4, "the depot no longer has order 1, so ask them about it")
    expect Peers.orders.is_empty()

    // It stays that way until someone deletes the ledger.
    expect run_command("sync").exit_code == 4 and Peers.orders.is_empty()
    remove_file("saved/ledger.json")
    expect sync().contains("Placed order 1:")
  })
}

test "nothing is sent to a depot that has another order under our number" {
  in_clinic(() => {
    _ = sync()
    ours = read_file("saved/ledger.json")
    Peers.set_orders([order_of(1, "2027-03-20", [("tape", Line { pack_size: 10, requested: 3 })])])
    move_clock(day * 31)
    expect_failure("sync", 4, "the depot no longer has order 1, so ask them about it")
    expect Peers.reports.size == 3 and Peers.orders.size == 1
    expect read_file("saved/ledger.json") == ours
  })
}

// ## The road

test "a sync orders for the closed days too, and only once" {
  in_clinic(() => {
    write_road(["delivery,30,,", "closed,,2027-04-01,2027-05-10"])
    _ = sync()
    expect Peers.requested("gloves") == [12] and Peers.requested("gauze") == [4]

    // The order is held up until the road opens.
    Peers.set_due(1, date("2027-04-01"))
    printed = sync()
    expect printed.contains("40 days (31 days short of its delivery)")
    expect printed.contains("  2027-05-11\n")
    expect run_command("order").stdout == "Nothing needs ordering.\n"
  })
}

// ## Failures and races

test "whatever fails, each report and the order are filed once" {
  set_time_limit(120s)
  in_clinic(() => {
    _ = run_command("order")
    _ = simulate(() => run_command("sync"))
    printed = sync()
    expect_filed_once()

    // Nothing is left waiting or in doubt.
    expect printed.ends_with("\n\nLast heard from the depot on 2027-03-01.\n")
  })
}

test "three people can sync at once over a bad line" {
  set_time_limit(120s)
  in_clinic(() => {
    set_peer("depot", :flaky(30))
    _ = simulate(only: [], () => tasks.map_index(3, _ => run_command("sync")))
    set_peer("depot", :ok)
    _ = sync()
    expect_filed_once()
  })
}

test "an order that's queued during a slow sync waits for it, and allows for what it placed" {
  in_clinic(() => {
    set_peer("depot", :slow(20s))
    runs = tasks.map_index(2, person => {
      if person == 0 { return run_command("sync") }
      wait(5s)
      run_command("order")
    })

    expect runs[0].exit_code == 0
    expect runs[1].exit_code == 0 and runs[1].stdout == "Nothing needs ordering.\n"
    expect runs[1].stderr.starts_with("waiting for the lock on saved/")
    expect_filed_once()
  })
}

type Happening =
  | use_some
  | correct_card
  | month_passes
  | queue
  | sync_badly
  | approve_half
  | deliver
  | change_code

type Story = List<Happening> where it.size <= 12

// The minimum is far above three months' use, so the right amount is known without a forecast.
test "whatever happens, the gloves held and coming end at the minimum, and never pass it by a pack" (
  story: Story,
) {
  set_time_limit(120s)
  in_clinic(() => {
    write_items(["gloves,100,3000"], columns: "minimum")
    remove_file("cards/gauze.csv")
    Peers.add_codes("gloves", ["MS0421", "MS0412"])
    var in_turn: List<Text> = ["MS0421", "MS0412", ""]
    var rows = glove_rows.map(row => "{row}"), on_shelf = 400, answered = 0, delivered = 0
    for happening in story + [Happening.queue] {
      today = time.date(Clock.now())
      match happening {
        :use_some | :correct_card => {
          rows.push("{if happening is :use_some { today } else { date("2026-12-31") }},issued,30,,")
          on_shelf -= 30
        }
        :month_passes => move_clock(day * 31)
        :queue => expect run_command("order").exit_code == 0
        :sync_badly => {
          set_peer("depot", :flaky(40))
          _ = run_command("sync")
          set_peer("depot", :ok)
        }
        :approve_half => if answered < Peers.orders.size {
          packs = glove_packs()[answered] / 2
          name = Peers.orders[answered].items.keys()[0]
          answered += 1
          Peers.answer(answered, name, packs, packs)
        }
        :deliver => if delivered < answered {
          units = glove_packs()[delivered] / 2 * 100
          delivered += 1
          rows.push("{today},received,{units},never,{delivered}")
          on_shelf += units
        }
        :change_code => {
          code = in_turn.remove(0)
          write_items(["gloves,100,3000,{code}"], columns: "minimum,depot_code")
          in_turn.push(code)
        }
      }

      write_file("cards/gloves.csv", card_text(rows.map(row => row[..])))
      expect on_shelf + gloves_owed(answered, delivered) < 3100
    }

    // The first sync brings the depot's answers, so that the queued order knows of them.
    wait(1m)
    _ = sync()
    _ = run_command("order")
    _ = sync()
    expect 3000 <= on_shelf + gloves_owed(answered, delivered) < 3100
    expect reported_names().all(names => names.size == 1)
    expect Peers.orders.all(order => order.items.size == 1)
    expect Peers.reports.size == date("2026-12-01").months_until(time.date(Clock.now()))
  })
}

// The packs in each order, whatever it calls them.
fn glove_packs() -> List<Int> {
  Peers.orders.map(order => order.items.values().sum(line => line.requested))
}

fn gloves_owed(answered: Int, delivered: Int) -> Int {
  packs = glove_packs()
  100 * (packs[delivered..answered].sum(count => count / 2) + packs[answered..].sum())
}
