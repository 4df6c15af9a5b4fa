// The tests in scenes/ run the real main on a simulated machine, and each begins on 2027-03-01.
// This is the clinic that they start from, with the helpers that several of their files share.
import json
import server/scenarios {
  Behavior, CommandResult, Peers, peer_address, read_file, remove_file, run_command, set_peer,
  set_peer_behavior, write_file,
}
import ./fake_depot { FakeDepot, token }
import ./ledger { Contact, Ledger }
import ./orders { Order }
import ./report { Report }
import ./samples { card_text, date, glove_order, road_text }

with scenarios
with Peers = FakeDepot {}

// Gloves are used at 300 a month. The gauze ran out in January, apart from a lot that has expired.
pub const glove_rows: [Str] = [
  "2026-12-01,counted,1300,2029-01,",
  "2026-12-15,issued,300,,",
  "2027-01-15,issued,300,,",
  "2027-02-15,issued,300,,",
]

pub const gauze_rows: [Str] = [
  "2026-12-01,counted,60,never,",
  "2026-12-01,counted,25,2026-11,",
  "2027-01-14,issued,60,,",
]

pub fn in_clinic(story: fn()) {
  gloves = card_text(glove_rows)
  gauze = card_text(gauze_rows)
  files: [(Str, [u8])] = [
    ("items.csv", "item,pack_size\ngloves,100\ngauze,50\n"),
    ("cards/gloves.csv", gloves),
    ("cards/gauze.csv", gauze),
  ]
  settings: [Str] = ["DEPOT_URL={peer_address("depot")}", "DEPOT_TOKEN={token}"]
  scenarios.run(main, autostart: false, settings: settings, files: files, story)
}

// ## The clinic's files

// Each row has an item and its pack size, and then these columns.
pub fn write_items(rows: [Str], columns: Str = "") {
  more = if columns.is_empty() { "" } else { ",{columns}" }
  write_file("items.csv", "item,pack_size{more}\n{rows.map(row => "{row}\n").join("")}")
}

// The depot is told of each change, so that it can check the opening counts.
pub fn give_codes(gloves: Str, gauze: Str) {
  write_items(["gloves,100,{gloves}", "gauze,50,{gauze}"], columns: "depot_code")
  Peers.add_codes("gloves", [gloves])
  Peers.add_codes("gauze", [gauze])
}

// Takes away the two cards that the clinic begins with.
pub fn replace_cards(cards: [(Str, Text)]) {
  remove_file("cards/gloves.csv")
  remove_file("cards/gauze.csv")
  for (name, text) in cards { write_file("cards/{name}.csv", text) }
}

pub fn write_gloves(more_rows: [Str]) {
  write_file("cards/gloves.csv", card_text(glove_rows + more_rows))
}

pub fn counted_on(when: Str, units: Int) -> Text { card_text(["{when},counted,{units},never,"]) }

// For a year, each month's 300 went to a ward on the day that they came.
pub fn handed_over() -> Text {
  var rows = List<Text>()
  for month in 1..=12 {
    rows.push("2025-{month.zero_pad(2)}-01,donated,300,never,")
    rows.push("2025-{month.zero_pad(2)}-01,issued,300,,")
  }

  card_text(rows.map(row => row[..]))
}

pub fn write_road(rows: [Str]) { write_file("road.csv", road_text(rows)) }

// No report is due.
pub fn write_ledger(last_heard: Str, take orders: List<Order>, take unconfirmed: Order? = none) {
  contact = Contact { date: date(last_heard), first_month: date("2099-01-01").year_month() }
  write_file("saved/ledger.json", json.encode(Ledger { contact, orders, unconfirmed }))
}

pub fn saved_ledger() -> Ledger {
  json.decode<Ledger>(read_file("saved/ledger.json") else panic("it was saved"))
}

// ## Commands

pub fn sync() -> Text {
  run = run_command("sync")
  expect run.exit_code == 0 and run.stderr == ""
  run.stdout
}

pub fn expect_failure(command: Str, exit_code: Int, message: Str) {
  run = run_command(command)
  expect run.stderr == "requisition: {message}\n" and run.exit_code == exit_code
}

pub fn expect_plan(as_of: Str, printed: Str) {
  expect run_command("plan {as_of}") == CommandResult { stdout: "{printed}\n" }
}

pub fn no_use(name: Str) -> Text {
  "Check cards/{name}.csv: it's out, with no use to order by. Give its monthly_use in items.csv.\n"
}

// ## The depot

pub fn reported_names() -> List<List<Text>> {
  Peers.reports.map(text => json.decode<Report>(text).items.keys())
}

pub fn expect_filed_once() {
  expect Peers.reports.size == 3
  expect Peers.requested("gloves") == [5] and Peers.requested("gauze") == [3]
}

// An order for five packs of gloves is cut off, and will reach the depot just ahead of the next.
pub fn cut_off_glove_order() {
  write_items(["gloves,100,", "tape,10,50"], columns: "minimum")
  replace_cards([
    ("gloves", card_text(glove_rows)),
    ("tape", card_text(["2027-02-01,counted,50,never,"])),
  ])
  set_peer_behavior("depot", Behavior { path: "/orders", response: :status(503) })
  expect run_command("sync").exit_code == 3 and Peers.orders.is_empty()
  set_peer("depot", :ok)
  Peers.delay(glove_order(1, 5, none, 0, "2027-03-01"))
}
