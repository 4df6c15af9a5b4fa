// Items that are renamed, also_called, and lines that are no item's.
import server/scenarios {
  CommandResult, Peers, day, move_clock, read_file, remove_file, run_command, write_file,
}
import ../fake_depot { FakeDepot }
import ../main {
  counted_on, expect_failure, expect_plan, give_codes, handed_over, in_clinic, replace_cards,
  reported_names, saved_ledger, sync, write_gloves, write_items, write_ledger,
}
import ../orders { Line }
import ../samples { card_text, glove_order, order_of, shipped_line }

with scenarios
with Peers = FakeDepot {}

fn rename_gloves(code: Str, also_called: Str) {
  if read_file("cards/gloves.csv") is some(card) {
    remove_file("cards/gloves.csv")
    write_file("cards/exam-gloves.csv", card)
  }

  write_items(
    ["exam-gloves,100,{code},{also_called}", "gauze,50,,"],
    columns: "depot_code,also_called",
  )
}

fn no_items(name: Str, number: Int = 1) -> Text {
  "Check items.csv: order {number} has {name}, which is no item's."
}

fn expect_held_back(message: Str) {
  expect run_command("status").stdout.ends_with("\n{message}\n")
  for command in ["order", "plan"] {
    expect run_command(command)
      == CommandResult { exit_code: 1, stderr: "requisition: {message}\n" }
  }
}

test "a renamed item isn't ordered again, and also_called gives it back its orders and count" {
  in_clinic(() => {
    _ = sync()
    rename_gloves("", "")
    expect_held_back(no_items("gloves"))

    // No order is due this month.
    expect sync().ends_with("{no_items("gloves")}\n")

    rename_gloves("", "gloves")
    Peers.add_codes("gloves", ["exam-gloves"])
    move_clock(day * 31)
    expect sync().contains("Nothing needs ordering.")
    expect reported_names()[3] == ["exam-gloves", "gauze"]
    expect Peers.reports[3].contains(`"exam-gloves":{"opening":400,"corrected":0,`)
  })
}

test "an item that's renamed but keeps its code isn't ordered again, even if the code then moves" {
  in_clinic(() => {
    give_codes("MS0412", "")
    _ = sync()
    rename_gloves("MS0412", "")
    before = sync()
    write_items(["exam-gloves,100,", "gauze,50,MS0412"], columns: "depot_code")
    expect sync() == before and run_command("order").stdout == "Nothing needs ordering.\n"
  })
}

test "once the codes are lost, a sync files the reports and keeps the queue, until they're given" {
  in_clinic(() => {
    give_codes("OLD1", "")
    _ = sync()
    give_codes("NEW2", "")
    write_gloves(["2027-03-01,issued,100,,"])
    move_clock(day * 31)
    _ = sync()
    write_gloves(["2027-03-01,issued,100,,", "2027-04-01,discarded,300,2029-01,"])
    _ = run_command("order")
    queued = saved_ledger().unsent
    remove_file("saved/codes.json")
    move_clock(day * 30)
    expect_failure("sync", 1, no_items("OLD1"))
    expect Peers.reports.size == 5 and Peers.orders.size == 1
    expect queued.size == 1 and saved_ledger().unsent == queued

    write_items(["gloves,100,NEW2,OLD1", "gauze,50,,"], columns: "depot_code,also_called")
    expect sync().starts_with("Placed order 2")

    // 702 are needed at 234 a month, and 500 are coming.
    expect Peers.orders[1].items.keys() == ["NEW2"] and Peers.requested("NEW2") == [0, 3]
  })
}

test "a line that the depot has renamed holds back the order until items.csv has its code" {
  in_clinic(() => {
    _ = sync()
    move_clock(day * 31)
    Peers.rename_in_orders("gloves", "MS0412")
    expect_failure("sync", 1, no_items("MS0412"))
    expect Peers.reports.size == 4
    expect_held_back(no_items("MS0412"))

    give_codes("MS0412", "")
    expect sync().starts_with("Nothing needs ordering.")
  })
}

test "a line that's no item's is passed over after 365 days, or if it was turned down" {
  in_clinic(() => {
    write_items(["gloves,100,,300"], columns: "minimum,monthly_use")
    replace_cards([("gloves", counted_on("2024-06-01", 100))])
    lines: List<(Text, Line)> = [
      ("swabs", Line { pack_size: 100, requested: 4, approved: 0 }),
      ("gloves", Line { pack_size: 100, requested: 2 }),
    ]
    write_ledger("2025-05-01", [
      order_of(1, "2024-06-01", [("MS0977", shipped_line(10, 8))]),
      order_of(2, "2025-05-01", lines),
    ])
    expect_failure("plan 2025-06-01", 1, no_items("MS0977"))
    expect_plan(
      "2025-06-02",
      """
        An order placed on 2025-06-02 arrives on 2025-06-02 and has to last through 2025-08-30.
          gloves  6  x 100
        Nothing will run short.
        """,
    )
  })
}

test "a line that's no item's is reported ahead of a doubtful estimate" {
  in_clinic(() => {
    write_items(["gloves,100"])
    replace_cards([("gloves", handed_over())])
    write_ledger("2026-05-20", [
      order_of(1, "2026-05-20", [("MS0977", Line { pack_size: 10, requested: 4 })]),
    ])
    expect run_command(each("plan 2026-06-01", "order"))
      == CommandResult { exit_code: 1, stderr: "requisition: {no_items("MS0977")}\n" }
  })
}

test "status ends with each line that's no item's, even in an order that's in doubt" {
  in_clinic(() => {
    cut = Line { pack_size: 10, requested: 4, approved: 0, shipped: 1 }
    held = order_of(1, "2026-11-01", [("b", cut), ("gloves", cut), ("a", shipped_line(1, 1))])
    in_doubt = order_of(2, "2027-03-02", [("a", Line { pack_size: 1, requested: 1 })])
    write_ledger("2026-11-01", [held], in_doubt)
    expect run_command("status").stdout
      .ends_with("still count as coming.\n{no_items("b")}\n{no_items("a")}\n{no_items("a", 2)}\n")
  })
}

test "an order that arrives late for an item that's since been renamed holds back the rest" {
  in_clinic(() => {
    Peers.delay(glove_order(1, 5, none, 0, "2027-03-01"))
    rename_gloves("", "")
    expect sync().ends_with("the unsent order of 2027-03-01.\n{no_items("gloves")}\n")
    expect_failure("sync", 1, no_items("gloves"))

    rename_gloves("", "gloves")
    expect sync().contains(":\n  gauze  3  x 50\n") and Peers.requested("exam-gloves") == [0, 0]
  })
}

test "the lines under each of an item's other names are its own" {
  in_clinic(() => {
    rows = ["2025-03-01,counted,0,never,", "2025-04-01,received,100,never,1"]
    write_items(
      ["exam-gloves,100,300,MS0412,gloves OLD1"],
      columns: "monthly_use,depot_code,also_called",
    )
    replace_cards([("exam-gloves", card_text(rows))])
    write_ledger("2025-05-01", [
      order_of(1, "2025-03-01", [("gloves", shipped_line(100, 3))]),
      order_of(2, "2025-04-01", [("OLD1", shipped_line(100, 2))]),
      order_of(3, "2025-05-01", [("MS0412", Line { pack_size: 100, requested: 1 })]),
    ])
    expect_plan(
      "2025-06-01",
      """
        An order placed on 2025-06-01 arrives on 2025-06-01 and has to last through 2025-08-29.
          exam-gloves  3  x 100
        Nothing will run short.
        """,
    )
  })
}

test "another name that could mean two items stops every command" {
  in_clinic(() => {
    write_items(
      ["gloves,100,MS0412,OLD1 MS0099", "gauze,50,MS0099,"],
      columns: "depot_code,also_called",
    )
    stderr = "requisition: items.csv: MS0099 is under also_called, but another row has it too\n"
    expect run_command(each("status", "plan", "order", "sync"))
      == CommandResult { exit_code: 1, stderr }
  })
}
