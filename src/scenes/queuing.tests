// Queuing an order with `order`, which needs no connection.
import server/scenarios {
  CommandResult, Peers, check_all_or_nothing, check_concurrent, day, move_clock, read_file,
  run_command, write_file,
}
import ../fake_depot { FakeDepot }
import ../main {
  counted_on, in_clinic, no_use, replace_cards, write_items, write_ledger, write_road,
}
import ../orders { Line }
import ../samples { card_text, order_of }

with scenarios
with Peers = FakeDepot {}

test "orders wait in a queue, one for each day that they were made" {
  in_clinic(() => {
    stdout = """
      Queued an order, which will be brought up to date when it's sent:
        gloves  5  x 100
        gauze   3  x 50

      """
    expect run_command("order") == CommandResult { stdout }
    expect run_command("order") == CommandResult { stdout }

    move_clock(day * 31)
    expect run_command("order").exit_code == 0
    expect run_command("status").stdout.ends_with(
      "the unsent orders of 2027-03-01, 2027-04-01.\n"
        + "Check cards/gloves.csv: nothing has been written since 2027-02-15.\n"
    )
  })
}

test "nothing is queued if nothing is needed" {
  in_clinic(() => {
    write_file("cards/gloves.csv", card_text([]))
    write_file("cards/gauze.csv", card_text([]))
    stdout = "Nothing needs ordering.\n{no_use("gloves")}{no_use("gauze")}"
    expect run_command("order") == CommandResult { stdout }
    expect read_file("saved/ledger.json") is none
  })
}

test "what's missing is asked for again, with what was turned down, but not a back order" {
  in_clinic(() => {
    rows = [
      "2025-03-01,counted,0,never,", "2025-04-02,received,250,never,1", "2025-04-02,missing,150,,1",
    ]
    write_items(["gloves,100,300,"], columns: "monthly_use,depot_code")
    replace_cards([("gloves", card_text(rows))])
    line = Line { pack_size: 100, requested: 9, approved: 6, shipped: 4 }
    write_ledger("2025-04-02", [order_of(1, "2025-03-01", [("gloves", line)])])
    stdout = """
      Queued an order, which will be brought up to date when it's sent:
        gloves  5  x 100

      """
    expect run_command("order") == CommandResult { stdout }
    stderr = "requisition: 2099-01-01 is after today, 2027-03-01\n"
    expect run_command("plan 2099-01-01") == CommandResult { exit_code: 2, stderr }
  })
}

test "an order allows for what's used before it arrives" {
  in_clinic(() => {
    write_items(
      ["gloves,100,,300", "swabs,100,,300", "tape,10,,30"],
      columns: "minimum,monthly_use",
    )
    replace_cards([
      ("gloves", counted_on("2025-03-01", 400)),
      ("swabs", counted_on("2025-03-01", 0)),
      ("tape", counted_on("2025-03-01", 120)),
    ])
    write_road(["delivery,30,,"])
    stdout = """
      Queued an order, which will be brought up to date when it's sent:
        gloves  8  x 100
        swabs   9  x 100

      """
    expect run_command("order") == CommandResult { stdout }
  })
}

test "whatever fails, an order is queued whole or not at all" {
  in_clinic(() => check_all_or_nothing("order", reads: ["status"]))
}

test "queuing an order is safe beside another command" {
  in_clinic(() => check_concurrent("order", each("order", "status"), reads: ["status"]))
}
