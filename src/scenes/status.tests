// What `status` shows of the shelf and of what's coming.
import server/scenarios { CommandResult, Peers, day, move_clock, run_command, write_file }
import ../fake_depot { FakeDepot }
import ../main {
  counted_on, in_clinic, no_use, replace_cards, sync, write_gloves, write_items, write_ledger,
  write_road,
}
import ../orders { Line, Order }
import ../samples { card_text, date, glove_order, order_of }

with scenarios
with Peers = FakeDepot {}

test "status puts what runs out first at the top" {
  in_clinic(() => {
    stdout = """
      Item    Available  Expired  Monthly use  Coming  Lasts
      gauze           0       25           40       0  OUT
      gloves        400        0          300       0  40 days

      Not heard from the depot yet, so what's coming is unknown.

      """
    expect run_command("status") == CommandResult { stdout }
  })
}

test "today is the clinic's own date, and not the one in Greenwich" {
  in_clinic(() => {
    // This is just after 23:00 in Greenwich, and 01:00 the next day in Zambia.
    move_clock(14h)
    write_file("cards/gauze.csv", card_text(["2027-03-01,donated,25,2027-03-01,"]))
    expect run_command("TZ=UTC status").stdout.contains("gauze          25        0")
    expect run_command("TZ=CAT-2 status").stdout.contains("gauze           0       25")
  })
}

test "status follows a partial approval from the depot to the shelf, without a connection" {
  in_clinic(() => {
    _ = sync()
    Peers.answer(1, "gloves", 4, 3)
    Peers.set_due(1, date("2027-03-11"))
    stdout = """
      The depot is up to date.

      Item    Available  Expired  Monthly use  Coming  Lasts
      gauze           0       25           40     150  OUT (10 days short of its delivery)
      gloves        400        0          300     400  40 days

      Order  Item    Unanswered  Approved  On the road  Turned down  Due
      1      gloves           0       100          300          100  2027-03-11
      1      gauze          150         0            0            0  2027-03-11

      Last heard from the depot on 2027-03-01.

      """
    expect sync() == stdout

    move_clock(day * 31)
    write_gloves(["2027-03-12,received,500,2029-06,1"])
    later = """
      Item    Available  Expired  Monthly use  Coming  Lasts
      gauze           0       25           40     150  OUT
      gloves        900        0          200       0  135 days

      Order  Item    Unanswered  Approved  On the road  Turned down  Due
      1      gloves           0         0            0          100
      1      gauze          150         0            0            0  2027-03-11 (late)

      Last heard from the depot on 2027-03-01.
      Waiting for a connection: 1 report, from 2027-03.
      Check cards/gloves.csv: it has more from order 1 than was expected.

      """
    expect run_command("status") == CommandResult { stdout: later }
  })
}

test "status moves a due date off the closed road, and points out a card that's far behind" {
  in_clinic(() => {
    rows = ["2025-02-01,counted,500,never,", "2025-03-01,issued,100,,"]
    write_items(["gloves,100,,"], columns: "minimum,monthly_use")
    replace_cards([("gloves", card_text(rows))])
    write_road(["delivery,30,,", "closed,,2098-12-15,2099-03-31"])
    order = Order { ..glove_order(1, 9, 9, 0, "2025-03-01"), due: date("2099-01-10") }
    write_ledger("2025-03-01", [order])
    stdout = """
      Item    Available  Expired  Monthly use  Coming  Lasts
      gloves        400        0            0     900  over a year

      Order  Item    Unanswered  Approved  On the road  Turned down  Due
      1      gloves           0       900            0            0  2099-04-01

      Last heard from the depot on 2025-03-01.
      Check cards/gloves.csv: 900 from order 1 of 2025-03-01 still count as coming.
      Check cards/gloves.csv: nothing has been written since 2025-03-01.

      """
    expect run_command("status") == CommandResult { stdout }
  })
}

// ## Check lines

test "a card that's behind is pointed out, and its figures stay" {
  in_clinic(() => {
    write_items(["gloves,100,300", "tape,10,20"], columns: "monthly_use")
    replace_cards([
      ("gloves", card_text(["2025-03-01,issued,100,,", "2025-02-01,counted,500,never,"])),
      ("tape", card_text(["2025-02-01,counted,0,never,"])),
    ])
    stdout = """
      Item    Available  Expired  Monthly use  Coming  Lasts
      tape            0        0           20       0  OUT
      gloves        400        0          300       0  40 days

      Not heard from the depot yet, so what's coming is unknown.
      Check cards/gloves.csv: nothing has been written since 2025-03-01.

      """
    expect run_command("status") == CommandResult { stdout }
  })
}

test "an old order that a fresh card doesn't have is pointed out, and still counts" {
  in_clinic(() => {
    rows = ["2025-06-01,counted,70,never,", "2025-06-01,issued,70,,"]
    write_items(["gloves,100"])
    replace_cards([("gloves", card_text(rows))])
    write_file(
      "saved/ledger.json",
      `{"contact": {"date": "2025-06-01", "first_month": "2099-01"}, "last_report": null, `
        + `"orders": [{"number": 1, "date": "2025-03-01", "items": {"gloves": {"pack_size": 100, `
        + `"requested": 9, "approved": 9, "shipped": 9}}}], "unconfirmed": null, "unsent": []}`,
    )
    stdout = """
      Item    Available  Expired  Monthly use  Coming  Lasts
      gloves          0        0          300     900  OUT

      Order  Item    Unanswered  Approved  On the road  Turned down  Due
      1      gloves           0         0          900            0

      Last heard from the depot on 2025-06-01.
      Check cards/gloves.csv: 900 from order 1 of 2025-03-01 still count as coming.

      """
    expect run_command("status") == CommandResult { stdout }
    expect run_command("order").stdout == "Nothing needs ordering.\n"
  })
}

test "a card with more than was expected comes first, with its line on having no use" {
  in_clinic(() => {
    write_items(["gloves,100", "gauze,10"])
    replace_cards([
      ("gloves", counted_on("2025-03-01", 0)),
      ("gauze", card_text(["2025-03-10,received,5,2025-04,1"])),
    ])
    write_ledger("2025-03-01", [
      order_of(1, "2025-03-01", [("gloves", Line { pack_size: 100, requested: 3 })]),
    ])
    stdout = """
      Item    Available  Expired  Monthly use  Coming  Lasts
      gloves          0        0            0     300  OUT
      gauze           0        5            0       0  OUT

      Order  Item    Unanswered  Approved  On the road  Turned down  Due
      1      gloves         300         0            0            0

      Last heard from the depot on 2025-03-01.
      {no_use("gauze")}Check cards/gauze.csv: it has more from order 1 than was expected.
      {no_use("gloves")}Check cards/gloves.csv: 300 from order 1 of 2025-03-01 still count as coming.

      """
    expect run_command("status") == CommandResult { stdout }
  })
}
