// What `plan` shows, for today or an earlier date.
import server/scenarios { CommandResult, Peers, read_file, run_command, write_file }
import ../fake_depot { FakeDepot }
import ../main {
  counted_on, expect_failure, expect_plan, handed_over, in_clinic, replace_cards, sync, write_items,
  write_ledger, write_road,
}
import ../orders { Line, Order }
import ../samples { card_text, glove_order, order_of }

with scenarios
with Peers = FakeDepot {}

test "plan shows the packs that order queues, and saves nothing" {
  in_clinic(() => {
    write_road(["delivery,45,,", "closed,,2027-05-01,2027-05-10"])
    packs = "  gloves  10  x 100\n  gauze    3  x 50"
    stdout = """
      An order placed on 2027-03-01 arrives on 2027-04-15 and has to last through 2027-07-23.
      {packs}
      Order and sync by 2027-03-16 to beat the road closing on 2027-05-01.
      gauze will be short from 2027-03-01 to 2027-04-14: borrow 60.
      gloves will be short from 2027-04-10 to 2027-04-14: borrow 50.

      """
    expect run_command("DEPOT_URL=nowhere plan") == CommandResult { stdout }
    expect read_file("saved/ledger.json") is none
    expect run_command("order").stdout.ends_with(":\n{packs}\n")

    // A queued order changes nothing, and a placed one only the packs.
    expect run_command("plan") == CommandResult { stdout }
    _ = sync()
    expect run_command("plan").stdout == stdout.replace(packs, "Nothing needs ordering.")
  })
}

test "plan refuses whatever order would" {
  in_clinic(() => {
    (name, text): (Str, Text) = each(
      ("cards/gloves.csv", handed_over()),
      ("cards/gloves.csv", counted_on("2027-03-02", 5)),
      ("items.csv", "item,pack_size,minimum,monthly_use\ngloves,1,2000000,\ngauze,50,,\n"),
      ("saved/ledger.json", "["),
    )
    write_file(name, text)
    refusal = run_command("plan")
    expect refusal.exit_code == 1 and refusal == run_command("order")
  })
}

test "a plan before the rains lasts through them, and says when to order by" {
  in_clinic(() => {
    write_items(["gloves,100,,300"], columns: "minimum,monthly_use")
    replace_cards([("gloves", counted_on("2025-11-01", 50))])
    write_road(["delivery,30,,", "closed,,2025-12-15,2026-03-31"])
    expect_plan(
      "2025-11-01",
      """
        An order placed on 2025-11-01 arrives on 2025-12-01 and has to last through 2026-06-15.
          gloves  20  x 100
        Order and sync by 2025-11-14 to beat the road closing on 2025-12-15.
        gloves will be short from 2025-11-06 to 2025-11-30: borrow 250.
        """,
    )
  })
}

test "a late delivery isn't ordered again, and the plan shows the gap that it leaves" {
  in_clinic(() => {
    write_items(["gloves,10,,300", "tape,10,,30"], columns: "minimum,monthly_use")
    replace_cards([("gloves", counted_on("2025-06-01", 50)), ("tape", counted_on("2025-06-01", 2))])
    write_road(["delivery,14,,"])
    shipped = Line { pack_size: 10, requested: 1, approved: 1, shipped: 1 }
    approved = Line { pack_size: 10, requested: 90, approved: 90 }
    cut = Line { pack_size: 10, requested: 9, approved: 6 }
    write_ledger("2025-05-20", [
      order_of(1, "2025-04-01", [("gloves", shipped)], due: "2025-06-03"),
      order_of(2, "2025-05-01", [("gloves", approved)], due: "2025-07-16"),
      order_of(3, "2025-05-20", [("tape", cut)], due: "2026-01-01"),
    ])
    expect_plan(
      "2025-06-01",
      """
        An order placed on 2025-06-01 arrives on 2025-06-15 and has to last through 2025-09-12.
          tape  3  x 10
        tape will be short from 2025-06-03 to 2025-06-14: borrow 12.
        gloves will be short from 2025-06-07 to 2025-07-15: borrow 390.
        tape will be short from 2025-07-15 to 2025-09-12: borrow 60.
        """,
    )
  })
}

test "an order that misses the road waits for it to open, while the shelf expires" {
  in_clinic(() => {
    splints = ["2025-11-20,counted,5,2026-03-31,", "2025-11-20,counted,3,2026-04-01,"]
    write_items(["gauze,1,,20", "splints,2,6,0", "tape,10,200,30"], columns: "minimum,monthly_use")
    replace_cards([
      ("gauze", card_text(["2025-11-20,counted,500,2026-01-31,"])),
      ("splints", card_text(splints)),
      ("tape", counted_on("2025-11-20", 200)),
    ])
    write_road([
      "delivery,30,,",
      "closed,,2026-02-01,2026-03-31",
      "closed,,2025-12-15,2026-02-10",
      "closed,,2026-06-30,2026-07-05",
    ])
    expect_plan(
      "2025-11-20",
      """
        An order placed on 2025-11-20 arrives on 2026-04-01 and has to last through 2026-06-29.
          gauze    60  x 1
          splints   2  x 2
          tape     14  x 10
        gauze will be short from 2026-02-01 to 2026-03-31: borrow 40.
        """,
    )
  })
}

test "a plan expects each undated order on its own day, or with today's if it's overdue" {
  in_clinic(() => {
    write_items(["tape,10,,30", "gloves,100,,300"], columns: "minimum,monthly_use")
    replace_cards([("tape", counted_on("2025-06-01", 0)), ("gloves", counted_on("2025-06-01", 0))])
    write_road(["delivery,30,,", "closed,,2025-06-08,2025-06-11"])
    shipped = Line { pack_size: 10, requested: 4, approved: 4, shipped: 4 }
    overdue = order_of(1, "2025-04-01", [("tape", shipped)])
    held_up = order_of(2, "2025-05-10", [("gloves", Line { pack_size: 100, requested: 1 })])
    in_doubt = order_of(3, "2025-05-27", [("gloves", Line { pack_size: 100, requested: 2 })])
    write_ledger("2025-05-10", [overdue, held_up], in_doubt)
    expect_plan(
      "2025-06-01",
      """
        An order placed on 2025-06-01 arrives on 2025-07-01 and has to last through 2025-09-28.
          tape    5  x 10
          gloves  8  x 100
        tape will be short from 2025-06-01 to 2025-06-30: borrow 30.
        gloves will be short from 2025-06-01 to 2025-06-11: borrow 110.
        gloves will be short from 2025-06-22 to 2025-06-25: borrow 40.
        """,
    )
  })
}

test "a plan for an earlier date leaves out the rows and orders after it" {
  in_clinic(() => {
    rows = [
      "2025-03-01,counted,500,never,",
      "2025-03-05,issued,100,,",
      "2025-03-12,issued,400,,",
      "2025-04-10,received,200,never,1",
    ]
    write_items(["gloves,100,,"], columns: "minimum,monthly_use")
    replace_cards([("gloves", card_text(rows))])
    order = glove_order(1, 9, 9, 9, "2025-03-12")
    if each(true, false) {
      write_ledger("2025-03-12", [order])
    } else {
      write_ledger("2025-03-12", [], order)
    }

    expect_plan(
      "2025-03-11",
      """
        An order placed on 2025-03-11 arrives on 2025-03-11 and has to last through 2025-06-08.
          gloves  5  x 100
        Nothing will run short.
        """,
    )

    // That day's own row and order count, so the shelf is empty and 900 are coming.
    write_items(["gloves,100,1000,"], columns: "minimum,monthly_use")
    expect run_command("plan 2025-03-12").stdout.contains("  gloves  1  x 100\n")
  })
}

test "a plan's date can be today, but not malformed or in the future" {
  in_clinic(() => {
    expect run_command("plan 2027-03-01") == run_command("plan")
    expect_failure("plan 2027-03-02", 2, "2027-03-02 is after today, 2027-03-01")
    run = run_command("plan {each("soon", "2027-02-29", "2027-2-1", "2027-01-01 2027-01-02")}")
    expect run.exit_code == 2 and run.stdout == ""
  })
}
