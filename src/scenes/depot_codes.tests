// The depot's codes, from their column in items.csv to the orders and reports that carry them.
import json
import tasks
import time
import server/scenarios {
  Behavior, CommandResult, Peers, day, move_clock, read_file, remove_file, run_command, set_peer,
  set_peer_behavior, wait, write_file,
}
import ../fake_depot { FakeDepot, FirstLine }
import ../main {
  counted_on, cut_off_glove_order, expect_failure, expect_plan, give_codes, glove_rows, in_clinic,
  replace_cards, reported_names, saved_ledger, sync, write_items, write_ledger, write_road,
}
import ../orders { Line, Order }
import ../report { Report }
import ../samples { card_text, order_of, shipped_line }

with scenarios
with Peers = FakeDepot {}

// ## Reading codes

test "a wrong code stops every command" {
  in_clinic(() => {
    (gloves, tape, message) = each(
      ("MS0412", "MS0412", "items.csv gives the code MS0412 to two items"),
      ("tape", "MS0099", "items.csv: the code tape is another item's name"),
      ("MS/0412", "", "items.csv: the code MS/0412 can only have A to Z, a to z, digits, - and _"),
    )
    write_items(["gloves,100,300,{gloves}", "tape,10,30,{tape}"], columns: "monthly_use,depot_code")
    replace_cards([
      ("gloves", counted_on("2025-03-01", 100)),
      ("tape", counted_on("2025-03-01", 0)),
    ])
    expect run_command(each("status", "plan", "order", "sync"))
      == CommandResult { exit_code: 1, stderr: "requisition: {message}\n" }
    expect Peers.reports.is_empty() and read_file("saved/ledger.json") is none
  })
}

test "a code that's given twice is reported ahead of a mistake under also_called" {
  in_clinic(() => {
    write_items(
      ["gloves,100,,tape", "tape,10,MS0077,", "gauze,50,MS0077,"],
      columns: "depot_code,also_called",
    )
    write_file("cards/tape.csv", counted_on("2025-06-01", 0))
    stderr = "requisition: items.csv gives the code MS0077 to two items\n"
    expect run_command("status") == CommandResult { exit_code: 1, stderr }
  })
}

test "codes are matched exactly as they're written" {
  in_clinic(() => {
    names: [Str] = ["gauze", "swabs", "masks", "caps", "tape"]
    cards = names.map(name => (name, counted_on("2025-03-01", 0)))
    write_items(
      [
        "gauze,10,30, 412 ", "swabs,10,30,0412", "masks,10,30,ms7", "caps,10,30,MS7",
        "tape,10,30,tape",
      ],
      columns: "monthly_use,Depot_Code",
    )
    replace_cards(cards)
    var lines = List<(Text, Line)>()
    for at, code in ["0412", "412", "MS7", "ms7", "tape"] {
      lines.push((code, Line { pack_size: 10, requested: at + 1 }))
    }

    write_ledger("2025-03-01", [order_of(1, "2025-03-01", lines)])
    stdout = """
      Queued an order, which will be brought up to date when it's sent:
        gauze  7  x 10
        swabs  8  x 10
        masks  5  x 10
        caps   6  x 10
        tape   4  x 10

      """
    expect run_command("order") == CommandResult { stdout }
  })
}

test "a column of blanks changes no answer, and saves no codes" {
  in_clinic(() => {
    _ = sync()
    before = (sync(), run_command("plan"), read_file("saved/ledger.json"))
    give_codes("", "")
    expect (sync(), run_command("plan"), read_file("saved/ledger.json")) == before
    expect read_file("saved/codes.json") is none
  })
}

test "codes that are damaged or can't be read aren't taken for none" {
  in_clinic(() => {
    write_file(each("saved/codes.json", "saved/codes.json/stray"), `{"holders": `)
    run = run_command(each("status", "plan", "order", "sync"))
    expect run.exit_code == 1 and run.stderr.starts_with("requisition: saved/codes.json")
    expect Peers.reports.is_empty()
  })
}

// ## Ordering and reporting by code

test "order allows for the depot's answers under each code, and prints our names" {
  in_clinic(() => {
    write_items(
      ["gloves,100,300,MS0412", "tape,10,30,", "swabs,100,300,A-7_b"],
      columns: "monthly_use,depot_code",
    )
    replace_cards([
      ("gloves", counted_on("2025-03-01", 100)),
      ("tape", counted_on("2025-03-01", 0)),
      ("swabs", counted_on("2025-03-01", 0)),
    ])
    lines: List<(Text, Line)> = [
      ("MS0412", Line { pack_size: 100, requested: 9, approved: 5 }),
      ("tape", Line { pack_size: 10, requested: 2 }),
      ("A-7_b", Line { pack_size: 100, requested: 9, approved: 0 }),
    ]
    write_ledger("2025-03-01", [order_of(1, "2025-03-01", lines)])
    stdout = """
      Queued an order, which will be brought up to date when it's sent:
        gloves  3  x 100
        tape    7  x 10
        swabs   9  x 100

      """
    expect run_command("order") == CommandResult { stdout }
  })
}

test "status shows by our name what's coming, whether or not the order is older than the code" {
  in_clinic(() => {
    rows = ["2025-03-01,counted,100,never,", "2025-04-02,received,200,never,1"]
    write_items(["gloves,100,300,MS0412"], columns: "monthly_use,depot_code")
    replace_cards([("gloves", card_text(rows))])
    line = Line { pack_size: 100, requested: 9, approved: 6, shipped: 3 }
    order = order_of(1, "2025-03-01", [(each("MS0412", "gloves"), line)], due: "2025-04-01")
    write_ledger("2025-04-02", [order])
    stdout = """
      Item    Available  Expired  Monthly use  Coming  Lasts
      gloves        300        0          300     400  30 days

      Order  Item    Unanswered  Approved  On the road  Turned down  Due
      1      gloves           0       300          100          300  2025-04-01 (late)

      Last heard from the depot on 2025-04-02.
      Check cards/gloves.csv: 400 from order 1 of 2025-03-01 still count as coming.
      Check cards/gloves.csv: nothing has been written since 2025-04-02.

      """
    expect run_command("status") == CommandResult { stdout }
  })
}

test "a plan counts the orders under an item's code or name, and prints its name" {
  in_clinic(() => {
    write_items(["gloves,100,300,MS0412"], columns: "monthly_use,depot_code")
    replace_cards([("gloves", counted_on("2025-06-01", 50))])
    write_road(["delivery,30,,"])
    shipped = Line { pack_size: 100, requested: 1, approved: 1, shipped: 1 }
    held = order_of(1, "2025-05-12", [(each("MS0412", "gloves"), shipped)])
    in_doubt =
      order_of(2, "2025-05-27", [(each("MS0412", "gloves"), Line { pack_size: 100, requested: 2 })])
    write_ledger("2025-05-27", [held], in_doubt)
    expect_plan(
      "2025-06-01",
      """
        An order placed on 2025-06-01 arrives on 2025-07-01 and has to last through 2025-09-28.
          gloves  8  x 100
        gloves will be short from 2025-06-06 to 2025-06-10: borrow 50.
        gloves will be short from 2025-06-21 to 2025-06-25: borrow 50.
        """,
    )
  })
}

test "an order is sent by code, saved as the depot gave it, and shown by name" {
  in_clinic(() => {
    give_codes("MS0412", "")
    printed = sync()
    expect printed.contains("Placed order 1:\n  gloves  5  x 100\n  gauze   3  x 50\n")
    expect not printed.contains("MS0412")
    expect Peers.orders[0].items.keys() == ["MS0412", "gauze"]

    Peers.answer(1, "MS0412", 2, 2)
    _ = sync()
    expect saved_ledger().orders == Peers.orders
    expect run_command("order").stdout.ends_with(":\n  gloves  3  x 100\n")
  })
}

test "what was ordered by name isn't requested again by code" {
  in_clinic(() => {
    _ = sync()
    Peers.answer(1, "gloves", 4, 1)
    give_codes("MS0412", "MS0077")
    _ = sync()
    _ = run_command("order")
    _ = sync()
    expect Peers.requested("gloves") == [5, 0] and Peers.orders[1].items.keys() == ["MS0412"]
    expect Peers.requested("MS0412") == [0, 1] and saved_ledger().orders == Peers.orders
  })
}

test "an order by name that arrives late, just ahead of its replacement by code, counts once" {
  in_clinic(() => {
    cut_off_glove_order()
    write_items(["gloves,100,MS0412", "tape,10,"], columns: "depot_code")
    expect sync().contains("gloves  5  x 100\nThe depot is up to date.")
    expect run_command("order").stdout == "Nothing needs ordering.\n"
    expect Peers.requested("gloves") == [5] and Peers.requested("MS0412") == [0]
  })
}

test "the reports go over to a code, with each item once and its count carried on" {
  in_clinic(() => {
    _ = sync()
    give_codes("MS0412", "")
    move_clock(day * 61)
    _ = sync()
    expect reported_names()[2..] == [["gloves", "gauze"], ["MS0412", "gauze"], ["MS0412", "gauze"]]
    expect Peers.reports[3..].all(text => text.contains(`"MS0412":{"opening":400,"corrected":0,`))
    expect saved_ledger().last_report == json.decode<Report>(Peers.reports[4])
  })
}

test "a report by name that arrives late, just ahead of its replacement by code, is carried on" {
  in_clinic(() => {
    give_codes("MS0412", "")
    Peers.delay_first_report([FirstLine { name: "gloves", issued: 300, closing: 1010 }])
    _ = sync()
    expect Peers.reports[1].contains(`"MS0412":{"opening":1010,"corrected":-10,`)
  })
}

test "an item with a code can't be dropped while it has stock, and is named by both" {
  in_clinic(() => {
    give_codes("", "MS0077")
    _ = sync()
    write_items(["gloves,100"])
    remove_file("cards/gauze.csv")
    move_clock(day * 31)
    expect_failure(
      "sync",
      1,
      "items.csv has to list gauze (MS0077), since its last report closed with 25",
    )
  })
}

// ## Codes that change or move

test "a code that's changed or taken out keeps its orders and count, even without the ledger" {
  in_clinic(() => {
    give_codes("MS0421", "")
    _ = sync()
    before = (run_command("status"), run_command("plan"))
    (code, called) = each(("MS0412", "MS0412"), ("", "gloves"))
    give_codes(code, "")
    expect (run_command("status"), run_command("plan")) == before
    expect run_command("order").stdout == "Nothing needs ordering.\n"

    remove_file("saved/ledger.json")
    move_clock(day * 31)
    expect sync().contains("Nothing needs ordering.") and Peers.orders.size == 1
    expect reported_names()[3] == [called, "gauze"]
  })
}

test "a command that waits for a sync knows the code that it sent, though that has since changed" {
  in_clinic(() => {
    give_codes("MS0421", "")
    set_peer("depot", :slow(20s))
    runs = tasks.map_index(2, person => {
      if person == 0 { return run_command("sync") }
      wait(5s)
      give_codes("MS0412", "")
      run_command("order")
    })

    expect runs[0].exit_code == 0 and Peers.requested("MS0421") == [5]
    expect runs[1].exit_code == 0 and runs[1].stdout == "Nothing needs ordering.\n"
  })
}

test "whatever fails, an order is placed once though its code changes between tries" {
  set_time_limit(120s)
  in_clinic(() => {
    give_codes("MS0421", "")
    _ = simulate(() => run_command("sync"))
    give_codes("MS0412", "")
    _ = sync()
    _ = run_command("order")
    _ = sync()
    expect Peers.reports.size == 3 and Peers.requested("gauze") == [3]
    expect Peers.requested("MS0421").sum() + Peers.requested("MS0412").sum() == 5
  })
}

test "an order that an earlier version sent stays with its item when the code moves" {
  in_clinic(() => {
    write_items(["gloves,100,300,MS0412", "tape,10,30,MS0413"], columns: "monthly_use,depot_code")
    replace_cards([("gloves", counted_on("2025-03-01", 0)), ("tape", counted_on("2025-03-01", 20))])
    lines: List<(Text, Line)> = [("MS0413", shipped_line(100, 8)), ("tape", shipped_line(10, 3))]
    order = order_of(1, "2025-03-01", lines)
    write_ledger("2025-03-01", [order])
    write_file("saved/codes.json", `{"holders": {"MS0413": "gloves"}}`)
    packs = ":\n  gloves  1  x 100\n  tape    4  x 10\n"
    expect run_command("order").stdout.ends_with(packs)

    // It still does once the code has been sent for its new item.
    Peers.set_orders([order])
    expect sync().contains(packs)
    expect run_command("order").stdout == "Nothing needs ordering.\n"
  })
}

test "a swap of codes doesn't bring back what has already arrived" {
  in_clinic(() => {
    empty = "2025-04-01,counted,0,never,"
    write_items(["gloves,100,300,B", "tape,10,30,A"], columns: "monthly_use,depot_code")
    replace_cards([
      ("gloves", card_text([empty, "2025-05-01,received,900,never,1"])),
      ("tape", card_text([empty, "2025-05-01,received,90,never,1", "2025-05-20,issued,90,,"])),
    ])
    lines: List<(Text, Line)> = [("A", shipped_line(100, 9)), ("B", shipped_line(10, 9))]
    write_ledger("2025-04-01", [order_of(1, "2025-04-01", lines)])
    write_file("saved/codes.json", `{"holders": {"A": "gloves", "B": "tape"}}`)
    expect_plan(
      "2025-06-01",
      """
        An order placed on 2025-06-01 arrives on 2025-06-01 and has to last through 2025-08-29.
          tape  9  x 10
        Nothing will run short.
        """,
    )
  })
}

test "a code that moves to another item leaves its orders and its count behind" {
  in_clinic(() => {
    give_codes("", "MS0412")
    _ = sync()
    before = run_command("status")
    give_codes("MS0412", each("", "MS0077"))
    expect run_command("status") == before

    if each(true, false) { remove_file("saved/ledger.json") }
    move_clock(day * 31)
    expect sync().contains("Nothing needs ordering.")
    expect Peers.reports[3].contains(`"MS0412":{"opening":400,"corrected":0,`)
  })
}

test "a slip that's undone leaves no trace" {
  in_clinic(() => {
    give_codes("MS1", "")
    _ = sync()
    before = run_command("status")
    give_codes("MS2", "MS1")
    _ = sync()
    give_codes("MS2", "")
    expect run_command("status") == before
  })
}

test "an order that arrives late, after a swap of codes, is read as it was sent" {
  in_clinic(() => {
    give_codes("A", "B")
    set_peer_behavior("depot", Behavior { path: "/orders", response: :status(503) })
    expect run_command("sync").exit_code == 3
    Peers.delay(saved_ledger().unconfirmed else panic("it's in doubt"))
    give_codes("B", "A")
    if each(true, false) {
      set_peer_behavior("depot", Behavior { path: "/orders", delay: 5m })
      expect run_command("sync").exit_code == 3
      set_peer("depot", :ok)
      expect sync().contains("Nothing needs ordering.")
    } else {
      set_peer("depot", :ok)
      expect sync().contains(":\n  gloves  5  x 100\n  gauze   3  x 50\n")
    }

    expect Peers.requested("A") == [5] and Peers.requested("B") == [3]
    expect run_command("order").stdout == "Nothing needs ordering.\n"
  })
}

test "a report that arrives late, after a swap of codes, is read as it was sent" {
  in_clinic(() => {
    give_codes("A", "B")
    set_peer_behavior("depot", Behavior { path: "/reports", response: :status(503) })
    expect run_command("sync").exit_code == 3
    Peers.delay_first_report([
      FirstLine { name: "A", issued: 300, closing: 1000 },
      FirstLine { name: "B", issued: 0, closing: 85, expired: 25 },
    ])
    give_codes("B", "A")
    set_peer("depot", :ok)
    _ = sync()
    expect Peers.reports[1].contains(`"B":{"opening":1000,"corrected":0,`)
  })
}

test "lines that the depot renames stay with their item, though items.csv has the code elsewhere" {
  in_clinic(() => {
    _ = sync()
    Peers.rename("gloves", "MS0412")
    give_codes("MS0412", "")
    before = sync()
    give_codes("", "MS0412")
    expect sync() == before

    move_clock(day * 31)
    expect sync().contains("Nothing needs ordering.")
    expect Peers.reports[3].contains(`"gloves":{"opening":400,"corrected":0,`)
  })
}

// ## Codes that were saved earlier

// Gloves and tape are both out, and order 1 has these lines.
fn plan_by_saved_codes(gloves: Str, codes: (Str, Str), lines: [(Text, Line)], saved: Str) -> Text {
  write_items(
    ["{gloves},100,300,{codes.0}", "tape,10,30,{codes.1}"],
    columns: "monthly_use,depot_code",
  )
  replace_cards([(gloves, counted_on("2025-06-01", 0)), ("tape", counted_on("2025-06-01", 0))])
  write_ledger("2025-05-20", [order_of(1, "2025-05-20", lines)])
  write_file("saved/codes.json", saved)
  run = run_command("plan 2025-06-01")
  expect run.exit_code == 0 and run.stderr == ""
  run.stdout
}

fn june_plan(packs: Str) -> Text {
  "An order placed on 2025-06-01 arrives on 2025-06-01 and has to last through 2025-08-29.\n"
    + "{packs}\nNothing will run short.\n"
}

test "an order is read by the saved try that has its figures, and not by a later one" {
  in_clinic(() => {
    saved = `{"sent": [{"outline": {"title": "order 1 of 2025-05-20", "figures": `
      + `{"A": "5 x 100", "B": "3 x 10"}}, "items": {"A": "gloves", "B": "tape"}}, `
      + `{"outline": {"title": "order 1 of 2025-05-20", "figures": `
      + `{"B": "9 x 100", "A": "9 x 10"}}, "items": {"B": "gloves", "A": "tape"}}], `
      + `"renames": [], "holders": {}}`
    lines: List<(Text, Line)> = [
      ("A", Line { pack_size: 100, requested: 5 }),
      ("B", Line { pack_size: 10, requested: 3 }),
    ]
    expect plan_by_saved_codes("gloves", ("B", "A"), lines, saved)
      == june_plan("  gloves  4  x 100\n  tape    6  x 10")
  })
}

test "a saved rename keeps a line with its item, though another now has its code" {
  in_clinic(() => {
    saved = `{"sent": [{"outline": {"title": "order 1 of 2025-05-20", "figures": `
      + `{"A": "7 x 100"}}, "items": {"A": "gloves"}}], `
      + `"renames": [{"code": "A", "from": "gloves", "to": "exam-gloves"}], "holders": {}}`
    lines: List<(Text, Line)> = [("A", Line { pack_size: 100, requested: 7 })]
    expect plan_by_saved_codes("exam-gloves", ("", "A"), lines, saved)
      == june_plan("  exam-gloves  2  x 100\n  tape         9  x 10")
  })
}

test "a line that the depot has renamed is known by a saved try's figures" {
  in_clinic(() => {
    saved = `{"sent": [{"outline": {"title": "order 1 of 2025-05-20", "figures": `
      + `{"gloves": "6 x 100", "tape": "2 x 10"}}, `
      + `"items": {"gloves": "gloves", "tape": "tape"}}], "renames": [], "holders": {}}`
    lines: List<(Text, Line)> = [
      ("MS0412", Line { pack_size: 100, requested: 6 }),
      ("tape", Line { pack_size: 10, requested: 2 }),
    ]
    expect plan_by_saved_codes("gloves", ("", "MS0412"), lines, saved)
      == june_plan("  gloves  3  x 100\n  tape    7  x 10")
  })
}

// ## Any changes at all

type CodeCell = blank | a | b

type Turn =
  | recode(CodeCell, CodeCell)
  | rename
  | use_both
  | next_month
  | sync_well
  | sync_with_loss
  | lose_ledger

type Turns = List<Turn> where it.size <= 8

// The units of an item on order. Its pack size tells its lines apart, whatever they're called.
fn on_order(pack_size: Int) -> Int {
  lines = Peers.orders.flat_map(order => order.items.values())
  lines.filter(line => line.pack_size == pack_size).sum(line => line.requested * pack_size)
}

test "however codes and names change, each item is ordered up to its minimum, and no count is corrected" (
  turns: Turns,
) {
  set_time_limit(120s)
  in_clinic(() => {
    var cells: List<Text> = ["a", "b"], names: List<Text> = ["gloves", "exam-gloves"], used = 0
    var cards = [card_text(glove_rows), counted_on("2026-12-01", 90)]
    for turn in [Turn.sync_with_loss] + turns + [Turn.next_month, Turn.sync_well] {
      write_items(
        ["{names[0]},100,3000,{cells[0]},{names[1]}", "gauze,7,700,{cells[1]},"],
        columns: "minimum,depot_code,also_called",
      )
      replace_cards([(names[0], cards[0]), ("gauze", cards[1])])
      Peers.add_codes("gloves", [cells[0], names[0]])
      Peers.add_codes("gauze", [cells[1]])
      match turn {
        :recode(one, other) => {
          cells = [one, other].map(cell => if cell is :blank { "" } else { "{cell.name}" })
          if one == other { cells[1] = "" }
        }
        :rename => {
          remove_file("cards/{names[0]}.csv")
          names.reverse()
        }
        :use_both => {
          for edit card in cards { card += "{time.date(Clock.now())},issued,10,,\n" }
          used += 10
        }
        :next_month => move_clock(day * 31)
        :sync_well => _ = sync()
        :sync_with_loss => {
          set_peer("depot", :flaky(40))
          _ = run_command("sync")
          set_peer("depot", :ok)
          wait(1m)
        }
        :lose_ledger => if read_file("saved/ledger.json") is not none {
          remove_file("saved/ledger.json")
        }
      }
    }

    expect 3000 <= 400 - used + on_order(100) < 3100 and 700 <= 90 - used + on_order(7) < 707
    for text in Peers.reports {
      expect json.decode<Report>(text).items.all((_, line) => line.corrected == 0)
    }
  })
}
