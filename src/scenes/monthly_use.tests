// Monthly use that's doubtful, given or unknown.
import time
import server/scenarios { CommandResult, Peers, run_command, write_file }
import ../fake_depot { FakeDepot }
import ../main {
  counted_on, expect_failure, handed_over, in_clinic, no_use, replace_cards, sync, write_items,
}
import ../samples { card_text, date }

with scenarios
with Peers = FakeDepot {}

const too_high =
  "Check cards/gloves.csv: 9000 a month looks too high. Give its monthly_use in items.csv."

test "nothing is queued on a doubtful estimate, and status says why" {
  in_clinic(() => {
    write_items(["gloves,100"])
    replace_cards([("gloves", handed_over())])
    expect run_command("order")
      == CommandResult { exit_code: 1, stderr: "requisition: {too_high}\n" }
    stdout = """
      Item    Available  Expired  Monthly use  Coming  Lasts
      gloves          0        0         9000       0  OUT

      Not heard from the depot yet, so what's coming is unknown.
      {too_high}

      """
    expect run_command("status") == CommandResult { stdout }
  })
}

test "on a doubtful estimate, a sync files the reports and keeps the queue" {
  in_clinic(() => {
    _ = run_command("order")
    write_file("cards/gloves.csv", handed_over())
    expect_failure("sync", 1, too_high)
    expect Peers.reports.size == 3 and Peers.orders.is_empty()
    expect run_command("status").stdout.ends_with("the unsent order of 2027-03-01.\n{too_high}\n")

    write_items(["gloves,100,300", "gauze,50,"], columns: "monthly_use")
    expect not sync().contains("too high")
    expect Peers.requested("gloves") == [9] and Peers.requested("gauze") == [3]
  })
}

test "a doubtful item that needs nothing doesn't hold back the others" {
  in_clinic(() => {
    write_file("cards/gloves.csv", handed_over() + "2027-03-01,donated,27000,never,\n")
    expect run_command("order").stdout.ends_with(":\n  gauze  3  x 50\n")
    expect sync().ends_with("{too_high}\n")
    expect Peers.requested("gloves") == [0] and Peers.requested("gauze") == [3]
  })
}

fn two_handovers(second: Str, units: Int) -> Text {
  card_text(["2025-03-01,donated,600,never,", "2025-03-01,issued,600,,"])
    + "{second},donated,{units},never,\n{second},issued,{units},,\n"
}

test "an estimate is doubtful above five times the most issued in 30 days" {
  in_clinic(() => {
    write_items(["gloves,100", "swabs,100", "tape,10"])
    replace_cards([
      ("gloves", two_handovers("2025-03-31", 100)),
      ("swabs", two_handovers("2025-03-31", 101)),
      ("tape", two_handovers("2025-03-30", 101)),
    ])
    stdout = """
      Item    Available  Expired  Monthly use  Coming  Lasts
      gloves          0        0         3000       0  OUT
      swabs           0        0         3005       0  OUT
      tape            0        0         3005       0  OUT

      Not heard from the depot yet, so what's coming is unknown.
      Check cards/swabs.csv: 3005 a month looks too high. Give its monthly_use in items.csv.

      """
    expect run_command("status") == CommandResult { stdout }
  })
}

test "a monthly use in items.csv, even 0, replaces the estimate, and a blank keeps it" {
  in_clinic(() => {
    write_items(["gloves,100,,300", "swabs,100,,", "tape,10,50,0"], columns: "minimum,monthly_use")
    replace_cards([
      ("gloves", handed_over()),
      ("swabs", card_text(["2025-03-01,donated,70,never,", "2025-03-01,issued,70,,"])),
      ("tape", handed_over()),
    ])
    stdout = """
      Queued an order, which will be brought up to date when it's sent:
        gloves  9  x 100
        swabs   9  x 100
        tape    5  x 10

      """
    expect run_command("order") == CommandResult { stdout }

    outlook = """
      gloves          0        0          300       0  OUT
      swabs           0        0          300       0  OUT
      tape            0        0            0       0  OUT
      """
    expect run_command("status").stdout.contains(outlook)
  })
}

// ## An item with no use to order by

test "an item that's out with no use to order by is pointed out, and holds back no order" {
  in_clinic(() => {
    rows = [
      "2025-03-01,counted,305,never,", "2025-03-20,issued,300,,", "2025-10-01,counted,0,never,",
    ]
    write_items(
      ["gloves,100,,", "tape,10,,0", "splints,2,6,", "gauze,10,0,"],
      columns: "minimum,monthly_use",
    )
    replace_cards([
      ("gloves", card_text(rows)),
      ("tape", counted_on("2025-03-01", 0)),
      ("splints", counted_on("2025-03-01", 0)),
      ("gauze", counted_on("2025-03-01", 0)),
    ])
    checks = no_use("gloves") + no_use("gauze")
    expect run_command("plan 2025-11-01") == CommandResult {
      stdout: "An order placed on 2025-11-01 arrives on 2025-11-01 and has to last through "
        + "2026-01-29.\n  splints  3  x 2\nNothing will run short.\n{checks}",
    }

    expect run_command("status").stdout.ends_with("is unknown.\n{checks}")
    expect run_command("order") == CommandResult {
      stdout: "Queued an order, which will be brought up to date when it's sent:\n"
        + "  splints  3  x 2\n{checks}",
    }

    expect sync().ends_with(checks) and Peers.requested("splints") == [3]
    expect run_command("order") == CommandResult { stdout: "Nothing needs ordering.\n{checks}" }
  })
}

// A lot is counted and some is issued. The rest stays on the card until it's counted away.
data Spell { counted: u8, issued: u8, days_on_paper: u8, is_expired: Bool, is_counted_away: Bool }

test "an item that's out is ordered or pointed out, unless items.csv says that it isn't used" (
  spell: Spell,
  minimum: u8?,
  monthly_use: u8?,
) {
  set_time_limit(120s)
  in_clinic(() => {
    lot = if spell.is_expired { "2025-12" } else { "never" }
    var card = card_text([]) + "2026-01-01,counted,{spell.counted},{lot},\n"
    card += "2026-01-01,issued,{min(spell.issued, spell.counted)},{lot},\n"
    found = time.Date.from_day_number(date("2026-01-01").day_number() + spell.days_on_paper)
    if spell.is_counted_away { card += "{found},counted,0,{lot},\n" }
    cells = [minimum, monthly_use].map(cell => cell.map(units => "{units}") else "")
    write_items(["gloves,100,{cells.join(",")}"], columns: "minimum,monthly_use")
    replace_cards([("gloves", card)])

    is_out = spell.is_expired or spell.is_counted_away or spell.issued >= spell.counted
    is_passed_over = run_command("plan").stdout.contains("Nothing needs ordering.")
    for command in ["status", "plan", "order"] {
      expect run_command(command).stdout.ends_with(no_use("gloves"))
        == (is_out and is_passed_over and monthly_use is none)
    }
  })
}
