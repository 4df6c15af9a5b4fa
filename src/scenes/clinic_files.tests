// Mistakes in the clinic's files, and files that can't be read.
import server/scenarios { CommandResult, Peers, read_file, remove_file, run_command, write_file }
import ../fake_depot { FakeDepot }
import ../main { expect_failure, in_clinic, replace_cards, write_items, write_road }
import ../samples { card_text }

with scenarios
with Peers = FakeDepot {}

// ## items.csv and the cards

test "a mistake on a card is reported with its file and line" {
  in_clinic(() => {
    write_file("cards/gauze.csv", card_text(["2027-01-02,issued,5,,"]))
    expect_failure(
      "status",
      1,
      "cards/gauze.csv: line 2: 5 can't be taken on 2027-01-02, when the card has 0 to take",
    )

    write_file("cards/gauze.csv", card_text(["2027-01-02,issued,five,,"]))
    expect_failure("status", 1, "cards/gauze.csv: quantity: must be a whole number, on line 2")
  })
}

test "a count that writes a lot's expiry another way is refused by every command" {
  in_clinic(() => {
    rows = ["2025-03-01,counted,400,2099-06-15,", "2025-04-01,counted,400,2099-06,"]
    write_items(["gloves,100"])
    replace_cards([("gloves", card_text(rows))])
    expect_failure(
      each("status", "plan", "order", "sync"),
      1,
      "cards/gloves.csv: line 3: the card has stock under 2099-06-15, so write that expiry, or "
        + "count that lot on the same day",
    )
    expect Peers.reports.is_empty() and read_file("saved/ledger.json") is none
  })
}

test "a count can move stock to another expiry, if it counts the old lot too" {
  in_clinic(() => {
    rows = [
      "2025-03-01,counted,400,2099-06-15,",
      "2025-04-01,counted,400,2099-06,",
      "2025-04-01,counted,0,2099-06-15,",
      "2025-04-02,counted,50,2099-07-01,",
    ]
    write_items(["gloves,100"])
    replace_cards([("gloves", card_text(rows))])
    stdout = """
      Item    Available  Expired  Monthly use  Coming  Lasts
      gloves        450        0            0       0  over a year

      Not heard from the depot yet, so what's coming is unknown.

      """
    expect run_command("status") == CommandResult { stdout }
  })
}

test "the list of items and the cards have to agree" {
  in_clinic(() => {
    remove_file("cards/gauze.csv")
    expect_failure("status", 1, "cards/gauze.csv: no such file or folder")

    write_items(["gauze,50"])
    expect_failure("status", 1, "cards/gloves.csv is for an item that isn't in items.csv")

    write_items(["gloves,100", "gloves,50"])
    expect_failure("status", 1, "items.csv lists gloves twice")

    write_items(["gloves,100", "gauze,50", "gloves,50"])
    expect_failure("status", 1, "items.csv lists gloves twice")

    write_items([])
    expect_failure("status", 1, "items.csv lists no items")

    write_items(["../gloves,100"])
    expect_failure("status", 1, "items.csv: item: can only have a to z, digits, - and _, on line 2")

    write_items(["gloves,0"])
    expect_failure("status", 1, "items.csv: pack_size: must be 1 to 1000000, on line 2")
  })
}

test "a card that isn't listed is noticed, even if its name ends in capitals" {
  in_clinic(() => {
    write_file("cards/tape.CSV", card_text([]))
    expect_failure("status", 1, "cards/tape.CSV is for an item that isn't in items.csv")
  })
}

test "a file that isn't CSV is reported by name" {
  in_clinic(() => {
    (name, text) = each(
      ("items.csv", "item,pack_size\n\"gloves,100\n"),
      ("cards/gauze.csv", card_text(["\"2027-01-02,issued,5,,"])),
    )
    write_file(name, text)
    run = run_command("status")
    expect run.exit_code == 1 and run.stderr.starts_with("requisition: {name}: ")
  })
}

test "an editor's own files among the cards are passed over" {
  in_clinic(() => {
    before = run_command("status")
    write_file("cards/._gloves.csv", "")
    write_file("cards/gloves.csv.bak", "")
    expect run_command("status") == before
  })
}

// ## road.csv

test "a wrong row in road.csv stops every command" {
  in_clinic(() => {
    write_road(["delivery,30,,", "closed,,2025-12-15,2026-12-15"])
    expect_failure(
      each("status", "plan", "order", "sync"),
      1,
      "road.csv: line 3: a closed row has to span 1 to 365 days",
    )
    expect Peers.reports.is_empty() and read_file("saved/ledger.json") is none
  })
}

test "each kind of wrong row in road.csv is reported with its line" {
  in_clinic(() => {
    wrong_rows = [
      "delivery,366,,",
      "delivery,-1,,",
      "delivery,1.5,,",
      "delivery,,,",
      "delivery,30,2025-12-15,",
      "delivery,30,,2025-12-15",
      "delivery,30",
      "closed,,2025-12-15,2025-12-14",
      "closed,,2025-12-15,",
      "closed,,,2025-12-15",
      "closed,,2026-02-01,2026-02-29",
      "closed,1,2025-12-15,2025-12-15",
      "flooded,,2025-12-15,2025-12-15",
      ",30,,",
    ]
    for row in wrong_rows {
      write_road(["closed,,2024-12-15,2025-03-31", row])
      run = run_command("status")
      expect run.exit_code == 1 and run.stdout == ""
      expect run.stderr.starts_with("requisition: road.csv: ") and run.stderr.contains("line 3")
    }

    write_road(["delivery,0,,", "delivery,0,,"])
    expect_failure("status", 1, "road.csv: line 3: there can only be one delivery row")
  })
}

test "a road.csv without its headings isn't taken for an open road" {
  in_clinic(() => {
    write_file("road.csv", each("", "closed,,2025-12-15,2026-03-31\n"))
    expect_failure("order", 1, "road.csv: line 1: the columns have to be entry,days,from,to")
  })
}

test "a road.csv that can't be read isn't taken for an open road" {
  in_clinic(() => {
    write_file("road.csv/stray", "")
    run = run_command("order")
    expect run.exit_code == 1 and run.stderr.starts_with("requisition: road.csv: ")
  })
}

// ## The ledger

test "a damaged ledger is reported, and left as it is" {
  in_clinic(() => {
    write_file("saved/ledger.json", `{"unsent": [`)
    run = run_command("order")
    expect run.exit_code == 1 and run.stderr.contains("saved/ledger.json is damaged")
    expect read_file("saved/ledger.json") == `{"unsent": [`
  })
}

test "a ledger that can't be read isn't taken for a new one" {
  in_clinic(() => {
    write_file("saved/ledger.json/stray", "")
    run = run_command("status")
    expect run.exit_code == 1 and run.stderr.starts_with("requisition: saved/ledger.json: ")
  })
}
