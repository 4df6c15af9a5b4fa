// Filing the overdue reports with `sync`.
import server/scenarios {
  Behavior, Peers, day, move_clock, remove_file, run_command, set_peer_behavior,
}
import ../fake_depot { FakeDepot, FirstLine }
import ../main { expect_failure, in_clinic, sync, write_gloves, write_items }

with scenarios
with Peers = FakeDepot {}

test "overdue reports are filed in order, and only once" {
  in_clinic(() => {
    expect sync().lines().first_items(3) == [
      "Filed the report for 2026-12.",
      "Filed the report for 2027-01.",
      "Filed the report for 2027-02.",
    ]
    expect Peers.reports[1]
      == `{"month":"2027-01","items":{"gloves":{"opening":1000,"corrected":0,`
        + `"received":0,"issued":300,"discarded":0,"adjusted":0,"closing":700,"available":700,`
        + `"empty_days":0},"gauze":{"opening":85,"corrected":0,"received":0,"issued":60,`
        + `"discarded":0,"adjusted":0,"closing":25,"available":0,"empty_days":17}}}`
    expect not sync().contains("Filed") and Peers.reports.size == 3
  })
}

test "a late correction goes in the next report, even if the ledger was lost" {
  in_clinic(() => {
    _ = sync()
    write_gloves(["2027-01-20,issued,40,,"])
    remove_file("saved/ledger.json")
    move_clock(day * 31)
    _ = sync()
    expect Peers.reports[3].contains(`"gloves":{"opening":400,"corrected":-40,`)
  })
}

test "an item with stock can't be dropped from the reports" {
  in_clinic(() => {
    _ = sync()
    write_items(["gloves,100"])
    remove_file("cards/gauze.csv")
    move_clock(day * 31)
    expect_failure("sync", 1, "items.csv has to list gauze, since its last report closed with 25")
  })
}

test "a month isn't reported until it's over by the depot's clock too" {
  in_clinic(() => {
    Peers.set_days_behind(2)
    expect_failure(
      "sync",
      2,
      "this computer's date is 2027-03-01 but the depot's is 2027-02-27, so check the clock",
    )
    expect Peers.reports.is_empty()

    Peers.set_days_behind(1)
    _ = sync()
    expect Peers.reports.size == 2
  })
}

test "a month isn't reported early because the depot's clock is ahead" {
  in_clinic(() => {
    move_clock(day * 30)
    Peers.set_days_behind(-2)
    expect_failure(
      "sync",
      2,
      "this computer's date is 2027-03-31 but the depot's is 2027-04-02, so check the clock",
    )
    expect Peers.reports.is_empty() and Peers.orders.is_empty()

    Peers.set_days_behind(-1)
    _ = sync()
    expect Peers.reports.size == 3
  })
}

test "a report that's refused holds back the later ones, and the order" {
  in_clinic(() => {
    status = each(400, 422, 499)
    set_peer_behavior("depot", Behavior { path: "/reports/2027-01", response: :status(status) })
    expect run_command("sync").exit_code == 4 and Peers.reports.size == 1
    expect Peers.orders.is_empty()
    expect run_command("status").stdout.ends_with("2 reports, from 2027-01.\n")
  })
}

test "a reply for another month isn't taken for the report" {
  in_clinic(() => {
    month = each("2026-11", "2025-12", "2027-01", "2027-12")
    Peers.reply_wrongly("\{\"month\":\"{month}\",\"items\":\{}}")
    expect_failure("sync", 4, "can't file the report for 2026-12: the depot answered for {month}")
    expect run_command("status").stdout.ends_with("3 reports, from 2026-12.\n")
  })
}

test "a report that arrives late, just ahead of its replacement, is the one that's carried on from" {
  in_clinic(() => {
    Peers.delay_first_report([FirstLine { name: "gloves", issued: 300, closing: 1010 }])
    _ = sync()
    expect Peers.reports[1].contains(`"gloves":{"opening":1010,"corrected":-10,`)
  })
}

test "whatever fails, the reports join up though the card changes between tries" {
  set_time_limit(120s)
  in_clinic(() => {
    _ = simulate(() => run_command("sync"))
    write_gloves(["2026-12-20,issued,1,,", "2027-01-20,issued,2,,", "2027-02-20,issued,4,,"])
    _ = sync()

    // The fake checks each opening count. The order is the first try's or the second's.
    expect Peers.reports.size == 3
    expect Peers.requested("gloves") is [5] | [6] and Peers.requested("gauze") == [3]
  })
}
