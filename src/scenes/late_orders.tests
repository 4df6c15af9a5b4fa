// An order that was cut off, and reaches the depot just ahead of its replacement.
import server/scenarios { Behavior, Peers, run_command, set_peer, set_peer_behavior, write_file }
import ../fake_depot { FakeDepot }
import ../main { cut_off_glove_order, in_clinic, sync, write_gloves }
import ../samples { card_text, glove_order }

with scenarios
with Peers = FakeDepot {}

test "an order that arrives late, just ahead of its replacement, is the one that counts" {
  in_clinic(() => {
    Peers.delay(glove_order(1, 4, none, 0))
    printed = sync()
    expect printed.contains("2027-02.\nOrder 1 had already reached the depot. Run sync again")

    // What's coming is the depot's four packs, and not the five and the gauze that were just sent.
    outlook = """
      gauze           0       25           40       0  OUT
      gloves        400        0          300     400  40 days
      """
    expect printed.contains(outlook) and run_command("status").stdout.contains(outlook)
    expect run_command("order").stdout.ends_with(":\n  gloves  1  x 100\n  gauze   3  x 50\n")
    _ = sync()
    expect Peers.requested("gloves") == [4, 1] and Peers.requested("gauze") == [0, 3]
  })
}

test "nothing stays queued if a late order has all that's needed" {
  in_clinic(() => {
    cut_off_glove_order()
    write_gloves(["2027-03-01,donated,100,never,"])
    printed = sync()
    expect printed.contains("gloves  5  x 100\nThe depot is up to date.")
    expect not printed.contains("Run sync again") and not printed.contains("Waiting")
    expect sync().starts_with("The depot is up to date.") and Peers.requested("gloves") == [5]
  })
}

test "an order that's partly turned down at once isn't taken for a late one" {
  in_clinic(() => {
    write_file("cards/gauze.csv", card_text([]))
    Peers.delay(glove_order(1, 5, 2, 1, "2027-03-01"))
    printed = sync()
    expect printed.contains("Placed order 1:") and not printed.contains("unsent")
    expect not sync().contains("Placed")
  })
}

fn queue_tape() {
  rows = ["2027-02-01,counted,50,never,", "2027-03-01,issued,50,,"]
  write_file("cards/tape.csv", card_text(rows))
  expect run_command("order").stdout.ends_with(":\n  tape  5  x 10\n")
}

fn expect_tape_ordered_alone() {
  expect Peers.requested("gloves") == [5, 0] and Peers.requested("tape") == [0, 5]
  expect not run_command("status").stdout.contains("unsent")
}

test "what a late order lacks stays queued, and the next sync orders it" {
  in_clinic(() => {
    cut_off_glove_order()
    queue_tape()
    expect sync() == """
      Order 1 had already reached the depot. Run sync again to order the rest.

      Item    Available  Expired  Monthly use  Coming  Lasts
      tape            0        0            0       0  OUT
      gloves        400        0          300     500  40 days

      Order  Item    Unanswered  Approved  On the road  Turned down  Due
      1      gloves         500         0            0            0

      Last heard from the depot on 2027-03-01.
      Waiting for a connection: the unsent order of 2027-03-01.

      """
    expect sync().starts_with("Placed order 2")
    expect_tape_ordered_alone()
  })
}

test "what a late order lacks is ordered, even if the reply that told of it was lost" {
  in_clinic(() => {
    cut_off_glove_order()
    queue_tape()
    set_peer_behavior("depot", Behavior { path: "/orders", delay: 5m })
    expect run_command("sync").exit_code == 3

    set_peer("depot", :ok)
    _ = sync()
    expect_tape_ordered_alone()
  })
}

test "whatever fails, what was queued behind a late order is ordered once" {
  set_time_limit(120s)
  in_clinic(() => {
    cut_off_glove_order()
    queue_tape()
    _ = simulate(() => run_command("sync"))
    if sync().contains("Run sync again") { _ = sync() }
    expect_tape_ordered_alone()
  })
}
