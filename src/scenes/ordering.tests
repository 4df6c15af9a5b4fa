// Placing the month's order with `sync`.
import json
import time
import server/scenarios {
  Behavior, Peers, day, move_clock, read_file, remove_file, run_command, set_peer,
  set_peer_behavior, wait, write_file,
}
import ../fake_depot { FakeDepot }
import ../main {
  expect_failure, gauze_rows, glove_rows, in_clinic, reported_names, sync, write_gloves,
  write_items, write_road,
}
import ../orders { Line, Order }
import ../samples { card_text, date, glove_order, order_of }

with scenarios
with Peers = FakeDepot {}

// ## What's ordered, and when

test "the orders of missed months become one, for what's needed now" {
  in_clinic(() => {
    _ = run_command("order")
    move_clock(day * 31)
    _ = run_command("order")
    move_clock(day * 30)
    write_gloves(["2027-03-15,issued,300,,", "2027-04-30,issued,100,,"])

    expect sync()
      .contains("Placed order 1, in place of the unsent orders of 2027-03-01, 2027-04-01:")
    expect Peers.reports.size == 5 and Peers.requested("gloves") == [8]
    expect not run_command("status").stdout.contains("unsent")
  })
}

test "a queued order is dropped if the need has passed" {
  in_clinic(() => {
    _ = run_command("order")
    write_gloves(["2027-03-01,donated,500,never,"])
    write_file("cards/gauze.csv", card_text(gauze_rows + ["2027-03-01,donated,120,never,"]))
    printed = sync()
    expect printed.contains("Nothing needs ordering.") and not printed.contains("unsent")
    expect Peers.orders.is_empty()
  })
}

test "an unanswered order isn't repeated, even months later or without the ledger" {
  in_clinic(() => {
    _ = sync()
    expect run_command("order").stdout == "Nothing needs ordering.\n"
    move_clock(day * 61)
    remove_file("saved/ledger.json")
    _ = sync()
    expect Peers.requested("gloves") == [5] and Peers.requested("gauze") == [3]
  })
}

test "what was turned down waits for next month's order, unless one is queued" {
  in_clinic(() => {
    _ = sync()
    Peers.answer(1, "gauze", 1, 1)
    _ = sync()
    expect Peers.requested("gauze") == [3]

    if each(true, false) { _ = run_command("order") } else { move_clock(day * 31) }
    _ = sync()
    expect Peers.requested("gauze") == [3, 2] and Peers.requested("gloves") == [5, 0]
  })
}

test "an order doesn't hold back the one for the same month of the next year" {
  in_clinic(() => {
    _ = sync()
    Peers.answer(1, "gauze", 1, 1)
    move_clock(day * 366)
    expect sync().contains("Filed the report for 2028-02.\nPlaced order 2:")
    expect Peers.requested("gauze") == [3, 2]
  })
}

test "a month's order holds back another until the month's last day" {
  in_clinic(() => {
    _ = sync()
    Peers.answer(1, "gauze", 1, 1)
    move_clock(day * 30)
    _ = sync()
    expect Peers.requested("gauze") == [3]
  })
}

test "a sync orders for the closed days too, and only once" {
  in_clinic(() => {
    write_road(["delivery,30,,", "closed,,2027-04-01,2027-05-10"])
    _ = sync()
    expect Peers.requested("gloves") == [12] and Peers.requested("gauze") == [4]

    // The order is held up until the road opens.
    Peers.set_due(1, date("2027-04-01"))
    printed = sync()
    expect printed.contains("40 days (31 days short of its delivery)")
    expect printed.contains("  2027-05-11\n")
    expect run_command("order").stdout == "Nothing needs ordering.\n"
  })
}

// ## An order that's lost or refused

test "a reply for another number isn't taken for the order" {
  in_clinic(() => {
    _ = sync()
    Peers.answer(1, "gauze", 1, 1)
    move_clock(day * 31)
    number = each(1, 3)
    body = json.encode(glove_order(number, 7, none, 0))
    set_peer_behavior("depot", Behavior { path: "/orders", body })
    expect_failure("sync", 4, "can't place order 2: the depot answered for order {number}")

    // The depot did keep it, so it counts as coming, and the next sync finds it there.
    expect run_command("order").stdout == "Nothing needs ordering.\n"
    expect run_command("status").stdout.contains("Order 2 may not have reached the depot.")
    set_peer("depot", :ok)
    expect not sync().contains("Placed") and Peers.requested("gauze") == [3, 2]
  })
}

test "an order whose reply was lost counts as coming, and isn't sent again" {
  in_clinic(() => {
    set_peer_behavior("depot", Behavior { path: "/orders", delay: 5m })
    expect run_command("sync").exit_code == 3
    expect run_command("status").stdout.contains("Order 1 may not have reached the depot.")
    expect run_command("order").stdout == "Nothing needs ordering.\n"

    set_peer("depot", :ok)
    expect not sync().contains("Placed") and Peers.requested("gloves") == [5]
  })
}

test "an order that never arrived, or was refused, is replaced by a current one" {
  in_clinic(() => {
    (status, exit_code) = each((503, 3), (422, 4))
    set_peer_behavior("depot", Behavior { path: "/orders", response: :status(status) })
    expect run_command("sync").exit_code == exit_code
    expect run_command("status").stdout.contains("the unsent order of") == (status == 422)

    set_peer("depot", :ok)
    write_gloves(["2027-03-01,issued,200,,"])
    expect sync().contains("Placed order 1, in place of the unsent order of 2027-03-01:")
    expect Peers.requested("gloves") == [7]
  })
}

test "nothing is ordered from a depot that has lost an order" {
  in_clinic(() => {
    _ = sync()
    Peers.lose_orders()
    expect_failure("sync", 4, "the depot no longer has order 1, so ask them about it")
    expect Peers.orders.is_empty()

    // It stays that way until someone deletes the ledger.
    expect run_command("sync").exit_code == 4 and Peers.orders.is_empty()
    remove_file("saved/ledger.json")
    expect sync().contains("Placed order 1:")
  })
}

test "nothing is sent to a depot that has another order under our number" {
  in_clinic(() => {
    _ = sync()
    ours = read_file("saved/ledger.json")
    Peers.set_orders([order_of(1, "2027-03-20", [("tape", Line { pack_size: 10, requested: 3 })])])
    move_clock(day * 31)
    expect_failure("sync", 4, "the depot no longer has order 1, so ask them about it")
    expect Peers.reports.size == 3 and Peers.orders.size == 1
    expect read_file("saved/ledger.json") == ours
  })
}

// ## Cards that disagree with the depot

test "nothing is ordered while a card names an order that the depot doesn't have" {
  in_clinic(() => {
    write_gloves(["2027-03-01,received,100,never,1"])
    expect_failure("sync", 1, "cards/gloves.csv names order 1, which the depot doesn't have")
    expect Peers.orders.is_empty()
  })
}

test "a card can't name the number that the next order will get" {
  in_clinic(() => {
    _ = sync()
    move_clock(day * 31)
    write_gloves(["2027-03-10,received,100,never,1", "2027-03-11,missing,100,,2"])
    expect_failure("sync", 1, "cards/gloves.csv names order 2, which the depot doesn't have")
    expect Peers.orders.size == 1
    expect run_command("status").stdout.contains("Last heard from the depot on 2027-04-01.")
  })
}

test "a back order isn't requested again because a card gives it up as missing" {
  in_clinic(() => {
    _ = sync()
    Peers.answer(1, "gloves", 5, 2)
    move_clock(day * each(31, 11))
    write_gloves([
      "2027-03-10,issued,100,,",
      "2027-03-12,received,200,never,1",
      "2027-03-12,missing,300,,1",
    ])
    run = run_command("sync")
    expect Peers.requested("gloves") == [5]
    expect run.exit_code == 1
    expect run.stderr
      == "requisition: cards/gloves.csv has more missing from order 1 than the depot has shipped, "
        + "and the rest is still to come\n"
  })
}

test "what was shipped and never came is requested again, though the rest is still to come" {
  in_clinic(() => {
    _ = sync()
    Peers.answer(1, "gloves", 5, 2)
    write_gloves(["2027-03-01,received,100,never,1", "2027-03-01,missing,100,,1"])

    // This is queued before the clinic has heard that anything was shipped.
    expect run_command("order").stdout.ends_with(":\n  gloves  1  x 100\n")
    _ = sync()
    expect Peers.requested("gloves") == [5, 1]
  })
}

// ## Any story at all

// The packs in each order, whatever it calls them.
fn glove_packs() -> List<Int> {
  Peers.orders.map(order => order.items.values().sum(line => line.requested))
}

fn gloves_owed(answered: Int, delivered: Int) -> Int {
  packs = glove_packs()
  100 * (packs[delivered..answered].sum(count => count / 2) + packs[answered..].sum())
}

type Happening =
  | use_some
  | correct_card
  | month_passes
  | queue
  | sync_badly
  | approve_half
  | deliver
  | change_code

type Story = List<Happening> where it.size <= 12

// The minimum is far above three months' use, so the right amount is known without a forecast.
test "whatever happens, the gloves held and coming end at the minimum, and never pass it by a pack" (
  story: Story,
) {
  set_time_limit(120s)
  in_clinic(() => {
    write_items(["gloves,100,3000"], columns: "minimum")
    remove_file("cards/gauze.csv")
    Peers.add_codes("gloves", ["MS0421", "MS0412"])
    var in_turn: List<Text> = ["MS0421", "MS0412", ""]
    var rows = glove_rows.map(row => "{row}"), on_shelf = 400, answered = 0, delivered = 0
    for happening in story + [Happening.queue] {
      today = time.date(Clock.now())
      match happening {
        :use_some | :correct_card => {
          rows.push("{if happening is :use_some { today } else { date("2026-12-31") }},issued,30,,")
          on_shelf -= 30
        }
        :month_passes => move_clock(day * 31)
        :queue => expect run_command("order").exit_code == 0
        :sync_badly => {
          set_peer("depot", :flaky(40))
          _ = run_command("sync")
          set_peer("depot", :ok)
        }
        :approve_half => if answered < Peers.orders.size {
          packs = glove_packs()[answered] / 2
          name = Peers.orders[answered].items.keys()[0]
          answered += 1
          Peers.answer(answered, name, packs, packs)
        }
        :deliver => if delivered < answered {
          units = glove_packs()[delivered] / 2 * 100
          delivered += 1
          rows.push("{today},received,{units},never,{delivered}")
          on_shelf += units
        }
        :change_code => {
          code = in_turn.remove(0)
          write_items(["gloves,100,3000,{code}"], columns: "minimum,depot_code")
          in_turn.push(code)
        }
      }

      write_file("cards/gloves.csv", card_text(rows.map(row => row[..])))
      expect on_shelf + gloves_owed(answered, delivered) < 3100
    }

    // The first sync brings the depot's answers, so that the queued order knows of them.
    wait(1m)
    _ = sync()
    _ = run_command("order")
    _ = sync()
    expect 3000 <= on_shelf + gloves_owed(answered, delivered) < 3100
    expect reported_names().all(names => names.size == 1)
    expect Peers.orders.all(order => order.items.size == 1)
    expect Peers.reports.size == date("2026-12-01").months_until(time.date(Clock.now()))
  })
}
