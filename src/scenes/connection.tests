// Syncing over a line that's slow or failing, and several people at once.
import tasks
import server/scenarios { Behavior, Peers, day, run_command, set_peer, set_peer_behavior, wait }
import ../fake_depot { FakeDepot }
import ../main { expect_failure, expect_filed_once, in_clinic, sync }

with scenarios
with Peers = FakeDepot {}

test "the exit code tells a bad connection from a refusal or a bad setting" {
  in_clinic(() => {
    expect_failure(
      "DEPOT_TOKEN=other sync",
      4,
      "can't reach the depot: the depot said 401 unknown clinic",
    )
    expect run_command("DEPOT_URL=nowhere sync").exit_code == 2
    expect run_command("send").exit_code == 2

    set_peer_behavior(
      "depot",
      each(
        Behavior { response: :status(500) },
        Behavior { response: :status(408) },
        Behavior { response: :status(429) },
        Behavior { response: :drop },
        Behavior {
          response: :status(503),
          body: `{"today":"2027-03-01","first_month":"2027-03","orders":[]}`,
        },
        Behavior { body: "<html>Buy more airtime</html>" },
        Behavior { body: `{"today":"2027-03-01","first_month":"2026-12"}` },
      ),
    )
    expect run_command("sync").exit_code == 3 and Peers.reports.is_empty()
    expect run_command("status").stdout.contains("Not heard from the depot yet")
  })
}

// ## A slow line

test "an account that takes 140 seconds to come is waited for" {
  in_clinic(() => {
    set_peer_behavior("depot", Behavior { path: "/account", send_duration: 140s })
    _ = sync()
    expect_filed_once()
  })
}

type Silence = Int where 0 <= it < 120
type Minutes = Int where 0 <= it <= 10

test "any reply that keeps coming is waited for" (
  seconds_silent: Silence,
  minutes_coming: Minutes,
) {
  set_time_limit(120s)
  in_clinic(() => {
    path = each("/account", "/reports", "/orders")
    slowly = Behavior { path, delay: 1s * seconds_silent, send_duration: 1m * minutes_coming }
    set_peer_behavior("depot", slowly)
    _ = sync()
    expect_filed_once()
  })
}

test "each try is given up after two minutes of silence, before a reply or within it" {
  in_clinic(() => {
    // A write that has been answered with a 2xx isn't sent again.
    (silent, tries) = each(
      (Behavior { path: "/account", response: :stall }, 3),
      (Behavior { path: "/reports", response: :stall }, 3),
      (Behavior { path: "/account", send_duration: day * 30 }, 3),
      (Behavior { path: "/orders", send_duration: day * 30 }, 1),
    )
    set_peer_behavior("depot", silent)
    began = Clock.now()
    expect run_command("sync").exit_code == 3
    expect 2m * tries <= Clock.now() - began < 2m * tries + 10s
  })
}

// ## Failures and races

test "whatever fails, each report and the order are filed once" {
  set_time_limit(120s)
  in_clinic(() => {
    _ = run_command("order")
    _ = simulate(() => run_command("sync"))
    printed = sync()
    expect_filed_once()

    // Nothing is left waiting or in doubt.
    expect printed.ends_with("\n\nLast heard from the depot on 2027-03-01.\n")
  })
}

test "three people can sync at once over a bad line" {
  set_time_limit(120s)
  in_clinic(() => {
    set_peer("depot", :flaky(30))
    _ = simulate(only: [], () => tasks.map_index(3, _ => run_command("sync")))
    set_peer("depot", :ok)
    _ = sync()
    expect_filed_once()
  })
}

test "an order that's queued during a slow sync waits for it, and allows for what it placed" {
  in_clinic(() => {
    set_peer("depot", :slow(20s))
    runs = tasks.map_index(2, person => {
      if person == 0 { return run_command("sync") }
      wait(5s)
      run_command("order")
    })

    expect runs[0].exit_code == 0
    expect runs[1].exit_code == 0 and runs[1].stdout == "Nothing needs ordering.\n"
    expect runs[1].stderr.starts_with("waiting for the lock on saved/")
    expect_filed_once()
  })
}
