# Clinic supply requisitions

`requisition` files a rural clinic's stock reports and supply orders with its depot, after however
many weeks without a connection. It reads the clinic's stock cards, and is run in their folder.

| Command | What it does |
|-|-|
| `status` | Shows what may run out first, and what's coming. It needs no connection. |
| `order` | Queues an order. It needs no connection. |
| `sync` | Files the overdue reports, oldest first. Then it sends one current order, in place of any that are queued. If it's cut short, run it again. |

`sync` needs `DEPOT_URL`, which has to be https unless it's on this computer, and the clinic's
`DEPOT_TOKEN`. DEPOT.md describes the depot's side.

The exit code is 1 for a file that needs putting right, 2 for a wrong command, setting or clock, 3 if
the depot can't be reached, and 4 if someone should talk to the depot.

## Try it

    stet build
    cd example
    ../tmp/main status
    ../tmp/main order
    python3 depot.py 8470 & sleep 1
    export DEPOT_URL=http://127.0.0.1:8470 DEPOT_TOKEN=demo
    ../tmp/main sync    # files the reports and one order
    ../tmp/main sync    # learns that the order was partly approved
    kill $!; rm -r saved

## The clinic's files

**items.csv** has the columns `item` and `pack_size`. It may also have `minimum`, the units to keep
however few are used. Other columns are passed over, here and on the cards.

**cards/ITEM.csv** is each item's stock card. Quantities are in single units.

    date,entry,quantity,expiry,order
    2026-10-01,counted,1400,2029-01,
    2026-10-14,issued,300,,
    2026-11-03,received,500,2029-06-15,1

| Entry | Means | Needs |
|-|-|-|
| `counted` | A stock count found this many with that expiry. Begin a card with these. | expiry |
| `received` | They came from the depot. | expiry, order |
| `missing` | They left the depot but will never arrive, so they can be ordered again. | order |
| `donated` | They came from anywhere else, or from an order that this program didn't place. | expiry |
| `issued` | They were used. With no expiry, they're the good ones that expire soonest. | |
| `discarded` | They left the shelf unused: expired, damaged or given away. | expiry |

An expiry is the last good day, a month (good to its end), or `never`. The program keeps its own
records in saved/, and never changes a card.

## What's proved, and what's tested

Proved, for every input:
- Each report that's sent is for the month after the one that the depot last said it holds, and
  opens with that one's closing counts. No item with stock drops out, and each line adds up.
- A sync sends at most one order, and saves a note of it first.
- That order counts all that's approved, on the road or unanswered in the orders that the depot has
  just listed. With those, its whole packs fill each item's shortfall, and one pack fewer wouldn't. Once
  they're on order, the same card asks for nothing more, unless some are turned down.
- Expired lots are never counted in what's available today, or toward filling a shortfall.

Only tested:
- Reading the cards into lots and monthly figures, the estimate of monthly use, how much of the good
  stock counts against the need, how long it lasts, and all that's printed.
- That an order whose reply was lost never counts twice, and that every report and one order do get
  to the depot, once each. This is tried against a fake depot with lost replies, late calls, power
  cuts and several syncs at once, and over a real socket with 500 items and five years of daily
  entries. It relies on the depot keeping the promise in DEPOT.md.
