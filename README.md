# Clinic supply requisitions

`requisition` is for the storekeeper of a rural clinic that may go weeks without a connection to its supply
depot. The storekeeper keeps a stock card for each item. From those cards, the program works out how fast
each item is used, what may run out first and what to order. Once there's a connection, it files the
overdue monthly reports, and places one order that allows for the deliveries that are already coming.

## From the cards to a placed order

This example runs from the project's folder, and needs Python for a stand-in depot. Type what follows each
`$`. It was run on 2027-01-08, so you'll see other dates and months, but the same figures.

Build the program, which goes in tmp/main, and make a copy of the example clinic beside it. The program is
always run in the clinic's folder.

    $ stet build
    $ cp -r example tmp/clinic
    $ cd tmp/clinic

**1. List the items, and write up their cards.** Here the gloves are known to be used at 300 a month, the
use of gauze is left for the program to estimate, and four splints should always be in stock.

    $ cat items.csv
    item,pack_size,minimum,monthly_use
    gloves,100,,300
    gauze,50,,
    splints,1,4,
    $ cat cards/gloves.csv
    date,entry,quantity,expiry,order
    2025-10-01,counted,350,never,
    2025-10-20,issued,300,,
    2025-12-01,donated,500,never,

Add a row to that card, for 150 gloves that were issued today.

    $ echo "$(date +%F),issued,150,," >> cards/gloves.csv

**2. See what may run out first.** The only gauze that's left has expired, so it doesn't count.

    $ ../main status
    Item     Available  Expired  Monthly use  Coming  Lasts
    gauze            0       25           60       0  OUT
    gloves         400        0          300       0  40 days
    splints          3        0            0       0  over a year

    Not heard from the depot yet, so what's coming is unknown.

**3. Queue an order,** which needs no connection. This clinic's road.csv says that a delivery takes 30
days. By then 100 gloves will be left, and an order has to last for 90 days, so 800 more are needed.

    $ ../main order
    Queued an order, which will be brought up to date when it's sent:
      gloves   8  x 100
      gauze    4  x 50
      splints  1  x 1

**4. Sync once there's a connection.** A real clinic gets its address and token from the depot. The
stand-in is waiting for the last two months' reports.

    $ python3 depot.py 8470 & sleep 1
    $ export DEPOT_URL=http://127.0.0.1:8470 DEPOT_TOKEN=demo
    $ ../main sync
    Filed the report for 2026-11.
    Filed the report for 2026-12.
    Placed order 1, in place of the unsent order of 2027-01-08:
      gloves   8  x 100
      gauze    4  x 50
      splints  1  x 1
    The depot is up to date.

    Item     Available  Expired  Monthly use  Coming  Lasts
    gauze            0       25           60     200  OUT
    gloves         400        0          300     800  40 days
    splints          3        0            0       1  over a year

    Order  Item     Unanswered  Approved  On the road  Turned down  Due
    1      gloves          800         0            0            0
    1      gauze           200         0            0            0
    1      splints           1         0            0            0

    Last heard from the depot on 2027-01-08.

The order is placed. A later `sync` shows what the depot approved and when it's due. When the supplies
come, write them on each card as `received`, with the order's number. Now stop the stand-in.

    $ kill $!

## The commands

| Command | What it does |
|-|-|
| `status` | Shows what may run out first, and what's coming. It needs no connection. |
| `plan [DATE]` | Shows today's order, and what to borrow. It needs no connection, and saves nothing. |
| `order` | Queues an order. It needs no connection. |
| `sync` | Files the overdue reports, oldest first. Then it sends one current order, in place of any that are queued. If it's cut short, or says that an earlier order had already reached the depot, run it again. |

`sync` needs `DEPOT_URL`, which has to be https unless it's on this computer, and the clinic's
`DEPOT_TOKEN`. DEPOT.md describes the depot's side.

The exit code is 1 for a file that needs putting right, 2 for a wrong command, date, setting or clock,
3 if the depot can't be reached, and 4 if someone should talk to the depot.

`sync` sends nothing, and exits with 4, if the depot has lost an order that it had confirmed. That includes
listing another under its number: an order is the same only if it keeps its date, and each line's pack size
and requested packs, under whatever name. Check `DEPOT_TOKEN`, and then ask the depot. If that order really
isn't coming, deleting saved/ledger.json clears this, and loses only the queued orders.

## The clinic's files

**items.csv** has the columns `item` and `pack_size`. It may also have `minimum`, the units to keep
however few are used, and `monthly_use`. A figure there, even 0, replaces the estimate from the card in
`status` and in orders, but changes no report. A blank keeps the estimate. Its headings can have
capitals. Other columns are passed over, here and on the cards, apart from the two under "Codes and
renaming".

**cards/ITEM.csv** is each item's stock card. Quantities are in single units.

    date,entry,quantity,expiry,order
    2026-10-01,counted,1400,2029-01,
    2026-10-14,issued,300,,
    2026-11-03,received,500,2029-06-15,1

| Entry | Means | Needs |
|-|-|-|
| `counted` | A stock count found this many with that expiry. Begin a card with these. | expiry |
| `received` | They came from the depot. | expiry, order |
| `missing` | They left the depot but will never arrive, so they can be ordered again. The rest of a short delivery isn't missing if it's still to be shipped. | order |
| `donated` | They came from anywhere else, or from an order that this program didn't place. | expiry |
| `issued` | They were used. With no expiry, they're the good ones that expire soonest. | |
| `discarded` | They left the shelf unused: expired, damaged or given away. | expiry |

An expiry is the last good day, a month (good to its end), or `never`. The program keeps its own
records in saved/, and never changes a card.

A count sets one lot's total and leaves the other lots alone, so write each expiry as the card already
has it, and count a lot that has gone as 0. A count of an empty lot is refused while another lot that
expires in the same month has stock. If they're the same stock, write the expiry that the message
gives. If they aren't, count the other lot on that day too.

Keep a card's old rows: they say which orders have arrived.

**road.csv**, if the clinic keeps one, says how long a delivery takes and when the road is closed.

    entry,days,from,to
    delivery,30,,
    closed,,2025-12-15,2026-03-31

It can have one `delivery` row, of 0 to 365 days, and none means 0. A `closed` row includes both its
dates, and spans 1 to 365 days. Those rows may overlap, and come in any order. A wrong row stops every
command. **Each year's closure has to be written in,** since none repeats by itself. Write it well ahead,
because an order looks forward by the delivery time and then 90 days of open road.

## What's ordered

An order arrives on the depot's due date, or else the delivery days after its own date. If the road is
closed then, it arrives on the next open day, and `status` moves a due date in the same way. One that's
overdue is expected with today's order.

Today's order covers a period from its arrival through the 90th day of open road. Every day, open or
closed, uses a thirtieth of the monthly use, soonest expiry first. The order has the fewest packs with
which no day of the period is short, and the minimum is there on the day that it arrives. Deliveries are
taken not to expire. Anything that's expected later counts as arriving with it, so it's never requested
again. Without road.csv, the period is the 90 days from today.

## Planning

`plan` shows today's order without queuing it, and what to borrow until it comes. To try out past rains, give
a date. That's taken as today, and the card rows and orders after it are left out. The example clinic has
the road above, and on this date it had 50 gloves and no good gauze. Run this in tmp/clinic.

    $ ../main plan 2025-11-01
    An order placed on 2025-11-01 arrives on 2025-12-01 and has to last through 2026-06-15.
      gloves   20  x 100
      gauze     8  x 50
      splints   1  x 1
    Order and sync by 2025-11-14 to beat the road closing on 2025-12-15.
    gauze will be short from 2025-11-01 to 2025-11-30: borrow 60.
    gloves will be short from 2025-11-06 to 2025-11-30: borrow 250.

The packs are those that `order` would queue, and `plan` refuses whatever `order` would. The date to order
by appears if the road closes during the period. Then comes each run of days that will be short even with
this order, and the units to borrow from another clinic. Here every delivery comes on its own expected
day, so a late one can leave short days inside the period.

## When `status` says to check a card

These lines come at the end, also after a `sync`.

**"it's out, with no use to order by."** Nothing is available, `monthly_use` is blank, there's no minimum
above 0, and the estimate is 0, so the item would never be ordered. That happens to a new item, or when the
last few were only on paper for months. Give its `monthly_use`, or 0 if it really isn't used. `plan` and
`order` end with these lines too, and they hold back no order.

**"it has more from order 1 than was expected."** The card's `received` and `missing` rows for that order add
up to more than the depot was last known to be sending. Most often a row has the wrong order number or
quantity, so correct it, or the order that really came will go on counting as coming. If supplies turned up
after a `missing` row gave them up, take that row out or reduce it. If the depot has approved or shipped
more since you last heard, run `sync`. If it simply sent too many, write the extra as `donated`. The stock
counts as on the shelf all the same. This line holds back no order, but `sync` places none while a card
names an order that the depot doesn't have.

**"9000 a month looks too high."** The estimate is doubtful: it's more than five times the most that
was issued in any 30 days in a row before today. That happens when stock goes to a ward as it comes.
Put what's really used in a month under `monthly_use` in items.csv. Until then, if the item would be in
the order, `order` and `sync` exit with 1 and queue or place nothing new. `sync` still files the
reports, and keeps the queue.

**"900 from order 1 of 2025-03-01 still count as coming."** That order is more than 90 days old, and
those units won't be ordered again while they count. If they came, put back the card's old rows, or
correct the row that should say `received`. If they were shipped and never came, or the old rows are
lost, add a `missing` row for that order, which leaves the shelf as it is. If they haven't been shipped,
ask the depot to send them or turn them down, and then run `sync`. A card without its old rows has also
lost its issues, so give the item a `monthly_use` if that shows as too low.

**"nothing has been written since 2025-03-01."** The item has stock available and is in use, but its
latest row is more than 30 days old. It's in use if its `monthly_use` is above 0, or if that's blank and
the card has ever issued a unit. The shelf may hold less than is shown, and the order would be too
small. Write up the issues under their own dates, and then run `order`. If there really were none, count
the shelf and write that.

## Codes and renaming

If the depot has catalogue numbers, give them in a `depot_code` column of items.csv:

    item,pack_size,depot_code
    gloves,100,MS0412
    tape,10,

Reports and orders then say `MS0412`, while the cards and the screen still say `gloves`. An item with a
blank goes by its name. A code can have A to Z in either case, digits, `-` and `_`. It's used exactly as
written, apart from spaces around it, so check that a spreadsheet hasn't turned `0412` into `412`. Every
command stops at a code that has any other character, is given to two items, or is another item's name.

A code can be given, changed, moved or taken out at any time. A line in an order or report stays with the
item that it was sent for, so that item's supplies still count as coming, and its next report opens with
its last closing count. Only if that item is unknown or no longer listed does the line go by items.csv.
`sync` notes whose each line is in saved/codes.json, so **don't delete that file.** For what earlier
versions sent, it knows only the item that had each code at their last sync.

items.csv may also have `also_called`, an item's other names and codes, with spaces between:

    item,pack_size,depot_code,also_called
    exam-gloves,100,MS0412,gloves OLD1

Lines under them are that item's, unless they were sent for another that's still listed. Nothing is sent
under them. Every command stops at one that another row has as its name, code or `also_called`.

**To rename an item,** rename its card too, and put its old name in `also_called`. Don't give that name
to another item, which would be taken for the old one. **To drop an item,** keep it listed, with a
`monthly_use` of 0 and no minimum, until a report has closed it at 0 and its last order is over 365 days old.

### When `status` says to check items.csv

**"order 1 has gloves, which is no item's."** These lines come last of all. That line's supplies count for
nothing in items.csv, and could be ordered again. So `order`, `plan` and a `sync` with an order due exit
with 1. `sync` still files the reports, and keeps the queue. It happens when an item is renamed or dropped,
when saved/codes.json is lost, and when the depot renames a line to a code that items.csv doesn't have.
Put that name or code in the item's `also_called`, or list the dropped item again. That's also the cure if
`sync` says that items.csv has to list an item that you've renamed, which does hold back the reports.

A line that was wholly turned down is passed over, and so is one in an order that's over 365 days old.

## Known limits

Supplies can be ordered twice in these cases:
- If an item is renamed without `also_called`, and a code that it was ordered under is now another item's,
  those supplies can count for the other item and be ordered again. The same can happen if its old name
  goes to another item, or if a code has moved and saved/codes.json is lost.
- A line that's no item's stops holding back orders once it's over 365 days old.
- Supplies that turn up after a `missing` row count against their order twice until that row is taken out.
  If more of that order is still to come, there may be no Check line.

These mistakes in the clinic's files aren't noticed:
- A lot counts twice if it's counted again under the wrong month, as `never`, or under the expiry of another
  lot that has stock.
- A row with an earlier date than it should have is accepted, even if that puts a delivery before its own
  order. It can make the estimate and the reports wrong.
- A lone `"` as a ditto mark in a notes column hides the rows that follow, as far as the next one.
- A card gets no Check line for being 30 days behind or less, for rows that are left out before a recent
  one, or for being behind if its item isn't known to be in use. One that's started afresh counts the orders
  that had arrived as still coming, and gets no Check line until they're over 90 days old.
- An estimate can be too high without being doubtful, as with weekly handovers to a ward, or after one very
  large issue, however long ago. A `monthly_use` that's wrong or out of date isn't checked.
- A road.csv that isn't found, such as `Road.csv` on Linux, means an open road. A misspelled heading for an
  optional column, such as `depot code`, is passed over like any other column.

What's shown can mislead:
- `plan` and `order` don't show most Check lines, so run `status` too. They go by what the depot last said,
  so they can say "Nothing needs ordering" of an order that has since been turned down. Before the rains,
  run `sync`, and then `order` and `sync` again.
- `plan` expects an order on its usual day even if the depot hasn't answered or shipped it. `status` counts
  the days short only to the first delivery that has a due date, so the two can disagree about a gap.
- A minimum is met on the day that the order arrives, and that stock may expire soon after.
- "Placed order" lists the lines as the depot's reply does, which may not be as items.csv does.

Another clinic's token is noticed only if that clinic lacks one of the orders in our saved/ledger.json. So it
isn't noticed before our first order, or after that file is deleted. Our reports and order would then be
filed as theirs.

## What's proved, and what's tested

The proofs cover the working out, for every input. They start once the files, the date and the depot's
replies have been read, and end before anything is turned into JSON or printed. Apart from the last point,
they take it as given which item each of the depot's lines belongs to.

- **Stock.** The shelf holds just what the card's rows leave, and expired stock never counts as available.
  For an item whose monthly use is above 0, the days that it lasts are right, up to a year.
- **Reports.** Each one is for the month after the depot's latest, opens with that one's closing counts,
  adds up and agrees with the cards. Every finished month is reported before an order is sent.
- **Monthly use.** It's the figure in items.csv, or else the estimate that NOTES.md defines, which days with
  an empty shelf never lower. No item is ordered on a doubtful estimate.
- **Orders.** An order counts all that's approved, on the road or unanswered, and has the fewest whole packs
  that do what "What's ordered" says. Once they're on order, the same cards ask for nothing more that day,
  unless the depot turns some down or brings them forward.
- **Syncing.** A sync sends at most one order, and saves it first. It works one out only if one is queued
  or the depot has none for this month, and then can't succeed without sending it, unless nothing is needed.
  Nothing is sent to a depot that has lost an order which saved/ledger.json has as confirmed.
- **Plans.** A plan has just the packs of today's order, every short day and no other, what to borrow, and
  the last day to order before the road closes. Making one writes no file and makes no connection.
- **Codes.** No report or order has an item twice, and no line counts for two items. If the depot holds an
  order or report just as saved/codes.json has it, each line stays with its item, so long as items.csv still
  has that name, if only under `also_called`. Nothing is ordered or planned while an order of the last 365
  days has a line that's no item's, unless that line was wholly turned down.

Some rules are checked on every run instead. A sync stops if `missing` rows would have it request what the
depot has yet to ship, and any command stops at a number that's too large.

The rest is only tested:
- Reading the files and the clock, saving and loading saved/, and talking to the depot, even over a slow line.
- All that's printed, including the Check lines, what's shown as coming, and the example above.
- Whose a line is if an earlier version sent it, the depot has renamed it, or its item was renamed without
  `also_called`, and telling apart two attempts at the same order or report.
- That no order is sent while a card names one that the depot doesn't have.
- That each report and order gets to the depot once, whatever the connection does. This is tried against a
  fake depot with lost replies, late calls, power cuts and several commands at once, and over a real socket
  with 500 items and five years of rows. It relies on the depot keeping the promise in DEPOT.md.

`stet prove` checks the proofs, and `stet test --scripts` runs the tests. Those in src/scenes/ run whole
commands, and the others sit beside their modules. slow/line.py takes six minutes, so it's run by hand.
