# Clinic supply requisitions

`requisition` is for the storekeeper of a rural clinic that may go weeks without a connection to its supply
depot. The storekeeper keeps a stock card for each item. From those cards, the program works out how fast
each item is used, what may run out first and what to order. Once there's a connection, it files the
overdue monthly reports, and places one order that allows for the deliveries that are already coming.

## From the cards to a placed order

This example runs from the project's folder, and needs Python for a stand-in depot. Type what follows each
`$`. It was run on 2027-01-08, so you'll see other dates and months, but the same figures.

Build the program, which goes in tmp/main, and make a copy of the example clinic beside it. The program is
always run in the clinic's folder.

    $ stet build
    $ cp -r example tmp/clinic
    $ cd tmp/clinic

**1. List the items, and write up their cards.** Here the gloves are known to be used at 300 a month, the
use of gauze is left for the program to estimate, and four splints should always be in stock.

    $ cat items.csv
    item,pack_size,minimum,monthly_use
    gloves,100,,300
    gauze,50,,
    splints,1,4,
    $ cat cards/gloves.csv
    date,entry,quantity,expiry,order
    2025-10-01,counted,350,never,
    2025-10-20,issued,300,,
    2025-12-01,donated,500,never,

Add a row to that card, for 150 gloves that were issued today.

    $ echo "$(date +%F),issued,150,," >> cards/gloves.csv

**2. See what may run out first.** The only gauze that's left has expired, so it doesn't count.

    $ ../main status
    Item     Available  Expired  Monthly use  Coming  Lasts
    gauze            0       25           60       0  OUT
    gloves         400        0          300       0  40 days
    splints          3        0            0       0  over a year

    Not heard from the depot yet, so what's coming is unknown.

**3. Queue an order,** which needs no connection. This clinic's road.csv says that a delivery takes 30
days. By then 100 gloves will be left, and an order has to last for 90 days, so 800 more are needed.

    $ ../main order
    Queued an order, which will be brought up to date when it's sent:
      gloves   8  x 100
      gauze    4  x 50
      splints  1  x 1

**4. Sync once there's a connection.** A real clinic gets its address and token from the depot. The
stand-in is waiting for the last two months' reports.

    $ python3 depot.py 8470 & sleep 1
    $ export DEPOT_URL=http://127.0.0.1:8470 DEPOT_TOKEN=demo
    $ ../main sync
    Filed the report for 2026-11.
    Filed the report for 2026-12.
    Placed order 1, in place of the unsent order of 2027-01-08:
      gloves   8  x 100
      gauze    4  x 50
      splints  1  x 1
    The depot is up to date.

    Item     Available  Expired  Monthly use  Coming  Lasts
    gauze            0       25           60     200  OUT
    gloves         400        0          300     800  40 days
    splints          3        0            0       1  over a year

    Order  Item     Unanswered  Approved  On the road  Turned down  Due
    1      gloves          800         0            0            0
    1      gauze           200         0            0            0
    1      splints           1         0            0            0

    Last heard from the depot on 2027-01-08.

The order is placed. A later `sync` shows what the depot approved and when it's due. When the supplies
come, write them on each card as `received`, with the order's number. Now stop the stand-in.

    $ kill $!

## The commands

| Command | What it does |
|-|-|
| `status` | Shows what may run out first, and what's coming. It needs no connection. |
| `plan [DATE]` | Shows today's order, and what to borrow. It needs no connection, and saves nothing. |
| `order` | Queues an order. It needs no connection. |
| `sync` | Files the overdue reports, oldest first. Then it sends one current order, in place of any that are queued. If it's cut short, or says that an earlier order had already reached the depot, run it again. |

`sync` needs `DEPOT_URL`, which has to be https unless it's on this computer, and the clinic's
`DEPOT_TOKEN`. DEPOT.md describes the depot's side.

The exit code is 1 for a file that needs putting right, 2 for a wrong command, date, setting or clock,
3 if the depot can't be reached, and 4 if someone should talk to the depot.

`sync` sends nothing, and exits with 4, if the depot has lost an order that it had confirmed. That includes
listing another under its number: an order is the same only if it keeps its date, and each line's pack size
and requested packs, under whatever name. Check `DEPOT_TOKEN`, and then ask the depot. If that order really
isn't coming, deleting saved/ledger.json clears this, and loses only the queued orders.

**Another clinic's token is noticed only by those orders.** It can't be noticed before our first order is
confirmed, after saved/ledger.json is deleted, or if that clinic's orders match all of ours. Our reports and
order would then be filed as theirs.

## The clinic's files

**items.csv** has the columns `item` and `pack_size`. It may also have `minimum`, the units to keep
however few are used, and `monthly_use`. A figure there, even 0, replaces the estimate from the card in
`status` and in orders, but changes no report. A blank keeps the estimate. Its headings can have
capitals. Other columns are passed over, here and on the cards, apart from the two under "Codes and
renaming".

**cards/ITEM.csv** is each item's stock card. Quantities are in single units.

    date,entry,quantity,expiry,order
    2026-10-01,counted,1400,2029-01,
    2026-10-14,issued,300,,
    2026-11-03,received,500,2029-06-15,1

| Entry | Means | Needs |
|-|-|-|
| `counted` | A stock count found this many with that expiry. Begin a card with these. | expiry |
| `received` | They came from the depot. | expiry, order |
| `missing` | They left the depot but will never arrive, so they can be ordered again. The rest of a short delivery isn't missing if it's still to be shipped. | order |
| `donated` | They came from anywhere else, or from an order that this program didn't place. | expiry |
| `issued` | They were used. With no expiry, they're the good ones that expire soonest. | |
| `discarded` | They left the shelf unused: expired, damaged or given away. | expiry |

An expiry is the last good day, a month (good to its end), or `never`. The program keeps its own
records in saved/, and never changes a card.

A count sets one lot's total and leaves the other lots alone, so write each expiry as the card already
has it, and count a lot that has gone as 0. A count of an empty lot is refused while another lot that
expires in the same month has stock. If they're the same stock, write the expiry that the message
gives. If they aren't, count the other lot on that day too. This can't detect an expiry that's written
in the wrong month or as `never`, or as that of another lot that has stock, so those still count twice.

Keep a card's old rows: they say which orders have arrived.

**road.csv**, if the clinic keeps one, says how long a delivery takes and when the road is closed.

    entry,days,from,to
    delivery,30,,
    closed,,2025-12-15,2026-03-31

It can have one `delivery` row, of 0 to 365 days, and none means 0. A `closed` row includes both its
dates, and spans 1 to 365 days. Those rows may overlap, and come in any order. A wrong row stops every
command. **Each year's closure has to be written in,** since none repeats by itself. Write it well ahead,
because an order looks forward by the delivery time and then 90 days of open road.

## What's ordered

An order arrives on the depot's due date, or else the delivery days after its own date. If the road is
closed then, it arrives on the next open day, and `status` moves a due date in the same way. One that's
overdue is expected with today's order.

Today's order covers a period from its arrival through the 90th day of open road. Every day, open or
closed, uses a thirtieth of the monthly use, soonest expiry first. The order has the fewest packs with
which no day of the period is short, and the minimum is there on the day that it arrives. Deliveries are
taken not to expire. Anything that's expected later counts as arriving with it, so it's never requested
again. Without road.csv, the period is the 90 days from today.

## Planning

`plan` shows today's order without queuing it, and what to borrow until it comes. To try out past rains, give
a date. That's taken as today, and the card rows and orders after it are left out. The example clinic has
the road above, and on this date it had 50 gloves and no good gauze.

    $ ../main plan 2025-11-01
    An order placed on 2025-11-01 arrives on 2025-12-01 and has to last through 2026-06-15.
      gloves   20  x 100
      gauze     8  x 50
      splints   1  x 1
    Order and sync by 2025-11-14 to beat the road closing on 2025-12-15.
    gauze will be short from 2025-11-01 to 2025-11-30: borrow 60.
    gloves will be short from 2025-11-06 to 2025-11-30: borrow 250.

The packs are those that `order` would queue, and `plan` refuses whatever `order` would. The line on when to
order by appears if the road closes during the period. Then comes each run of days that will be short even with
this order, and the units to borrow from another clinic. Here every delivery comes on its own expected
day, so a late one can leave short days inside the period.

## When `status` says to check a card

These lines come at the end, also after a `sync`.

**"it's out, with no use to order by."** Nothing is available, `monthly_use` is blank, there's no minimum
above 0, and the estimate is 0, so the item would never be ordered. That happens to a new item, or when the
last few were only on paper for months. Give its `monthly_use`, or 0 if it really isn't used. `plan` and
`order` end with these lines too, and they hold back no order.

**"it has more from order 1 than was expected."** The card's `received` and `missing` rows for that order add
up to more than the depot was last known to be sending. Most often a row has the wrong order number or
quantity, so correct it, or the order that really came will go on counting as coming. If supplies turned up
after a `missing` row gave them up, take that row out or reduce it. If the depot has approved or shipped
more since you last heard, run `sync`. If it simply sent too many, write the extra as `donated`. The stock
counts as on the shelf all the same. This line holds back no order, but `sync` does place none while a
card names an order that the depot doesn't have.

**"9000 a month looks too high."** The estimate is doubtful: it's more than five times the most that
was issued in any 30 days in a row before today. That happens when stock goes to a ward as it comes.
Put what's really used in a month under `monthly_use` in items.csv. Until then, if the item would be in
the order, `order` and `sync` exit with 1 and queue or place nothing new. `sync` still files the
reports, and keeps the queue. This can't detect an estimate that's too high but within that limit, as
with weekly handovers, or one that's hidden by a very large issue, however long ago. Nor does it check
a `monthly_use` that's wrong or out of date.

**"900 from order 1 of 2025-03-01 still count as coming."** That order is more than 90 days old, and
those units won't be ordered again while they count. If they came, put back the card's old rows, or
correct the row that should say `received`. If they were shipped and never came, or the old rows are
lost, add a `missing` row for that order, which leaves the shelf as it is. If they haven't been shipped,
ask the depot to send them or turn them down, and then run `sync`. A card without its old rows has also
lost its issues, so give the item a `monthly_use` if that shows as too low.

**"nothing has been written since 2025-03-01."** The item has stock available and is in use, but its
latest row is more than 30 days old. It's in use if its `monthly_use` is above 0, or if that's blank and
the card has ever issued a unit. The shelf may hold less than is shown, and the order would be too
small. Write up the issues under their own dates, and then run `order`. If there really were none, count
the shelf and write that. This can't detect a card that's behind by 30 days or less, rows that are left
out before a recent one, or an item that isn't known to be in use.

## Codes and renaming

If the depot has catalogue numbers, give them in a `depot_code` column of items.csv:

    item,pack_size,depot_code
    gloves,100,MS0412
    tape,10,

Reports and orders then say `MS0412`, while the cards and the screen still say `gloves`. An item with a
blank goes by its name. A code can have A to Z in either case, digits, `-` and `_`. It's used exactly as
written, apart from spaces around it, so check that a spreadsheet hasn't turned `0412` into `412`. Every
command stops at a code that has any other character, is given to two items, or is another item's name.

A code can be given, changed, moved or taken out at any time. A line in an order or report stays with the
item that it was sent for, so that item's supplies still count as coming, and its next report opens with
its last closing count. Only if that item is unknown or no longer listed does the line go by items.csv.
`sync` notes whose each line is in saved/codes.json, so **don't delete that file.** For what earlier
versions sent, it knows only the item that had each code at their last sync.

items.csv may also have `also_called`, an item's other names and codes, with spaces between:

    item,pack_size,depot_code,also_called
    exam-gloves,100,MS0412,gloves OLD1

Lines under them are that item's, unless they were sent for another that's still listed. Nothing is sent
under them. Every command stops at one that another row has as its name, code or `also_called`.

**To rename an item,** rename its card too, and put its old name in `also_called`. Don't give that name
to another item, which would be taken for the old one. **To drop an item,** keep it listed, with a
`monthly_use` of 0 and no minimum, until a report has closed it at 0 and its last order is over 365 days old.

### When `status` says to check items.csv

**"order 1 has gloves, which is no item's."** These lines come last of all. That line's supplies count for
nothing in items.csv, and could be ordered again. So `order`, `plan` and a `sync` with an order due exit
with 1. `sync` still files the reports, and keeps the queue. It happens when an item is renamed or dropped,
when saved/codes.json is lost, and when the depot renames a line to a code that items.csv doesn't have.
Put that name or code in the item's `also_called`, or list the dropped item again. That's also the cure if
`sync` says that items.csv has to list an item that you've renamed, which does hold back the reports.

A line that was wholly turned down is passed over. **So is one in an order that's over 365 days old,** and
anything that's still to come from it can be ordered again. Nor can this detect a line that items.csv gives
to the wrong item, as when a code has moved and saved/codes.json is lost.

## What's proved, and what's tested

The proofs start from the rows of the cards and road.csv, today's date, the saved codes and the depot's
replies, once those have been read. They end at the report, order or plan that's handed over to be sent
or printed. src/card_spec.stet says what they take a card's rows to mean, and src/supply.stet the days
ahead.

An item's orders and last count are the depot's lines that are matched to it, added up. The first two rules
below say what's proved of that matching, and the rest take it as given.

Proved, for every input:
- **A line stays with the item that it was sent for,** while that item is listed under its name or
  `also_called`, if the depot's order or report has the names and figures of a try that was noted. If two
  tries have the same, it's the later that counts. While any item has a code, each try is noted and saved
  before it's sent. With nothing noted, every line goes by items.csv.
- **`order` and `plan` refuse, and `sync` sends no order,** while a known order of the last 365 days has a
  line that's no listed item's, unless that line was wholly turned down.
- **The shelf** holds just what the card's rows leave, lot by lot. An issue that names no lot takes
  the good stock that expires soonest. Rows are refused if, and only if, one is in the future, takes
  more than is there, or is a count that's refused as above. Expired lots never count as available.
- **Each report** is for the month after the one that the depot last said it holds, and opens with
  that one's closing counts, item by item. Every item has a line, none with stock drops out, and each
  line adds up. `closing` and `available` are the shelf's on the month's last day, and the movements and
  empty days are that month's alone.
- **No report or order has an item twice,** or two items under one name. Each goes by its code, or by its
  name if it has none. A list in which a name or code could mean two items is refused. No line from the depot counts for two items, or twice for one.
- **A sync that succeeds** has heard from the depot that it holds the last month that's over by both
  clocks. No order is sent before that, and a reply for another month or number is refused.
- **Nothing is sent** unless the depot still lists each confirmed order in the ledger, with its date and
  its lines' packs.
- **Monthly use** is the figure in items.csv, or else the estimate that NOTES.md defines, from the days
  in stock alone. However long an item has been out with nothing issued, the estimate stays what it
  was. With nothing coming, it then needs no less for a period of the same length. Issuing expired
  stock can't take the estimate below that of the days with good stock.
- **A sync sends at most one order,** and saves a note of it first. It works one out only if one is
  queued or the depot has none for this month, and can't then succeed without placing it, unless
  nothing is needed. It records the order that the depot says it holds, which is an earlier one if that
  got there first. If sending fails with anything but a 4xx, the order stays noted as in doubt.
- **A sync that works out an order empties the queue** only if nothing more is needed, or the depot has
  said that it holds an order for all that is. If sending fails, a queued order is still queued, or in
  doubt. One in doubt goes back in the queue, unless the depot lists an order with its number that asks
  for all of it.
- **Its order** counts all that's approved, on the road or unanswered in the orders that the depot
  has just listed, less what the card has as `received` or `missing`. Their arrivals and its period are
  as under "What's ordered", so a delivery that's expected after this order counts as arriving with it.
  On that footing, it has the fewest whole packs that bring each item to its minimum on arrival and leave
  no day of the period short, as lots expire. With no delivery time and no closure, that's 90 days' use
  from today, with all that's coming taken to be here.
- **Once those packs are on order,** the same card asks for nothing more that day, however late they're
  expected, unless some are turned down or the depot brings them forward.
- **A plan** has just the packs of the order that's worked out from the same stock, orders and road,
  and fails just when that does. It has every short day through the period's end, and no other. Short
  days in a row are joined, and what to borrow is what they lack, rounded up. It gives the period's first
  closed day, if there is one, and the last day on which an order would beat it. Making and showing it
  writes no file and makes no connection.
- **What the depot has yet to ship** counts as coming in a sync's order, unless the card says it arrived.
  That's checked before every order, and the sync stops if `missing` rows would have it requested again.
- **No order is sent on a doubtful estimate.** Once its lines are matched, working out an order fails if,
  and only if, it would have a doubtful item or over a million packs of one.
- **The days that an item lasts,** if its monthly use is above 0, are the most for which its shelf meets
  each day's use, up to 360.

Checked on every run: the limits on a row, a pack and an order's line, that no item has over 70,000
lines in one order or report, and that no sum overflows. An overflow would stop the program, and the proofs don't rule
that out.

Only tested:
- Reading items.csv, road.csv, the cards, the ledger and the clock, which includes giving each item its
  own card, and leaving out what's after a plan's date. The ledger's JSON, and the JSON and HTTP to and
  from the depot.
- Reading a code and `also_called`, checking a code's characters, and that later commands get back what
  `sync` noted. That two tries which differ in an order's date or packs, or a closing count, are told apart.
- Whose a line is if an earlier version sent it, the depot has renamed or changed it, or its item was renamed
  without `also_called`.
- That a slow reply is waited for, and a silent one given up. slow/line.py tries that on real sockets.
- All that's printed, including our names for the codes, what `status` shows as coming and due, the days
  short of a delivery, how long an unused item lasts, the Check lines, and the order of a plan's lines.
- That no order is sent while a card names one that the depot doesn't have.
- That an order whose reply was lost never counts twice, that the queue lasts from one run to the
  next, and that every report and one order do get to the depot, once each, as does what a late order
  lacks. This is tried against a fake depot with lost replies, late calls, power cuts and several
  commands at once, and over a real socket with 500 items and five years of daily entries. It
  relies on the depot keeping the promise in DEPOT.md.
