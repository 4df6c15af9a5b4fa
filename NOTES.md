# Notes

## Open questions
None.

## Rules that must always hold
1. Each report opens with exactly the count that the report before it closed with, even if a card
   was corrected in between, or a code was given, changed, moved or taken out. So if a renamed item
   last closed above 0 under a name that's now no item's, the reports wait for `also_called`.
2. The depot gets one report for each finished month, oldest first, whatever the connection does.
3. What was sent for one listed item never counts for another, and what's approved, on the road or in an
   unanswered order is never requested again, unless a card has it as `received` or `missing`. That holds
   however old or late the order is, and even if a reply is lost, the power fails, a code changes or the
   item is renamed. There are two exceptions:
   - A line that's no item's holds back new orders for only 365 days.
   - A line can count for the wrong item, and its supplies be ordered again, if the name or code that it
     was sent under is now another item's, and either its own item was renamed without `also_called` or
     saved/codes.json was lost.
4. However many months were missed, the depot gets one request, for what's needed today. What was queued
   stays queued, or in doubt, until it's ordered or no longer needed. So if an earlier order gets there
   first, the next sync asks for the rest.
5. Orders are in whole packs. Counting all that's coming, an order lasts through its whole period,
   closed days included, and has no pack that it could do without.
6. Expired stock never counts as available.
7. Days with an empty shelf never make an item look less needed for a period of the same length, and
   issuing expired stock never takes its estimated use below that of the days with good stock.
8. No order goes to the depot on a doubtful estimate.
9. `plan` shows every short day, and just the packs that `order` would queue.
10. No report or order that we send has an item twice, or two items under one name.

## Other rules

### The clinic's files
- A card's rows are taken by date, and within a day as written. Every command stops at a row that's
  in the future or takes more than is there, and at a card or an item without the other.
- The refusal of a count of an empty lot applies even to a count of 0, and even if the month's other lot
  has expired. `never` is in no month. The message gives the soonest such lot, as a full date.
- A row can have up to a billion units. A pack can have up to a million, and an order's line up to a
  million packs.
- `also_called` can have any characters but spaces, and can repeat its own row's name or code.
- road.csv needs all four columns, even if it has no rows. A row is wrong if it fills in a cell that its
  entry doesn't use. Blank rows and other columns are passed over.

### Monthly use
- The estimate is 30 days at the rate of the latest 90 days in stock before today, rounded up, and has
  no cap. Fewer than 7 days in stock count as 7. It's worked out with and without the days on which
  there was only expired stock to issue, and the higher figure is taken.
- Only issues are use. An issue is use on that day, even if it's a handover to a ward.
- A refusal for a doubtful estimate names the first such item in items.csv. A sync that has no order due
  isn't stopped by one.

### Orders and plans
- A short day still uses what little there is. Thirtieths of a unit carry over from day to day, and
  aren't rounded up to meet the minimum.
- An order that's expected today counts as here today. An overdue one is expected when today's order
  would arrive, even if nothing needs ordering.
- If the depot's due date brings an order forward into days that would have been short, some of it is
  used on those days, and the next order makes that up.
- A `donated` row doesn't settle an order.
- A second `order` on the same day replaces the first.
- `plan` with a date, even today's, leaves out later rows, but still stops at one that can't be read. It
  uses items.csv, road.csv and the depot's answers as they are now.
- `plan` passes over queued orders, since today's would replace them. It shows the short days of a
  doubtful item that needs no packs.

### Reports
- A report's closing count includes expired stock that's still on the shelf, as the paper card does.
  What's available is a separate figure. A day on which expired stock was issued isn't an empty day.
- A month is reported once it has ended by both the computer's date and the depot's, whether or not its
  cards have been written up. Rows that are added later go in the next report as a correction. Until
  then, their days count as days without use.
- A report that's refused holds back the later reports and the order.
- If an item leaves items.csv before a report has closed it at 0, the message gives both its name and its
  code.

### Syncing
- Nothing is sent if the computer's date is more than a day from the depot's.
- A reply is waited for as long as it keeps coming. A call is given up after two minutes of silence, and
  tried up to three times.
- `order` and `sync` take turns, so one waits while another is running.
- What the depot turned down may be asked for again in the next order, which waits for the next calendar
  month unless one is queued.
- An order whose reply was lost or muddled is in doubt, and counts as coming until the depot is next
  reached. If the depot doesn't have it then, or has an earlier one under its number, it's replaced like
  any unsent order.
- An earlier order that gets to the depot just ahead of its replacement is known by its date, or what it
  requests, not being what was sent. Whatever is still needed is queued under today's date. If nothing
  is, the earlier order is shown as the one that was placed.
- A sync that stops over a card's order number, or its `missing` rows, still files the reports.

### Whose a line is
- What was sent for a name is that item's whose name, code or `also_called` it now is. If one order or
  report has several lines that are one item's, they're added up.
- If a sync finds a name that's new to it on the code of an item that has left items.csv, it takes that for
  a rename. The lines that were sent under that code then stay with the new name, even if the code moves.
- A line that the depot has renamed is known by its packs, or in a report by its closing count, once
  items.csv has the new code on any row. It goes by items.csv if another renamed line has the same figures,
  or if it's now under a listed item's name.
- If two tries at an order or report have the same names and figures, the depot is taken to hold the later.
- A line that's no item's holds back the order even if it has all arrived, since no card shows that. It's
  wholly turned down if none is approved or shipped. An order in doubt counts too, and `plan` with a date
  counts the 365 days back from that date. A refusal names the first such line. If it's in an earlier
  order that has only just got there first, the rest is queued as usual, and the next sync refuses.

### What's printed
- How long an item lasts is for its shelf alone, without deliveries. "Over a year" starts at 360 days.
- `status` calls a delivery late from the day after its moved due date. It shows no date for an order
  that the depot hasn't dated.
- In "Placed order", a line that's no item's keeps the depot's name for it.
- The Check lines for cards come by item, as items.csv lists them, and then in README.md's order. Each old
  order has its own line, even one that's in doubt. Before them all come the lines for a card that has
  more from an order than was expected, and such a card's "it's out" line moves up to stay its first.
