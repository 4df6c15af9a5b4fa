# Reviews

## 2027-01-08, after "Use the depot's catalogue numbers"

Three bugs, each seen in the built program against a stand-in depot on a real socket. Earlier months
were set up by editing what the depot holds. Rows of items.csv below are
`item,pack_size,monthly_use,depot_code`, and there's no road.csv.

**Tried, and found right:**
- 33 odd codes, a byte-order mark, repeated columns, CSV files and codes.json cut short, the largest
  quantity, and cards, road.csv and saved/ reached through links.
- A lost reply, a kill during an order, and eight commands at once, each followed by a change of code.
- 150 drawn clinics, through all four commands. The build from before the ticket, this one without codes
  and this one with codes printed the same.
- 500 items with five years of daily rows and 240 orders. The slowest command took 1.1 s.

### Bugs

**1. Renaming an item has its supplies ordered again, with no warning.**
- Input: `gloves,100,300,` with the card `2026-12-01,counted,100,never,`. `sync` files December, closing
  at 100, and places order 1 for 8 packs, which the depot ships. In the same month, rename the item and
  its card to `exam-gloves`. Run `order`, then `sync`.
- Right: no second order. Either stop, as NOTES.md says ("An item can leave items.csv only after a report
  has closed it at 0"), or go on counting the 800 (rule 3).
- Did: exit 0 and "Placed order 2" for another 8 packs. Order 1 is gone from `status`. "items.csv has to
  list gloves" comes only when a report is due. The build from before the ticket does the same.
- With a code, even a report that's due doesn't stop it. Order 1, for 8 packs, is on the road under
  `gloves`. The item is given `MS0412`, and November is reported under that. Then it's renamed to
  `exam-gloves`, keeping `MS0412`. The next `sync` carried its count of 100 into December's report, so it
  took it for the same item, and yet placed order 2 for another 8 packs.

**2. README.md's cure for a lost codes.json itself orders supplies twice.**
- Input: gloves, at 300 a month in packs of 100, are out, and November's report closed them at 0 under
  `NEW2`, their present code. On the road are order 1 of November, for 4 packs under their earlier code
  `OLD1`, and order 2 of December, for 5 under `NEW2`. saved/codes.json is lost. In January, do as
  README.md says: put `OLD1` back in items.csv for one `sync`.
- Right: no order. The 900 that are needed are on the road (rule 3), and README.md gives this step as the
  way to keep them from being requested again.
- Did: exit 0. It filed December and placed order 3 for 5 packs, both under the retired `OLD1`. With
  `NEW2` put back, `status` shows 1400 coming.

**3. Putting a code on its right row files opening counts that no report closed with.**
- Input: `gloves,100,300,` with 300 on the shelf, and by a slip `tape,10,30,MS0412` with 40. November's
  report closes `gloves` at 300 and `MS0412` at 40. Move the code to the gloves' row, change no card, and
  `sync` December.
- Right: the gloves open with 300 and the tape with 40, and `corrected` is 0. SPEC.md says that openings
  equal closings exactly, and rule 1 adds "even if … the item's code was given, changed or taken out".
  DEPOT.md keeps `corrected` for changes to a card.
- Did: exit 0, with `MS0412` opening at 340, corrected by -40, and `tape` opening at 0, corrected by 40.
  The depot keeps that for good. NOTES.md does say that such lines are added up, but 340 is the last
  closing count neither of the item nor of the code.

### For the owner to decide

Each of these was tried, and could hurt a clinic. Most are deliberate, or named in README.md or NOTES.md.

1. **A code that moves takes orders that have already arrived.** Order 1's 900 gloves and 90 tape are on
   their cards, and then the two codes are swapped. The tape is out, but has 810 "on the road", and `plan`
   says "Nothing needs ordering. Nothing will run short." The only Check line is about the gloves.
2. **Undoing a slip doesn't undo its effect.** 900 gloves are on the road under `MS1`. They get `MS2`, and
   `MS1` is on the tape's row for one `sync`, which sends nothing. Once that cell is blank again, the 900
   still count as tape, and `order` and `sync` request 900 more gloves.
3. **A line on order that's no item's is passed over in silence.** 900 gloves were requested again after
   codes.json was lost, and also when the depot renamed an order's line to `MS0412` before items.csv had
   that code. Should such a line stop an order, or at least be shown?
4. **"Placed order" can change its order with codes,** though the ticket asks for the same order. A depot
   that sorts its JSON keys gave gauze, gloves, tape without codes. With gauze as `MS9` and gloves as
   `MS1`, it gave gloves, gauze, tape.
5. **A road.csv that isn't found means an open road.** Saved as `Road.csv` on Linux, or as a link whose
   target has gone, it made `plan` show 9 packs and "Nothing will run short", in place of 16 packs and 300
   to borrow. The heading `depot code` is passed over as quietly, and names are sent.
6. **Ditto marks hide card rows.** With a lone `"` in a notes column on two rows running, the second row,
   an issue of 400, was read as part of the first one's note. That's correct CSV, but the shelf showed 800
   for 400.
7. **README.md's limits on checking a card are real.** None of these got a Check line:
   - A lot of 500 that was counted again under the next month's expiry showed as 1000.
   - Weekly handovers of 70, or 300 a month, were estimated at 1050 a month.
   - A card that was 30 days behind needed no order.
   - On a card that was started afresh, an order that was 68 days old still counted as 900 coming, so an
     empty shelf got no order.

## 2027-01-08, again, away from the codes

Two bugs, each seen in the built program against a stand-in depot on a real socket. This review looked
at the connection, the ledger, the estimate of use and `plan`. Today was 2027-01-08. Unless it says
otherwise, gloves come in packs of 100, with a `monthly_use` of 300, and there's no road.csv.

**Tried, and found right:**
- About 60 odd line endings, encodings, notes, numbers, dates and expiries in the CSV files, and nine
  settings of `TZ`.
- A `DEPOT_URL` with a path or a query, a redirect, a sign-in page, a 204, gzip, `Retry-After`, a depot
  that never answers, ten years of overdue reports, and a lost reply whose retry gets a 4xx.
- Ctrl-C, SIGTERM and SIGHUP during an order, a ledger that can't be written, and one cut short at each
  byte. Nothing was ordered twice.
- 60 drawn clinics that ordered by `plan DATE` for 30 months, through the rains. Over 896 plans, the
  short days were just those of a separate day-by-day model.
- README.md's "Try it".

### Bugs

**1. On a slow but steady line, a clinic with a few years of orders can never sync.**
- Input: 150 items and 48 monthly orders that each have every item, so the account is 492 KB of compact
  JSON. December's report and an order are due. The depot doesn't compress, which DEPOT.md doesn't ask
  it to. The line carries 3.5 KB every second, about what GPRS does, and never drops.
- Right: the report is filed and the order placed, after the 140 s that the account takes to come. Rule 2
  says "whatever the connection does", and no limit on speed or size is given anywhere.
- Did: it broke off the download three times, at two minutes each, while data was still coming. After
  362 s it exited with 3, having sent nothing. Running it again starts from nothing, and the account only
  grows. With 36 orders the same sync worked, in 112 s, and with gzip it took 8 s. The log also says that
  the timeout is "10 s by default".

**2. A lost order goes unnoticed if another has its number, and its supplies are ordered again.**
- Input: gloves are out, and a `sync` has learned that order 1 of 2026-12-05, for 9 packs, is on the road.
  The depot loses it, and then lists another order 1, of 2026-12-20, for tape alone. Run `sync`.
- Right: exit 4, as when the number isn't listed. NOTES.md says "Nothing is sent if the depot has lost an
  order that it once had", and DEPOT.md tells orders apart by their date and what they request.
- Did: exit 0 and "Placed order 2" for 9 more packs. The ledger's record of the first 900 was overwritten.
- It needs no fault at the depot if two clinics share a laptop, and `DEPOT_TOKEN` is still the other's.
  Ours had 100 gloves, and an order 1 of 2026-12-05. Theirs had an order 1 of 2026-07-01, and closed
  November at 5000. `sync` exited with 0, and filed our December as theirs for good, with `corrected` at
  -4900. It also placed an order on their account.

### For the owner to decide

Each of these was tried, and follows the written rules, but could hurt a clinic.

1. **An item that's out can have a use of 0 for good, and never be ordered.** With no `monthly_use`, 905
   gloves were counted on 2026-06-01, and 10 a day were issued for 90 days. The last 5 were only on paper.
   In January, the Check line led to a count of 0, as README.md advises. That cleared the line, and left
   "OUT", a use of 0, "Nothing needs ordering" and "Nothing will run short". Starting from 900, it orders
   9 packs. A card that begins with a count of 0 gets no order either. Should that have a Check line?
2. **Last year's date on a delivery is accepted, though it's before its own order.** On the card that
   starts from 900, 100 were received from an order of 2026-12-01, and 2027-01-05 was written as
   2026-01-05. The estimate fell from 297 to 7, and the order from 9 packs to none. December was filed
   with 100 in stock and no empty day, for 0 and 31. There was no Check line.
3. **`plan` and `order` show no Check lines.** On a card that was 141 days behind, with no `monthly_use`,
   `plan` said "Nothing needs ordering. Nothing will run short." Only `status` pointed the card out.
4. **`order` and then `sync` can miss the last truck before the rains.** This month's order for 20 packs
   had been turned down since the last sync. `order` said "Nothing needs ordering", and `sync` placed
   nothing and said "The depot is up to date", two days before the deadline. Its table did show the 2000
   as turned down, but it takes a second `order` and `sync` to ask again.
5. **`plan` counts on an order that hasn't left the depot.** Deliveries take 30 days, and a sync has just
   shown an undated order of 29 days ago as unanswered, with nothing shipped. With two days of gloves
   left, `plan` expects it tomorrow, and says "Nothing will run short".
6. **A minimum holds only on the day of arrival.** 20 splints, with a minimum of 20 and no use, expire the
   day after today's order would arrive, and four days later the road closes for 106 days. `plan` says
   "Nothing needs ordering. Nothing will run short", so the clinic can have none through the rains.
7. **Supplies that turn up after a `missing` row count against the order twice.** Of 900, the first 400
   were given up, and then came and were written as `received`. The other 500, on the road, showed as 100,
   and 400 were requested again, with no Check line. README.md doesn't say to take the `missing` row out,
   or explain the line "it has more from order 1 than was expected" that a whole order gets.
8. **`status` and `plan` can disagree about a gap.** With 5 days of gloves, a 30-day delivery and 900 due
   in 40 days, `status` said "35 days short of its delivery", though an undated 900 was expected tomorrow.
   With one late pack in place of those, it showed no gap, while `plan` said to borrow 250.
