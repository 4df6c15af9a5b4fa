# The depot's API

Paths are relative to `DEPOT_URL`. Every call has `Authorization: Bearer` with the clinic's token,
and every body is JSON. example/depot.py is a small depot that follows this page.

**The first PUT to a path wins.** The depot keeps the first report for a month and the first order
for a number. It answers that PUT, and any later one, with a 2xx and the document that it holds. So
the clinic can replace something whose reply was lost without it counting twice.

A 4xx other than 408 or 429 is a refusal, which means that the depot kept nothing. Its body is shown
to the storekeeper. Any other failure is taken for a bad connection.

**What an item is called.** Reports and orders name an item by its `depot_code` in items.csv, such as
`MS0412`, or by the clinic's name for it, such as `gloves`, if it has none. Case and leading zeros
matter. None has an item twice, or two items under one name.

The depot joins an item's name to its new code. It needn't rename what it already holds, but it may. The
clinic takes a line for the item that it was sent for, even if that code has since gone to another item.
It orders nothing while a recent order has a line that it doesn't know.

A reply may come as slowly as it likes, but the clinic gives up on two minutes of silence.

## GET /account

    {"today": "2027-01-08", "first_month": "2026-10", "last_report": null, "orders": []}

`first_month` is the first that the clinic has to report. `last_report` is its latest report, or null
if there's none. `orders` has every order that it has ever placed, as each stands now.

## PUT /reports/2026-12

    {"month": "2026-12", "items": {"gloves": {
      "opening": 750, "corrected": 0, "received": 0, "issued": 450, "discarded": 0, "adjusted": 0,
      "closing": 300, "available": 300, "empty_days": 0}}}

Counts are in single units, and
`opening + corrected + received - issued - discarded + adjusted = closing`.

- `opening` is the last report's `closing`, or 0 for an item that it didn't have. That holds even if the
  last report called the item something else: `MS0412` opens with what `gloves` closed with, and `gloves`
  gets no line. The clinic's very first report opens with what the cards say.
- `corrected` is the effect of changes to the card that are dated in months already reported.
- `received` includes gifts, and `adjusted` is what stock counts added or took away.
- `available` is `closing` less what had expired by the month's last day.
- `empty_days` is the days on which nothing was issued and nothing was available. Days before the
  card's first row aren't counted.

## PUT /orders/1

    {"number": 1, "date": "2027-01-08", "items": {"gloves": {
      "pack_size": 100, "requested": 9, "shipped": 0}}}

Counts are in packs. The depot keeps `date`, `pack_size` and `requested` as they were sent, since
the clinic tells an earlier order from its own by them. An order in which they change later, or that gains
or loses a line, is taken for a lost one. The depot then fills in the rest:

- `approved`, on each line that it has answered. It's 0 for a line that's turned down, and the line
  stays in the order. What isn't approved may be requested again, so a back order that the depot
  still means to fill has to count as approved.
- `shipped`, on each line: all the packs that have left the depot so far.
- `due`, on the order, if it likes: the date when the delivery should arrive.
