# Notes

## Open questions
- **What does the depot's server look like?** SPEC.md doesn't say, so this project defines a small
  API. It leans on one promise: the depot keeps the first report that it gets for a month, and the
  first order that it gets for a number. A real depot has to be checked against that.
- **How much should the clinic hold?** Taken as three months of use.
- **May the part of an order that the depot turned down be asked for again?** Taken as yes, in the
  next order, since it isn't approved, on the road or unanswered.
- **Does a report's closing count include expired stock that's still on the shelf?** Taken as yes,
  so that it matches the paper card. The report gives what's available as a separate figure.

## Rules that must always hold
1. Each report opens with exactly the count that the report before it closed with, even if a card
   was corrected in between.
2. The depot gets one report for each finished month, oldest first, whatever the connection does.
3. What's approved, on the road or in an unanswered order is never requested again, even if a reply
   is lost or the power fails.
4. However many months were missed, the depot gets one request, for what's needed today.
5. Orders are in whole packs: enough to meet the need, and never a whole pack more.
6. Expired stock never counts as available.
7. Days with an empty shelf never make an item look less needed.
