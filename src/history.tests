import ./card { Event }
import ./samples { date, history_on }
import ./shelf { Expiry }

test "each day has the totals so far" {
  history = history_on("2026-10-10", [
    "2026-10-01,counted,100,never,",
    "2026-10-02,received,50,2026-10-06,7",
    "2026-10-02,missing,10,,7",
    "2026-10-03,issued,30,,",
    "2026-10-04,discarded,5,2026-10-06,",
    "2026-10-05,counted,96,never,",
    "2026-10-10,issued,6,,",
  ])

  expect history.end_of(date("2026-09-30")) == Day {}
  expect history.end_of(date("2026-10-01")).available == 100
  expect history.end_of(date("2026-10-06")).available == 111
  expect history.end_of(date("2026-10-09")) == Day {
    totals: Totals { received: 50, issued: 30, discarded: 5, adjusted: 96 },
    available: 96,
  }

  expect history.shelf.on_hand() == 105
  expect history.settled.get(7) == 60
}

test "a shelf is empty from the day after its last issue" {
  rows = ["2026-10-01,donated,5,never,", "2026-10-03,issued,5,,", "2026-10-08,donated,5,never,"]
  expect history_on("2026-10-10", rows).end_of(date("2026-10-09")).totals.empty_days == 4
}

test "a shelf that has only expired stock is empty" {
  history = history_on("2026-10-10", ["2026-10-01,donated,5,2026-10-04,"])
  expect history.end_of(date("2026-10-09")).totals.empty_days == 5
}

test "expired stock is issued only if the row names its lot" {
  gift = "2026-10-01,donated,5,2026-10-04,"
  expect history_on("2026-10-10", [gift, "2026-10-05,issued,2,,"]) fails Mistake { line: 3, .. }
  expect history_on("2026-10-10", [gift, "2026-10-05,issued,2,2026-10-04,"]).shelf.on_hand() == 3
}

test "an entry in the future is refused" {
  expect history_on("2026-10-10", ["2026-10-11,donated,5,never,"]) fails Mistake { line: 2, .. }
}

test "a count of an empty lot is refused while another lot of its month has stock" {
  (gift, count) = each(
    ("2029-06-15", "9,2029-06"),
    ("2029-06", "9,2029-06-01"),
    ("2029-06-15", "0,2029-06"),
    ("2026-06-15", "9,2026-06"),
  )
  rows = ["2026-10-01,donated,5,{gift},", "2026-10-02,counted,{count},"]
  expect history_on("2026-10-10", rows.map(row => row[..])) fails Mistake { line: 3, .. }
}

test "a count is allowed if its lot has stock, or no other lot of its month has" {
  (earlier, expiry, on_hand) = each(
    ("donated,1,2029-06", "2029-06-30", 14),
    ("issued,5,", "2029-06", 9),
    ("issued,0,", "2029-07-01", 14),
    ("issued,0,", "2030-06", 14),
    ("issued,0,", "never", 14),
  )
  rows = [
    "2026-10-01,donated,5,2029-06-15,",
    "2026-10-02,{earlier},",
    "2026-10-02,counted,9,{expiry},",
  ]
  expect history_on("2026-10-10", rows.map(row => row[..])).shelf.on_hand() == on_hand
}

test "every other lot of the month has to be counted on the same day, before or after" {
  rows: [Str] = [
    "2026-10-01,counted,5,2029-06-10,",
    "2026-10-01,counted,5,2029-06-20,",
    "2026-10-02,counted,4,2029-06-10,",
    "2026-10-02,counted,9,2029-06,",
    "2026-10-03,counted,5,2029-06-20,",
  ]
  expect history_on("2026-10-10", rows) fails Mistake {
    line: 5,
    message: "the card has stock under 2029-06-20, so write that expiry, or count that lot on the same day",
  }

  expect history_on("2026-10-10", rows + ["2026-10-02,counted,5,2029-06-20,"]).shelf.on_hand() == 18
}

type Few = Int where 0 <= it <= 6
type Action = give | issue | count | discard
data Step { days_later: Few, action: Action, units: Few, good_until: Few }

// The model keeps the last good day of every single unit. Steps that it can't do are left off the
// card.
test "the shelf and the totals match a model that follows each unit" (steps: List<Step>) {
  var day = 0, units = List<Int>(), entries = List<Entry>()
  for step in steps {
    day += step.days_later
    last_day = step.good_until * 10
    expiry = Expiry.last_day(Date.from_day_number(last_day))
    var after = copy units, is_possible = true
    if step.action is :count { after.retain(unit => unit != last_day) }
    for _ in 0..step.units {
      if step.action is :give | :count {
        after.push(last_day)
        continue
      }

      after.sort()
      found =
        after.find_where(unit => if step.action is :issue { unit >= day } else { unit == last_day })
      if found is some(at) { _ = after.remove(at) } else { is_possible = false }
    }

    if not is_possible { continue }
    event: Event = match step.action {
      :give => :donated(expiry)
      :issue => :issued(none)
      :count => :counted(expiry)
      :discard => :discarded(expiry)
    }

    entry = Entry { line: 0, date: Date.from_day_number(day), event, quantity: step.units }
    is_month_counted = units.map(unit => Date.from_day_number(unit)).all(other => {
      other.month != Date.from_day_number(last_day).month
        or entries.any(row => row.date == entry.date and row.event == :counted(:last_day(other)))
    })

    if step.action is :count and not units.has(last_day) and not is_month_counted {
      expect replay(entries + [entry], entry.date) fails Mistake { .. }
      continue
    }

    units = after
    entries.push(entry)
  }

  history = replay(entries, Date.from_day_number(day + 1))
  last = history.end_of(Date.from_day_number(day))
  expect last.available == units.count(unit => unit >= day)
  expect last.totals.on_hand() == units.size and history.shelf.on_hand() == units.size
}

type June = Int where 28 <= it <= 30

test "a day's counts that open a lot never leave more of its month than they found" (
  given: List<(June, Few)>,
  found: List<(June, Few)>,
) {
  rows = given.map(((last, units)) => "2026-10-01,donated,{units},2029-06-{last},")
    + found.map(((last, units)) => "2026-10-02,counted,{units},2029-06-{last},")
  opens_a_lot = found.any(count => not given.any(gift => gift.0 == count.0 and gift.1 > 0))
  counts_every_lot = given.all(gift => gift.1 == 0 or found.any(count => count.0 == gift.0))
  history = history_on("2026-10-10", rows.map(row => row[..])) catch Mistake { .. } {
    expect not counts_every_lot
    return
  }

  if opens_a_lot {
    expect history.shelf.on_hand() <= found.sum(count => Int(count.1))
  }
}
