import ./samples { date }

fn through(text: Str) -> Expiry { :last_day(date(text)) }

fn mixed_shelf() -> Shelf {
  var shelf = Shelf.new()
  shelf.add(:never_expires, 100)
  shelf.add(through("2027-06-30"), 20)
  shelf.add(through("2027-01-31"), 5)
  shelf.add(through("2027-06-30"), 10)
  shelf
}

test "stock is good on its last day, and not on the next" {
  expect mixed_shelf().available(date("2027-01-31")) == 135
  expect mixed_shelf().available(date("2027-02-01")) == 130
  expect mixed_shelf().available(date("9999-12-31")) == 100
  expect mixed_shelf().on_hand() == 135
}

test "an issue takes what expires soonest, and passes over what has expired" {
  var shelf = mixed_shelf()
  shelf.issue(date("2027-02-01"), 40)
  expect shelf.lots
    == [Lot { expiry: through("2027-01-31"), units: 5 }, Lot { expiry: :never_expires, units: 90 }]
}

test "more than is there can't be taken" {
  var shelf = mixed_shelf()
  expect shelf.issue(date("2027-02-01"), 131) fails NotEnough { held: 130 }
  expect shelf.remove(through("2027-01-31"), 6) fails NotEnough { held: 5 }
  expect shelf.remove(through("2027-02-28"), 1) fails NotEnough { held: 0 }
  expect shelf.lots == mixed_shelf().lots
}

test "lots are kept by expiry however they're added, and one that's counted at 0 goes" {
  var shelf = mixed_shelf()
  shelf.add(through("2027-03-31"), 7)
  shelf.set(through("2027-01-31"), 0)
  expect shelf.lots == [
    Lot { expiry: through("2027-03-31"), units: 7 },
    Lot { expiry: through("2027-06-30"), units: 30 },
    Lot { expiry: :never_expires, units: 100 },
  ]
}
