// What's on the shelf for one item, in lots that are told apart by when they expire.
part proofs/shelf

import time { Date, YearMonth, epoch_day }

// A number of single units, such as gloves. The limit keeps sums far from overflowing.
pub type Quantity = Int where 0 <= it <= 1_000_000_000

// Stock is good through its last day, and has expired on the day after.
pub type Expiry = never_expires | last_day(Date)

pub fn Expiry.is_good_on(self, date: Date) -> Bool {
  claim result == (epoch_day(date) <= last_good_day(self))

  match self {
    :never_expires => true
    :last_day(last) => date <= last
  }
}

// Sorts what expires soonest first.
fn Expiry.rank(self) -> Int {
  match self {
    :never_expires => Int.max_value()
    :last_day(last) => last.day_number()
  }
}

pub data Lot { expiry: Expiry, units: Size }

pub type Shelf { pub readonly lots: List<Lot> = [] }
  // Issuing and the forecast both take the lots in this order.
  claim soonest_first(@lots)
  claim every lot in @lots { lot.units > 0 }

pub data NotEnough { held: Int }

pub fn Shelf.new() -> Shelf { Shelf {} }

// Everything that's there, expired or not.
pub fn Shelf.on_hand(self) -> Int {
  claim result == good_on(@lots, before_any_date)

  @lots.sum(lot => lot.units)
}

pub spec fn unexpired_units(lots: [Lot], date: Date) -> Int {
  lots.sum(lot => if lot.expiry is :last_day(last) and last < date { 0 } else { lot.units })
}

fn Shelf.units_where(self, is_good: fn(Expiry) -> Bool) -> Int {
  @lots.sum(lot => if is_good(lot.expiry) { lot.units } else { 0 })
}

pub fn Shelf.available(self, date: Date) -> Int {
  claim result == unexpired_units(@lots, date)
  claim result == good_on(@lots, epoch_day(date))

  @units_where(expiry => expiry.is_good_on(date))
}

// The same, for a day that's counted from 1970, which may be past the last Date. Neither calls the
// other, since each is called for day after day, and converting the day would slow that down.
pub fn Shelf.good_on_day(self, day: Int) -> Int {
  require day <= after_any_date
  claim result == good_on(@lots, day)

  @units_where(expiry => day <= expiry.rank())
}

pub fn Shelf.units_in(self, expiry: Expiry) -> Size {
  claim result == in_lot(@lots, expiry)

  proof lot_by_expiry(@lots, expiry)
  @lots.first_where(lot => lot.expiry == expiry)?.units else 0
}

// The last good days of the lots that expire in this month.
pub fn Shelf.last_days_in(self, month: YearMonth) -> List<Date> {
  claim every last: Date {
    result.has(last) == (last.year_month() == month and in_lot(@lots, :last_day(last)) > 0)
  } by {
    lot_by_expiry(@lots, :last_day(last))
  }

  @lots.filter_map(lot => match lot.expiry {
    :last_day(last) if last.year_month() == month => last
    else => none
  })
}

pub fn Shelf.set(edit self, expiry: Expiry, units: Size) {
  claim every day: Int {
    good_on(@lots, day)
      == good_on(old @lots, day) + if_good(expiry, day, units - in_lot(old @lots, expiry))
  }

  proof without_lot(@lots, expiry)
  @lots.retain(lot => lot.expiry != expiry)
  spec others = @lots
  if units == 0 { return }

  position = @lots.partition_point(lot => lot.expiry.rank() < expiry.rank())
  @lots.insert(position, Lot { expiry, units })
  prove every day: Int {
    good_on(@lots, day) == good_on(others, day) + if_good(expiry, day, units)
  }
}

pub fn Shelf.add(edit self, expiry: Expiry, units: Quantity) {
  claim every day: Int {
    good_on(@lots, day) == good_on(old @lots, day) + if_good(expiry, day, units)
  }

  @set(expiry, @units_in(expiry) + units)
}

pub fn Shelf.remove(edit self, expiry: Expiry, units: Quantity) {
  claim fails == (units > in_lot(old @lots, expiry))
  claim if fails { @lots == old @lots }
  claim if succeeds {
    every day: Int {
      good_on(@lots, day) == good_on(old @lots, day) - if_good(expiry, day, units)
    }
  }

  held = @units_in(expiry)
  if units > held { fail NotEnough { held } }

  @set(expiry, held - units)
}

// Takes what expires soonest, as a storekeeper is taught to, and leaves what has expired.
pub fn Shelf.issue(edit self, date: Date, units: Quantity) {
  claim fails == (units > good_on(old @lots, epoch_day(date)))
  claim if fails { @lots == old @lots }
  claim if succeeds {
    every day: Int {
      good_on(@lots, day) == after_issue(old @lots, epoch_day(date), units, day)
    }
  }

  held = @available(date)
  if units > held { fail NotEnough { held } }

  var left: Int = units
  spec today = epoch_day(date)
  for at, edit lot in @lots {
    // The later lots haven't been touched yet.
    invariant every i in at..@lots.size { @lots[i] == (old @lots)[i] }
    invariant left == max(units - good_on((old @lots)[..at], today), 0)
    invariant every day: Int {
      good_on(@lots[..at], day) == after_issue((old @lots)[..at], today, units - left, day)
    }

    // The lots are sorted, so every earlier one has expired by the time that this one has.
    prove every day: Int {
      day <= last_good_day(lot.expiry) or good_on((old @lots)[..at], day) == 0
    }

    if not lot.expiry.is_good_on(date) { continue }
    taken = min(left, lot.units)
    lot.units -= taken
    left -= taken
  }

  @lots.retain(lot => lot.units > 0)
}

// ## The shelf, in the words of the claims
// Claims count days from 1970, as `epoch_day` does. Knowing how many units are good on every day is
// the same as knowing every lot.

// Nothing has expired by this day, so what's good on it is everything that's there.
pub const before_any_date = -1_000_000

pub const after_any_date = 3_000_000

pub spec fn last_good_day(expiry: Expiry) -> Int {
  claim before_any_date < result <= after_any_date

  match expiry {
    :never_expires => after_any_date
    :last_day(last) => epoch_day(last)
  }
}

pub spec fn if_good(expiry: Expiry, day: Int, units: Int) -> Int {
  if day <= last_good_day(expiry) { units } else { 0 }
}

// The units that won't have expired by this day.
pub spec fn good_on(lots: [Lot], day: Int) -> Int {
  lots.sum(lot => if_good(lot.expiry, day, lot.units))
}

pub spec fn in_lot(lots: [Lot], expiry: Expiry) -> Int {
  good_on(lots, last_good_day(expiry)) - good_on(lots, last_good_day(expiry) + 1)
}

// What's still good on `day`, once units have been issued `today`. They come out of what's good
// today, and reach what lasts longer only when all that expires sooner has gone.
pub spec fn after_issue(lots: [Lot], today: Int, units: Int, day: Int) -> Int {
  if day <= today {
    good_on(lots, day) - units
  } else {
    min(good_on(lots, day), good_on(lots, today) - units)
  }
}

// No two lots have the same expiry, either.
pub spec fn soonest_first(lots: [Lot]) -> Bool {
  every i in 0..lots.size {
    every j in i + 1..lots.size {
      last_good_day(lots[i].expiry) < last_good_day(lots[j].expiry)
    }
  }
}
