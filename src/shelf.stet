// What's on the shelf for one item, in lots that are told apart by when they expire.
import time { Date }

// A number of single units, such as gloves. The limit keeps sums far from overflowing.
pub type Quantity = Int where 0 <= it <= 1_000_000_000

// Stock is good through its last day, and has expired on the day after.
pub type Expiry = never_expires | last_day(Date)

pub fn Expiry.is_good_on(self, date: Date) -> Bool {
  match self {
    :never_expires => true
    :last_day(last) => date <= last
  }
}

// Sorts what expires soonest first.
fn Expiry.rank(self) -> Int {
  match self {
    :never_expires => Int.max_value()
    :last_day(last) => last.day_number()
  }
}

pub data Lot { expiry: Expiry, units: Size }

// The lots are kept with the soonest to expire first, and none of them is empty.
pub type Shelf { pub readonly lots: List<Lot> = [] }

pub data NotEnough { held: Int }

pub fn Shelf.new() -> Shelf { Shelf {} }

// Everything that's there, expired or not.
pub fn Shelf.on_hand(self) -> Int { @lots.sum(lot => lot.units) }

pub spec fn unexpired_units(lots: [Lot], date: Date) -> Int {
  lots.sum(lot => if lot.expiry is :last_day(last) and last < date { 0 } else { lot.units })
}

pub fn Shelf.available(self, date: Date) -> Int {
  claim result == unexpired_units(@lots, date)

  @lots.sum(lot => if lot.expiry.is_good_on(date) { lot.units } else { 0 })
}

pub fn Shelf.units_in(self, expiry: Expiry) -> Size {
  @lots.first_where(lot => lot.expiry == expiry)?.units else 0
}

pub fn Shelf.set(edit self, expiry: Expiry, units: Size) {
  @lots.retain(lot => lot.expiry != expiry)
  if units == 0 { return }

  position = @lots.partition_point(lot => lot.expiry.rank() < expiry.rank())
  @lots.insert(position, Lot { expiry, units })
}

pub fn Shelf.add(edit self, expiry: Expiry, units: Quantity) {
  @set(expiry, @units_in(expiry) + units)
}

pub fn Shelf.remove(edit self, expiry: Expiry, units: Quantity) {
  held = @units_in(expiry)
  if units > held { fail NotEnough { held } }

  @set(expiry, held - units)
}

// Takes what expires soonest, as a storekeeper is taught to, and leaves what has expired.
pub fn Shelf.issue(edit self, date: Date, units: Quantity) {
  held = @available(date)
  if units > held { fail NotEnough { held } }

  var left: Int = units
  for edit lot in @lots {
    if not lot.expiry.is_good_on(date) { continue }
    taken = min(left, lot.units)
    lot.units -= taken
    left -= taken
  }

  @lots.retain(lot => lot.units > 0)
}
