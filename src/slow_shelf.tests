// A slow and obvious model of the days ahead, which takes each day's use from the lots one by one.
// Its days count from today, which is 2027-01-01.
import ./items { Item, Stock }
import ./samples { date_after, history_on }

// Some lots have expired already.
pub data Drawn { monthly_use: u8, minimum: u8, pack_size: u8, lots: List<(u8?, u8)> }

fn last_good_day(life: u8?) -> Int {
  if life is some(days) { Int(days) - 5 } else { 1_000_000 }
}

pub fn Drawn.stock(self, name: Str) -> Stock {
  rows = @lots.map(((life, units)) => {
    expiry: Text = if life is none { "never" } else { "{date_after(last_good_day(life))}" }
    "2027-01-01,donated,{units},{expiry},"
  })

  pack_size = Int(@pack_size) % 12 + 1
  item = Item { name, pack_size, minimum: Int(@minimum), monthly_use: Int(@monthly_use) }
  Stock { item, history: history_on("2027-01-01", rows.map(row => row[..])) }
}

// The thirtieths that are available on each day through `last`, and those of its use that aren't
// met. Each delivery is a day and its units.
pub fn Drawn.live_through(self, deliveries: [(Int, Int)], last: Int) -> List<(Int, Int)> {
  var lots = @lots.map(((life, units)) => (last_good_day(life), 30 * Int(units))).sorted()
  var days = List<(Int, Int)>()
  for day in 0..=last {
    for (arrival, units) in deliveries {
      if arrival == day { lots.push((last_good_day(none), 30 * units)) }
    }

    lots.retain(lot => lot.0 >= day)
    available = lots.sum(lot => lot.1)
    var unmet = Int(@monthly_use)
    for edit lot in lots {
      taken = min(unmet, lot.1)
      lot.1 -= taken
      unmet -= taken
    }

    days.push((available, unmet))
  }

  days
}
