// A slow and obvious model of when orders arrive. Its days count from today, as slow_shelf's do.
import ./orders { Line, Order }
import ./road { Closure, Road }
import ./samples { date_after }

// Each closure is its first day, and what decides its length.
pub data DrawnRoad { delivery_days: Wait, closures: List<(i8, u8)> }
pub type Wait = Int where 0 <= it <= 60

pub data DrawnOrder { age: Wait, due: i8?, units: u8 }

fn DrawnRoad.spans(self) -> List<(Int, Int)> {
  @closures.map(((from, length)) => (Int(from), Int(from) + length / 8))
}

pub fn DrawnRoad.road(self) -> Road {
  closures = @spans().map(((from, to)) => Closure { from: date_after(from), to: date_after(to) })
  Road(@delivery_days, closures)
}

pub fn orders_for(name: Str, drawn: [DrawnOrder]) -> List<Order> {
  List.filled_by(drawn.size, at => Order {
    number: at + 1,
    date: date_after(-drawn[at].age),
    items: Map.of_pairs([("{name}", Line { pack_size: 1, requested: drawn[at].units })]),
    due: drawn[at].due.map(day => date_after(day)),
  })
}

pub fn DrawnRoad.is_closed(self, day: Int) -> Bool {
  @spans().any(((from, to)) => from <= day <= to)
}

fn DrawnRoad.open_from(self, first: Int) -> Int {
  var day = first
  while @is_closed(day) { day += 1 }
  day
}

pub fn DrawnRoad.arrival(self, ordered: Int) -> Int { @open_from(ordered + @delivery_days) }

// The first and last days of today's order.
pub fn DrawnRoad.period(self) -> (Int, Int) {
  var last = @arrival(0), open_days = 1
  while open_days < 90 {
    last += 1
    if not @is_closed(last) { open_days += 1 }
  }

  (@arrival(0), last)
}

pub fn DrawnRoad.expected(self, order: DrawnOrder) -> Int {
  day = if order.due is some(due) { @open_from(due) } else { @arrival(-order.age) }
  if day < 0 { @arrival(0) } else { day }
}
