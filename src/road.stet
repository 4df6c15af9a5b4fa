// The road from the depot: how long a delivery takes, and when nothing can get through. Days count
// from 1970, as `epoch_day` does. They aren't Dates, since the road may open after the last of
// those.
import csv
import time { Date, DayNumber, epoch_day }
import ./shelf { after_any_date }

const open_days_to_cover = 90
const longest_closure_days = 365

// The calendar repeats after this long.
const days_in_400_years = 146_097

pub type DeliveryDays = Int where 0 <= it <= 365

// The road is closed on both dates, and on every day between them.
pub data Closure { from: Date, to: Date }

// Days in a row, including both of these.
pub data Period { first: Int, last: Int } where first <= last

// Closures that overlap or touch are joined, so the road is open on the day after each spell.
pub type Road { pub readonly delivery_days: DeliveryDays, pub readonly spells: List<Period> }
  claim are_apart(@spells)
  claim every spell in @spells { spell.last < after_any_date }

// With no arguments, this is the road of a clinic that keeps no road.csv.
pub fn Road.new(delivery_days: DeliveryDays = 0, closures: [Closure] = []) -> Road {
  claim result.delivery_days == delivery_days
  claim every day: Int { is_closed(result, day) == is_in_closure(closures, day) }

  sorted = closures.sorted_by(closure => closure.from)
  var spells = List<Period>()
  for at, closure in sorted {
    invariant every day: Int { is_in_spell(spells, day) == is_in_closure(sorted[..at], day) }

    join(edit spells, Period { first: closure.from.day_number(), last: closure.to.day_number() })
  }

  Road { delivery_days, spells }
}

fn join(edit spells: List<Period>, next: Period) {
  proved require are_apart(spells) and (spells.last()?.first else next.first) <= next.first
  claim are_apart(spells) and spells.last() is some(latest) and latest.first <= next.first
  claim every day: Int {
    is_in_spell(spells, day) == (is_in_spell(old spells, day) or next.first <= day <= next.last)
  }

  if spells.last() is some(latest) and next.first <= latest.last + 1 {
    spells[spells.size - 1] = Period { ..latest, last: max(latest.last, next.last) }
  } else {
    spells.push(next)
  }
}

// The first spell that hasn't ended by this day.
fn Road.next_spell(self, day: Int) -> Period? {
  claim if result is some(spell) {
    day <= spell.last
      and not is_closed(self, spell.last + 1)
      and every other in day..=spell.last { is_closed(self, other) == (other >= spell.first) }
  } else {
    every other: Int { other < day or not is_closed(self, other) }
  }

  @spells.get(@spells.partition_point(spell => spell.last < day))
}

pub fn Road.next_open(self, day: Int) -> Int {
  claim result == first_open(self, day)

  if @next_spell(day) is some(spell) and spell.first <= day { spell.last + 1 } else { day }
}

// When an order that's placed on this date arrives.
pub fn Road.arrival(self, ordered: Date) -> Int {
  @next_open(ordered.day_number() + @delivery_days)
}

// The days that an order has to last through, beginning with the one that it arrives on.
pub fn Road.period(self, ordered: Date) -> Period {
  claim result.first == first_open(self, epoch_day(ordered) + @delivery_days)
  claim not is_closed(self, result.last) and open_days(self, result.first, result.last) == 90
  claim if @delivery_days == 0 and @spells.size == 0 {
    result.first == epoch_day(ordered) and result.last == result.first + 89
  }

  first = @arrival(ordered)
  var last = first
  for counted in 1..open_days_to_cover {
    invariant first <= last
      and not is_closed(self, last)
      and open_days(self, first, last) == counted

    last = @next_open(last + 1)
  }

  Period { first, last }
}

// A period's first closed day, and the last day on which an order would arrive before that.
pub data Deadline { closes: Int, order_by: Int }

pub fn Road.deadline(self, period: Period) -> Deadline? {
  proved require not is_closed(self, period.first)
  claim every day in period.first..(result?.closes else (period.last + 1)) {
    not is_closed(self, day)
  }

  claim if result is some(deadline) {
    period.first < deadline.closes <= period.last
      and is_closed(self, deadline.closes)
      and first_open(self, deadline.order_by + @delivery_days) < deadline.closes
      and first_open(self, deadline.order_by + 1 + @delivery_days) > deadline.closes
  }

  closes = (try @next_spell(period.first)).first
  if closes > period.last { return none }
  Deadline { closes, order_by: closes - 1 - @delivery_days }
}

// Writes a day as a Date is written, even if it's after the year 9999.
pub fn date_text(day: Int) -> Text {
  if DayNumber.of(day) is some(number) { return "{Date.from_day_number(number)}" }
  date = Date.from_day_number(day - days_in_400_years)
  "{date.year + 400}-{date.month.zero_pad(2)}-{date.day.zero_pad(2)}"
}

// ## Reading road.csv

// Something in the file that a person has to put right.
pub data Mistake { line: Int, message: Text }

type Kind = delivery | closed

data Row { entry: Kind, days: DeliveryDays?, from: Date?, to: Date? }
Row is csv.Csv

fn Row.delivery_days(self, line: Int) -> DeliveryDays {
  (some(days), none, none) = (@days, @from, @to)
    else fail Mistake { line, message: "a delivery row needs its days, and no dates" }
  days
}

fn Row.closure(self, line: Int) -> Closure {
  (none, some(from), some(to)) = (@days, @from, @to)
    else fail Mistake { line, message: "a closed row needs both its dates, and no days" }
  if not (0 <= time.days_between(from, to) < longest_closure_days) {
    fail Mistake { line, message: "a closed row has to span 1 to {longest_closure_days} days" }
  }

  Closure { from, to }
}

pub fn parse(text: Str) -> Road {
  var reader = csv.named_reader(text, ','), closures = List<Closure>()
  var delivery_days: DeliveryDays? = none

  // An emptied file would otherwise pass for a road that never closes.
  if not csv.column_names<Row>().all(name => reader.names.has(name)) {
    fail Mistake { line: 1, message: "the columns have to be entry,days,from,to" }
  }

  while reader.next() {
    if reader.row.all(cell => cell.is_blank()) { continue }
    row = reader.decode<Row>(csv.RecordOptions { trim_cells: true })
    line = reader.line
    match row.entry {
      :delivery if delivery_days is none => delivery_days = row.delivery_days(line)
      :delivery => fail Mistake { line, message: "there can only be one delivery row" }
      :closed => closures.push(row.closure(line))
    }
  }

  Road(delivery_days else 0, closures)
}

// ## The road, in the words of the claims

pub spec fn is_closed(road: Road, day: Int) -> Bool { is_in_spell(road.spells, day) }

spec fn is_in_closure(closures: [Closure], day: Int) -> Bool {
  any closure in closures { epoch_day(closure.from) <= day <= epoch_day(closure.to) }
}

spec fn is_in_spell(spells: [Period], day: Int) -> Bool {
  any spell in spells { spell.first <= day <= spell.last }
}

spec fn are_apart(spells: [Period]) -> Bool {
  every i in 0..spells.size {
    every j in i + 1..spells.size { spells[i].last + 1 < spells[j].first }
  }
}

pub spec fn first_open(road: Road, day: Int) -> Int {
  decreases after_any_date - day
  claim day <= result <= max(day, after_any_date) and not is_closed(road, result)
  claim every shut in day..result { is_closed(road, shut) }

  if is_closed(road, day) { first_open(road, day + 1) } else { day }
}

spec fn open_days(road: Road, first: Int, last: Int) -> Int {
  range_list(first, last + 1).count(day => not is_closed(road, day))
}
