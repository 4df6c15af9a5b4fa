// Replays a stock card a day at a time, to find how the item stood at the end of each day.
part proofs/history

import time { Date, epoch_day }
import ./card { Entry, Mistake, OrderNumber, is_by_date }
import ./card_spec {
  arrived_units, available_at, before_the_card, can_take, daily_good_use, daily_use, discarded_in,
  empty_days_through, is_counted_on, is_empty_day, is_in_stock, issued_expired_in, issued_in,
  issued_in_30_days, issued_on, left_good, left_in_lot, left_on_hand, may_count_twice, one_more_day,
  period_is_a_difference, received_in, rows_through, same_empty_days, same_use, settled_units,
}
import ./shelf {
  Expiry, Lot, NotEnough, Shelf, after_issue, before_any_date, good_on, if_good, in_lot,
}

// Running totals since the card began, so any period's figures are the difference of two of these.
pub data Totals {
  received: Int = 0,
  issued: Int = 0,
  issued_expired: Int = 0,  // the part of `issued` that was past its last good day
  discarded: Int = 0,
  adjusted: Int = 0,  // what stock counts added or took away
  empty_days: Int = 0,
}

pub fn Totals.on_hand(self) -> Int { @received - @issued - @discarded + @adjusted }

// The end of one day.
pub data Day { totals: Totals = Totals {}, available: Int = 0 }

pub spec fn are_totals_of(totals: Totals, rows: [Entry]) -> Bool {
  totals.received == received_in(rows)
    and totals.issued == issued_in(rows)
    and totals.issued_expired == issued_expired_in(rows)
    and totals.discarded == discarded_in(rows)
    and totals.received - totals.issued - totals.discarded + totals.adjusted == left_on_hand(rows)
}

pub spec fn is_end_of(record: Day, card: [Entry], day: Int) -> Bool {
  record.available == available_at(card, day)
    and are_totals_of(record.totals, rows_through(card, day))
    and record.totals.empty_days == empty_days_through(card, day)
}

pub type History {
  pub readonly today: Date,
  // The date of the card's latest row.
  pub readonly last_written: Date? = none,
  // Every day from the card's first entry to yesterday. Today isn't over, so it's left out.
  pub readonly days: List<Day> = [],
  // What was issued on each of those days, leaving out the days with an empty shelf.
  pub readonly issued_while_stocked: List<Int> = [],
  // The same, also leaving out the days on which there was only expired stock to issue.
  pub readonly issued_while_good: List<Int> = [],
  pub readonly shelf: Shelf = Shelf.new(),
  // For each order, the units that have either arrived or been given up as missing.
  pub readonly settled: Map<OrderNumber, Int> = Map(),
  // For each order, just the units that arrived.
  pub readonly arrived: Map<OrderNumber, Int> = Map(),
  totals: Totals = Totals {},
  // The rows that were replayed.
  pub readonly card: ProofOnly<List<Entry>> = proof_only([]),
}
  // The shelf, the totals and the deliveries are what the card's rows make them.
  claim every day: Int { good_on(@shelf.lots, day) == left_good(@card, day) }
  claim are_totals_of(@totals, @card)
  claim @last_written == @card.last()?.date
  claim every order: OrderNumber { (@settled.get(order) else 0) == settled_units(@card, order) }
  claim every order: OrderNumber { (@arrived.get(order) else 0) == arrived_units(@card, order) }

  // Every day is either counted as empty or sampled for the estimate of use.
  claim @totals.empty_days == empty_days_through(@card, epoch_day(@today) - 1)
  claim @issued_while_stocked == daily_use(@card, epoch_day(@today))
  claim @issued_while_good == daily_good_use(@card, epoch_day(@today))

  // No row is outside the days that were recorded, and each day ends as the card says.
  claim every row in @card {
    epoch_day(@today) - @days.size <= epoch_day(row.date) <= epoch_day(@today)
  }
  claim every at, record in @days {
    is_end_of(record, @card, epoch_day(@today) - @days.size + at)
  }

fn History.apply(edit self, entry: Entry) {
  proved require entry.date == @today
  claim succeeds == can_take(old @card, entry)
  claim if succeeds { @card == old @card + [entry] }
  claim @today == old @today

  proof one_more_row(@shelf.lots, @card, entry)
  proof records_stand(@days, @card, entry)
  units = entry.quantity
  match entry.event {
    :received(expiry, order) => {
      @shelf.add(expiry, units)
      @totals.received += units
      @settled.get_or_insert(order, 0) += units
      @arrived.get_or_insert(order, 0) += units
    }
    :missing(order) => @settled.get_or_insert(order, 0) += units
    :donated(expiry) => {
      @shelf.add(expiry, units)
      @totals.received += units
    }
    :issued(lot) => {
      if lot is some(expiry) {
        @shelf.remove(expiry, units)
        if not expiry.is_good_on(entry.date) { @totals.issued_expired += units }
      } else {
        @shelf.issue(entry.date, units)
      }

      @totals.issued += units
    }
    :discarded(expiry) => {
      @shelf.remove(expiry, units)
      @totals.discarded += units
    }
    :counted(expiry) => {
      @totals.adjusted += units - @shelf.units_in(expiry)
      @shelf.set(expiry, units)
    }
  }

  prove before_any_date < epoch_day(entry.date)
  @last_written = entry.date
  @card = proof_only(@card + [entry])
}

// The day on which the last unit was issued still counts as a day in stock.
fn History.end_day(edit self, tomorrow: Date) {
  proved require epoch_day(tomorrow) == epoch_day(@today) + 1 and @card.size > 0
  claim @today == tomorrow and @card == old @card

  proof time.epoch_day_round_trip(@today)
  proof all_rows_count(@card, epoch_day(@today))
  proof one_more_day(@card, epoch_day(@today))
  proof period_is_a_difference(@card, epoch_day(@today), epoch_day(@today))
  available = @shelf.available(@today)
  yesterday = @days.last()?.totals else Totals {}
  issued = @totals.issued - yesterday.issued
  issued_expired = @totals.issued_expired - yesterday.issued_expired
  prove issued == issued_on(@card, epoch_day(@today)) and issued >= 0
  prove available == available_at(@card, epoch_day(@today)) and available >= 0
  if available == 0 and issued == 0 {
    @totals.empty_days += 1
  } else {
    @issued_while_stocked.push(issued)
  }

  if available > 0 or issued > issued_expired { @issued_while_good.push(issued) }

  @days.push(Day { totals: @totals, available })
  @today = tomorrow
}

fn History.advance_to(edit self, date: Date) {
  proved require @today == date or (@today < date and @card.size > 0)
  claim @today == date and @card == old @card

  for day in @today.day_number()..date.day_number() {
    invariant epoch_day(@today) == day and @card == old @card

    @end_day(Date.from_day_number(day + 1))
  }
}

// Each day on which a lot was counted, with that lot.
fn counted_lots(entries: [Entry]) -> Set<(Date, Expiry)> {
  claim every date: Date, lot: Expiry {
    result.has((date, lot)) == is_counted_on(entries, date, lot)
  }

  var counted = Set<(Date, Expiry)>()
  for entry in entries {
    if entry.event is :counted(lot) { counted.add((entry.date, lot)) }
  }

  counted
}

// A count of an empty lot may really be of another lot of that month, with its expiry written
// another way. Returns that lot's last day, unless it has a count of its own on the same day.
fn History.lot_counted_twice(self, entry: Entry, counted: Set<(Date, Expiry)>) -> Date? {
  claim (result is not none)
    == (entry.event is :counted(:last_day(own))
      and left_in_lot(@card, own) == 0
      and any other: Date {
        other.year == own.year
          and other.month == own.month
          and left_in_lot(@card, other) > 0
          and not counted.has((entry.date, :last_day(other)))
      })

  :counted(:last_day(own)) = entry.event else return none
  if @shelf.units_in(:last_day(own)) > 0 { return none }
  @shelf.last_days_in(own.year_month())
    .first_where(other => not counted.has((entry.date, :last_day(other))))
}

pub fn replay(entries: [Entry], today: Date) -> History {
  proved require is_by_date(entries)
  claim if succeeds { result.card == entries and result.today == today }
  claim succeeds == every at, entry in entries {
    entry.date <= today
      and can_take(entries[..at], entry)
      and not may_count_twice(entries, entries[..at], entry)
  }

  proof before_the_card([], epoch_day(entries.first()?.date else today) - 1)
  counted = counted_lots(entries)
  var history = History { today: entries.first()?.date else today }
  for at, entry in entries {
    invariant history.card == entries[..at]
    invariant at == 0 or history.today == entries[at - 1].date
    invariant every i in 0..at {
      entries[i].date <= today
        and can_take(entries[..i], entries[i])
        and not may_count_twice(entries, entries[..i], entries[i])
    }

    if entry.date > today {
      fail Mistake { line: entry.line, message: "{entry.date} is after today, {today}" }
    }

    if history.lot_counted_twice(entry, counted) is some(other) {
      message = "the card has stock under {other}, so write that expiry, or count that lot on the "
        + "same day"
      fail Mistake { line: entry.line, message }
    }

    history.advance_to(entry.date)
    history.apply(entry) catch NotEnough { held } {
      message = "{entry.quantity} can't be taken on {entry.date}, when the card has {held} to take"
      fail Mistake { line: entry.line, message }
    }
  }

  history.advance_to(today)
  history
}

// Before a card began, the item had no stock.
pub fn History.end_of(self, date: Date) -> Day {
  require date < @today
  claim is_end_of(result, @card, epoch_day(date))

  days_ago = time.days_between(date, @today)
  prove if days_ago > @days.size { is_end_of(Day {}, @card, epoch_day(date)) } by {
    before_the_card(@card, epoch_day(date))
  }

  if days_ago > @days.size { Day {} } else { @days[@days.size - days_ago] }
}

// The totals as a day began.
pub fn History.totals_before(self, date: Date) -> Totals {
  claim are_totals_of(result, rows_through(@card, epoch_day(date) - 1))
  claim result.empty_days == empty_days_through(@card, epoch_day(date) - 1)

  eve = date.plus_days(-1) else {
    proof before_the_card(@card, epoch_day(date) - 1)
    return Totals {}
  }

  @end_of(eve).totals
}

// The most that was issued in any 30 days in a row before today.
pub fn History.most_issued_in_30_days(self) -> Int {
  spec today = epoch_day(@today)
  spec first = today - @days.size
  claim every last: Int {
    if last < today { issued_in_30_days(@card, last) <= result }
  }

  claim any last: Int { last < today and issued_in_30_days(@card, last) == result }

  prove every last: Int {
    if last < first { issued_in_30_days(@card, last) == 0 }
  } by {
    period_is_a_difference(@card, last - 29, last)
  }

  var most = 0
  spec var busiest = first - 1
  for at, day in @days {
    invariant every last: Int {
      if last < first + at { issued_in_30_days(@card, last) <= most }
    }

    invariant first - 1 <= busiest < first + at and issued_in_30_days(@card, busiest) == most

    issued = day.totals.issued - if at < 30 { 0 } else { @days[at - 30].totals.issued }
    prove issued == issued_in_30_days(@card, first + at) by {
      period_is_a_difference(@card, first + at - 29, first + at)
      if at < 30 { before_the_card(@card, first + at - 30) }
    }

    spec busiest = if issued > most { first + at } else { busiest }
    most = max(most, issued)
  }

  most
}
