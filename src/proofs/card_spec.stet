// Lemmas about what a card's rows mean.
part of card_spec

// A period's figures are the difference of two running totals.
pub proof fn period_is_a_difference(card: [Entry], first: Int, last: Int) {
  require first <= last

  spec before = rows_through(card, first - 1)
  spec during = rows_between(card, first, last)
  spec all = rows_through(card, last)
  claim received_in(during) == received_in(all) - received_in(before)
  claim issued_in(during) == issued_in(all) - issued_in(before)
  claim issued_expired_in(during) == issued_expired_in(all) - issued_expired_in(before)
  claim discarded_in(during) == discarded_in(all) - discarded_in(before)
  claim if before_any_date <= first {
    empty_days_between(card, first, last)
      == empty_days_through(card, last) - empty_days_through(card, first - 1)
  }
}

// Two cards that agree before today say the same of every earlier day. The lemmas after this carry
// that over to the empty days and the daily use.
proof fn same_day(a: [Entry], b: [Entry], today: Int, day: Int) {
  require rows_through(a, today - 1) == rows_through(b, today - 1), day < today
  claim rows_through(a, day) == rows_through(b, day)
  claim issued_on(a, day) == issued_on(b, day)
  claim is_in_stock(a, day) == is_in_stock(b, day) and is_empty_day(a, day) == is_empty_day(b, day)
  claim has_good_stock(a, day) == has_good_stock(b, day)

  within_the_past(a, today, day)
  within_the_past(b, today, day)
}

proof fn within_the_past(card: [Entry], today: Int, day: Int) {
  require day < today
  claim rows_through(card, day) == rows_through(rows_through(card, today - 1), day)
  claim rows_between(card, day, day) == rows_between(rows_through(card, today - 1), day, day)
}

pub proof fn same_empty_days(a: [Entry], b: [Entry], today: Int, day: Int) {
  require rows_through(a, today - 1) == rows_through(b, today - 1), day < today
  claim empty_days_through(a, day) == empty_days_through(b, day)
  decreases day + 1 - before_any_date

  if day >= before_any_date {
    same_empty_days(a, b, today, day - 1)
    same_day(a, b, today, day)
  }
}

pub proof fn same_use(a: [Entry], b: [Entry], today: Int, day: Int) {
  require rows_through(a, today - 1) == rows_through(b, today - 1), day <= today
  claim daily_use(a, day) == daily_use(b, day)
  claim daily_good_use(a, day) == daily_good_use(b, day)
  decreases day - before_any_date

  if day > before_any_date {
    same_use(a, b, today, day - 1)
    same_day(a, b, today, day - 1)
    one_more_day(a, day - 1)
    one_more_day(b, day - 1)
  }
}

pub proof fn one_more_day(card: [Entry], day: Int) {
  require before_any_date <= day
  claim empty_days_through(card, day)
    == empty_days_through(card, day - 1) + Int(is_empty_day(card, day))
  claim daily_use(card, day + 1)
    == if is_in_stock(card, day) {
      daily_use(card, day) + [issued_on(card, day)]
    } else {
      daily_use(card, day)
    }

  claim daily_good_use(card, day + 1)
    == if has_good_stock(card, day) {
      daily_good_use(card, day) + [issued_on(card, day)]
    } else {
      daily_good_use(card, day)
    }
}

pub proof fn before_the_card(card: [Entry], day: Int) {
  require every row in card { day < epoch_day(row.date) }
  claim rows_through(card, day).size == 0
  claim empty_days_through(card, day) == 0 and daily_use(card, day + 1).size == 0
  claim daily_good_use(card, day + 1).size == 0
  decreases day + 1 - before_any_date

  if day >= before_any_date {
    before_the_card(card, day - 1)
    one_more_day(card, day)
  }
}

pub proof fn empty_days_add_no_use(a: [Entry], first: Int, b: [Entry], today: Int) {
  require before_any_date <= first <= today
  require rows_through(a, first - 1) == rows_through(b, first - 1)
  require every day in first..today { not is_in_stock(b, day) }
  claim daily_use(a, first) == daily_use(b, today)
  claim daily_good_use(a, first) == daily_good_use(b, today)
  decreases today - first

  if today == first {
    same_use(a, b, first, first)
  } else {
    empty_days_add_no_use(a, first, b, today - 1)
    one_more_day(b, today - 1)  // That day was empty, so it adds nothing.
  }
}

pub proof fn expired_days_add_no_good_use(a: [Entry], first: Int, b: [Entry], today: Int) {
  require before_any_date <= first <= today
  require rows_through(a, first - 1) == rows_through(b, first - 1)
  require every day in first..today { not has_good_stock(b, day) }
  claim daily_good_use(a, first) == daily_good_use(b, today)
  decreases today - first

  if today == first {
    same_use(a, b, first, first)
  } else {
    expired_days_add_no_good_use(a, first, b, today - 1)
    one_more_day(b, today - 1)  // That day had no good stock, so it adds nothing.
  }
}

pub proof fn all_use_is_good(card: [Entry], today: Int) {
  require every day in before_any_date..today {
    is_in_stock(card, day) == has_good_stock(card, day)
  }

  claim daily_use(card, today) == daily_good_use(card, today)
  decreases today - before_any_date

  if today > before_any_date { all_use_is_good(card, today - 1) }
}
