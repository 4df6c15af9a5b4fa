// Lemmas about what a card's rows mean.
part of card_spec

// A period's figures are the difference of two running totals.
pub proof fn period_is_a_difference(card: [Entry], first: Int, last: Int) {
  require first <= last

  spec before = rows_through(card, first - 1)
  spec during = rows_between(card, first, last)
  spec all = rows_through(card, last)
  claim received_in(during) == received_in(all) - received_in(before)
  claim issued_in(during) == issued_in(all) - issued_in(before)
  claim discarded_in(during) == discarded_in(all) - discarded_in(before)
}
