// Lemmas for the claims in shelf.stet.
part of shelf

proof fn lot_by_expiry(lots: [Lot], expiry: Expiry) {
  claim in_lot(lots, expiry) == lots.sum(lot => if lot.expiry == expiry { lot.units } else { 0 })
}

proof fn without_lot(lots: [Lot], expiry: Expiry) {
  claim every day: Int {
    good_on(lots.filter(lot => lot.expiry != expiry), day)
      == good_on(lots, day) - if_good(expiry, day, in_lot(lots, expiry))
  }

  lot_by_expiry(lots, expiry)
}

pub proof fn unexpired_is_good(lots: [Lot], date: Date) {
  claim unexpired_units(lots, date) == good_on(lots, epoch_day(date))
}
