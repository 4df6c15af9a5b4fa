import ./samples { stock_on, with_code }

fn listing(rows: [(Str, Str)]) -> List<Stock> {
  rows.map(((name, code)) => with_code(stock_on("2027-01-01", name, []), code))
}

// The former codes of the last list's items, after a sync with each list before it.
fn former_after(lists: [List<Stock>]) -> List<List<Text>> {
  var codes = Codes {}
  for stocks in lists[..lists.size - 1] { codes.record(stocks) }
  codes.hand_out(lists[lists.size - 1]).map(stock => stock.former_codes.sorted())
}

test "an item keeps every code that it has had, even while it isn't listed" {
  lists = [
    listing([("gloves", "A")]),
    listing([("gloves", "B")]),
    listing([("tape", "T")]),
    listing([("gloves", "C"), ("tape", "T")]),
  ]
  expect former_after(lists) == [["A", "B"], []]
}

test "a code that becomes another item's code or name doesn't go back" {
  first = listing([("gloves", "a")])
  taken = listing([("gloves", "B"), each(("tape", "a"), ("a", "a"), ("a", "T"))])
  expect former_after([first, taken]) == [[], []]
  expect former_after([first, taken, listing([("gloves", "B")])]) == [[]]
}

test "the codes are saved by code" {
  var codes = Codes {}
  codes.record(listing([("gloves", "MS0412"), ("tape", "tape")]))
  expect json.encode(codes) == `{"holders":{"MS0412":"gloves"}}`
}
