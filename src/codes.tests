import ./samples { stock_on, with_code }

fn listing(rows: [(Str, Str)]) -> List<Stock> {
  rows.map(((name, code)) => with_code(stock_on("2027-01-01", name, []), code))
}

// Whose the lines under these names are with the last list, after a sync with each list before it.
fn owners_after(lists: [List<Stock>], names: [Text]) -> List<Text> {
  var codes = Codes {}
  for stocks in lists[..lists.size - 1] { codes.record(stocks) }
  owners = codes.owners(names, our_names(lists[lists.size - 1]))
  names.map(name => owners.of_line.get(name) else "")
}

test "an item keeps every code that it has had, even while it isn't listed" {
  lists = [
    listing([("gloves", "A")]),
    listing([("gloves", "B")]),
    listing([("tape", "T")]),
    listing([("gloves", "C"), ("tape", "T")]),
  ]
  expect owners_after(lists, ["A", "B"]) == ["gloves", "gloves"]
}

test "a line stays with its item when its code becomes another item's code or name" {
  first = listing([("gloves", "a")])
  taken = listing([("gloves", "B"), each(("tape", "a"), ("a", "a"), ("a", "T"))])
  expect owners_after([first, taken], ["a"]) == ["gloves"]
}

test "the codes are saved by code" {
  var codes = Codes {}
  codes.record(listing([("gloves", "MS0412"), ("tape", "tape")]))
  expect json.encode(codes) == `{"holders":{"MS0412":"gloves"}}`
}
