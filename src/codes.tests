import ./noting { note_sent }
import ./orders { Line }
import ./samples { order_of }

test "each try is saved with its figures and its items" {
  order = order_of(1, "2027-01-01", [("MS0412", Line { pack_size: 100, requested: 8 })])
  var codes = Codes {}
  note_sent(edit codes, of_order(order), [("gloves", "MS0412"), ("tape", "tape")])
  expect json.encode(codes)
    == `{"sent":[{"outline":{"title":"order 1 of 2027-01-01","figures":{"MS0412":"8 x 100"}},`
      + `"items":{"MS0412":"gloves"}}],"renames":[],"holders":{}}`
}

test "a report's try is saved with its month and its closing counts" {
  saved = `{"month":"2026-12","items":{"MS0412":{"opening":750,"corrected":0,"received":0,`
    + `"issued":450,"discarded":0,"adjusted":0,"closing":300,"available":200,"empty_days":0}}}`
  expect of_report(json.decode<Report>(saved))
    == Outline { title: "report for 2026-12", figures: Map.of_pairs([("MS0412", "300")]) }
}
