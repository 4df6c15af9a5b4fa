import json
import ./noting { listing, note_sent, note_listed }
import ./orders { Line }
import ./samples { order_of }

// Each line is a name, and its packs of 100.
fn outline_of(number: Int, lines: [(Str, Int)]) -> Outline {
  asked = lines.map(((name, requested)) => ("{name}", Line { pack_size: 100, requested }))
  of_order(order_of(number, "2027-01-01", asked))
}

// A line that's no item's gets a blank.
fn whose(codes: Codes, held: Outline, rows: [(Str, Str)]) -> List<Text> {
  owners = owners_of(codes, held, our_names(listing(rows)))
  held.figures.keys().map(name => owners.of_line.get(name) else "")
}

test "an item keeps its lines under every code that it has had, even after it wasn't listed" {
  var codes = Codes {}
  note_sent(edit codes, outline_of(1, [("A", 1)]), [("gloves", "A")])
  note_sent(edit codes, outline_of(2, [("B", 1)]), [("gloves", "B")])
  note_sent(edit codes, outline_of(3, [("A", 1)]), [("tape", "A")])
  now = [("gloves", "C"), ("tape", "A")]
  expect whose(codes, outline_of(1, [("A", 1)]), now) == ["gloves"]
  expect whose(codes, outline_of(2, [("B", 1)]), now) == ["gloves"]
  expect whose(codes, outline_of(3, [("A", 1)]), now) == ["tape"]
}

test "a line stays with its item when its code becomes another item's code or name" {
  order = outline_of(1, [("a", 1)])
  var codes = Codes {}
  if each(true, false) {
    note_sent(edit codes, order, [("gloves", "a")])
  } else {
    codes = json.decode_saved<Codes>(`{"holders": {"a": "gloves"}}`)
  }

  taker = each(("tape", "a"), ("a", "a"), ("a", "T"))
  expect whose(codes, order, [("gloves", "B"), taker]) == ["gloves"]

  // Only once its own item has gone does it go by items.csv.
  expect whose(codes, order, [taker]) == [taker.0]
  expect whose(codes, order, [("tape", "T")]) == [""]
}

test "an item that keeps its code through renames keeps its lines when the code moves" {
  order = outline_of(1, [("A", 1)])
  var codes = Codes { holders: Map.of_pairs([("A", "gloves")]) }
  if each(true, false) { note_sent(edit codes, order, [("gloves", "A")]) }
  for name in ["exam-gloves", "exam-gloves", "nitrile"] {
    note_listed(edit codes, [(name, "A"), ("tape", "B")])
  }

  expect whose(codes, order, [("nitrile", "B"), ("tape", "A")]) == ["nitrile"]
  expect whose(codes, order, [("nitrile", "A"), ("gloves", "B")]) == ["gloves"]
}

test "an item that was already listed isn't a renamed one for having had a dropped item's code" {
  order = outline_of(1, [("A", 1), ("B", 2)])
  var codes = Codes {}
  note_sent(edit codes, order, [("gloves", "A"), ("tape", "B")])
  note_listed(edit codes, [("tape", "A")])
  expect whose(codes, order, [("tape", "B"), ("gauze", "A")]) == ["gauze", "tape"]
}

test "a line that isn't known to have been sent goes by items.csv" {
  rows = [("gloves", "A"), ("tape", "T")]
  expect whose(Codes {}, outline_of(1, [("A", 1), ("tape", 1), ("B", 1)]), rows)
    == ["gloves", "tape", ""]
}

test "a line that the depot has renamed is known by its figures, once items.csv has its code" {
  var codes = Codes {}
  sent = outline_of(1, [("A", 8), ("B", 3), ("C", 3)])
  note_sent(edit codes, sent, [("gloves", "A"), ("tape", "B"), ("gauze", "C")])
  note_sent(edit codes, outline_of(1, [("A", 8)]), [("tape", "A")])
  (held, items): (List<(Str, Int)>, List<Text>) = each(
    ([("T", 8), ("B", 3), ("C", 3)], ["gloves", "tape", "gauze"]),
    ([("B", 8), ("A", 3), ("C", 3)], ["gloves", "tape", "gauze"]),
    ([("new", 8), ("B", 3), ("C", 3)], ["", "tape", "gauze"]),
    // Two lines with the same figures can only go by items.csv.
    ([("A", 8), ("A2", 3), ("T", 3)], ["gloves", "gauze", "tape"]),
  )
  now = [("gloves", "G"), ("tape", "T"), ("gauze", "A2"), ("caps", "A"), ("masks", "B")]
  expect whose(codes, outline_of(1, held), now) == items
}

test "a try that was never noted isn't taken for a renamed one" {
  var codes = Codes {}
  rows = [("gloves", "A"), ("tape", "B")]
  note_sent(edit codes, outline_of(1, [("B", 5)]), rows)
  expect whose(codes, outline_of(1, [("gloves", 5)]), rows) == ["gloves"]
}

// The codes are turned by so many places, and each item is asked for in 0, 1 or 2 packs.
type Few = Int where 0 <= it <= 2
data Attempt { turn: Few, packs: [Few; 3] }

const item_names: [Str] = ["gloves", "tape", "gauze"]
const code_names: [Str] = ["A", "B", "C"]

fn turned(turn: Few) -> List<(Str, Str)> {
  List.filled_by(3, at => (item_names[at], code_names[(at + turn) % 3]))
}

test "whichever try at an order the depot holds, its lines are the items' that they were sent for" (
  attempts: List<Attempt>,
  now: Few,
) {
  var codes = Codes {}, sent = List<(Outline, List<Text>)>()
  for attempt in attempts {
    rows = turned(attempt.turn)
    asked = [0, 1, 2].filter(at => attempt.packs[at] > 0)
    order = outline_of(1, asked.map(at => (rows[at].1, attempt.packs[at])))
    note_sent(edit codes, order, rows)

    // Nothing could tell two tries apart that ask for just the same.
    sent.retain(earlier => earlier.0 != order)
    sent.push((order, asked.map(at => "{item_names[at]}")))
  }

  saved = json.decode_saved<Codes>(json.encode(codes))
  for (order, items) in sent { expect whose(saved, order, turned(now)) == items }
}
