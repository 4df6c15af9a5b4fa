test "the minimum can be blank or left out, and other columns are passed over" {
  expect parse("item,pack_size,minimum,name\ngloves,100,,Gloves\nsplint,1,4,Splint\n")
    == [Item { name: "gloves", pack_size: 100 }, Item { name: "splint", pack_size: 1, minimum: 4 }]
  expect parse("item,pack_size\ngloves,100\n") == [Item { name: "gloves", pack_size: 100 }]
}

test "the minimum isn't passed over for the capitals in its heading" {
  heading = each("Minimum", "MINIMUM", " Minimum ")
  expect parse("item,pack_size,{heading}\nsplint,1,4\n")
    == [Item { name: "splint", pack_size: 1, minimum: 4 }]
}

test "the monthly use is read just as the minimum is" {
  cell = each("", " ", "0", " 300 ", "1000000000", "1000000001", "-1", "1.5", "lots")
  use = parse("item,pack_size, Monthly_Use\ngloves,100,{cell}\n")
      .map(item => item.monthly_use) catch _ {
    []
  }

  minimum = parse("item,pack_size, Minimum\ngloves,100,{cell}\n")
      .map(item => item.minimum) catch _ {
    []
  }

  expect use == minimum and use.is_empty() == (cell is "1000000001" | "-1" | "1.5" | "lots")
}

test "a spreadsheet's blank rows are passed over" {
  expect parse("item,pack_size\n,\ngloves,100\n,\n") == [Item { name: "gloves", pack_size: 100 }]
}

fn codes_in(rows: Str) -> List<Text?> {
  parse("item,pack_size, Depot_Code\n{rows}\n").map(item => item.depot_code)
}

test "a code is kept as it's written, apart from spaces around it" {
  code = each("MS0412", "ms7", "0412", "0", "A-7_b", "-", "1E3", "null", "gloves")
  cell = each("{code}", "  {code} ", "\" {code} \"")
  expect codes_in("gloves,100,{cell}") == [some("{code}")]
}

test "any number of items can have a blank for a code" {
  expect codes_in("gloves,100,\ntape,10, \ngauze,50,\"\"") == [none, none, none]
}

test "a code can't have any other character" {
  code = each("MS/0412", "MS 0412", "4.12", "MS0412é", "'0412", "@", "[", "`", "\{", ":", "a,b")
  expect codes_in("gloves,100,\"{code}\"") fails ListMistake.bad_code(code)
}

test "no code can mean two items, whichever is listed first" {
  (one, other, mistake): (Str, Str, ListMistake) = each(
    ("gloves,100,MS7", "tape,10, MS7", :code_given_twice("MS7")),
    ("gloves,100,tape", "tape,10,", :code_is_a_name("tape")),
    ("gloves,100,tape", "tape,10,MS7", :code_is_a_name("tape")),
  )
  rows = each("{one}\ngauze,50,\n{other}", "{other}\ngauze,50,\n{one}")
  expect codes_in(rows) fails ListMistake(found) and found == mistake
}

test "codes that differ in case or in a leading 0 are different" {
  expect codes_in("a,1,412\nb,1,0412\nc,1,ms7\nd,1,MS7\ne,1,A").size == 5
}

fn aliased(rows: Str) -> List<Item> { parse("item,pack_size,depot_code, Also_Called\n{rows}\n") }

test "an item's other names have spaces between them, and may repeat its own" {
  found = aliased("gloves,100,MS7,  old   ms7 MS7 gloves old \ntape,10,,\ngauze,50,, ")
  expect found.map(item => item.other_names()) == [["old", "ms7", "MS7", "gloves", "old"], [], []]
}

test "no other name can be another row's name, code or other name, whichever is listed first" {
  name = each("tape", "MS7", "OLD2")
  (one, other) = ("gloves,100,,OLD1 {name}", "tape,10,MS7,OLD2 OLD3")
  rows = each("{one}\ngauze,50,,\n{other}", "{other}\ngauze,50,,\n{one}")
  expect aliased(rows) fails ListMistake.other_name_is_taken(found) and found == name
}

test "of several mistakes, a bad code is told first, then a name, a code, and also_called" {
  (rows, mistake): (Str, ListMistake) = each(
    ("a,1,,b\nb,1,X,\nc,1,X,\nc,1,,\nd,1,4.12,", :bad_code("4.12")),
    ("a,1,,b\nb,1,X,\nc,1,X,\nd,1,,\nd,1,,\nc,1,,", :listed_twice("d")),
    ("a,1,,b\nb,1,X,\nc,1,X,\nd,1,a,", :code_given_twice("X")),
    ("a,1,,b\nb,1,X,\nd,1,c,\nc,1,X,", :code_is_a_name("c")),
    ("a,1,a,\nb,1,a,", :code_given_twice("a")),
    ("b,1,a,\na,1,a,", :code_is_a_name("a")),
    ("a,1,,d\nb,1,,c\nc,1,,\nd,1,,", :other_name_is_taken("c")),
  )
  expect aliased(rows) fails ListMistake(found) and found == mistake
}
