test "the minimum can be blank or left out, and other columns are passed over" {
  expect parse("item,pack_size,minimum,name\ngloves,100,,Gloves\nsplint,1,4,Splint\n")
    == [Item { name: "gloves", pack_size: 100 }, Item { name: "splint", pack_size: 1, minimum: 4 }]
  expect parse("item,pack_size\ngloves,100\n") == [Item { name: "gloves", pack_size: 100 }]
}

test "the minimum isn't passed over for the capitals in its heading" {
  heading = each("Minimum", "MINIMUM", " Minimum ")
  expect parse("item,pack_size,{heading}\nsplint,1,4\n")
    == [Item { name: "splint", pack_size: 1, minimum: 4 }]
}

test "the monthly use is read just as the minimum is" {
  cell = each("", " ", "0", " 300 ", "1000000000", "1000000001", "-1", "1.5", "lots")
  use = parse("item,pack_size, Monthly_Use\ngloves,100,{cell}\n")
      .map(item => item.monthly_use) catch _ {
    []
  }

  minimum = parse("item,pack_size, Minimum\ngloves,100,{cell}\n")
      .map(item => item.minimum) catch _ {
    []
  }

  expect use == minimum and use.is_empty() == (cell is "1000000001" | "-1" | "1.5" | "lots")
}

test "a spreadsheet's blank rows are passed over" {
  expect parse("item,pack_size\n,\ngloves,100\n,\n") == [Item { name: "gloves", pack_size: 100 }]
}
