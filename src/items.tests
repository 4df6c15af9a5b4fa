test "the minimum can be blank or left out, and other columns are passed over" {
  expect parse("item,pack_size,minimum,name\ngloves,100,,Gloves\nsplint,1,4,Splint\n")
    == [Item { code: "gloves", pack_size: 100 }, Item { code: "splint", pack_size: 1, minimum: 4 }]
  expect parse("item,pack_size\ngloves,100\n") == [Item { code: "gloves", pack_size: 100 }]
}

test "the minimum isn't passed over for the capitals in its heading" {
  heading = each("Minimum", "MINIMUM", " Minimum ")
  expect parse("item,pack_size,{heading}\nsplint,1,4\n")
    == [Item { code: "splint", pack_size: 1, minimum: 4 }]
}

test "a spreadsheet's blank rows are passed over" {
  expect parse("item,pack_size\n,\ngloves,100\n,\n") == [Item { code: "gloves", pack_size: 100 }]
}
