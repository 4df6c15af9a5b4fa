test "the minimum can be blank or left out, and other columns are passed over" {
  expect parse("item,pack_size,minimum,name\ngloves,100,,Gloves\nsplint,1,4,Splint\n")
    == [Item { code: "gloves", pack_size: 100 }, Item { code: "splint", pack_size: 1, minimum: 4 }]
  expect parse("item,pack_size\ngloves,100\n") == [Item { code: "gloves", pack_size: 100 }]
}
