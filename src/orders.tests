import ./samples {
  closed, date, for_gloves, glove_order, matched, order_of, placed_gloves, stock_on, with_code,
}

fn gloves(rows: [Str]) -> Stock { stock_on("2027-01-01", "gloves", rows) }

test "an order is coming in full until it's answered, and then only what was approved" {
  expect placed_gloves(1, 9, none, 0).coming(gloves([])) == Coming { unanswered: 900 }
  expect placed_gloves(1, 9, 6, 0).coming(gloves([])) == Coming { approved: 600 }
  expect placed_gloves(1, 9, 6, 4).coming(gloves([])) == Coming { approved: 200, on_the_road: 400 }
  expect placed_gloves(1, 9, 0, 0).coming(gloves([])) == Coming {}
}

test "what was shipped is coming, even if the approval is then cut" {
  expect placed_gloves(1, 9, 2, 4).coming(gloves([])) == Coming { on_the_road: 400 }
}

test "what has arrived or gone missing is no longer coming" {
  stock = gloves(["2026-12-20,received,250,never,1", "2026-12-20,missing,50,,1"])
  expect placed_gloves(1, 9, 6, 4).coming(stock) == Coming { approved: 200, on_the_road: 100 }

  // The truck can come before the depot's answer does.
  expect placed_gloves(1, 9, none, 0).coming(stock) == Coming { unanswered: 600 }
}

test "an order that arrives in several deliveries is settled by all of them" {
  order = placed_gloves(1, 9, 9, 9)
  rows: [Str] = [
    "2026-12-10,received,400,never,1",
    "2026-12-11,missing,100,,1",
    "2026-12-20,received,300,2029-01,1",
    "2026-12-21,missing,100,,1",
  ]
  (written, on_the_road) = each((1, 500), (2, 400), (3, 100), (4, 0))
  expect order.coming(gloves(rows[..written])) == Coming { on_the_road }
}

test "a surplus on one order isn't taken off another" {
  stock = gloves(["2026-12-20,received,500,never,1", "2026-12-21,received,100,never,8"])
  orders = [placed_gloves(1, 3, 3, 3), placed_gloves(2, 4, none, 0)]
  expect units_coming(orders, stock) == 400
  expect overfilled(orders, stock) == [1, 8]
  expect overfilled(orders, gloves(["2026-12-20,received,300,never,1"])).is_empty()
}

test "only what has left the depot can be given up as missing" {
  (order, arrived, missing, is_early) = each(
    (placed_gloves(1, 9, 9, 4), 300, 100, false),
    (placed_gloves(1, 9, 9, 4), 300, 101, true),
    (placed_gloves(1, 9, none, 0), 0, 1, true),
    // More may arrive than the depot has recorded, or turn up after it was given up.
    (placed_gloves(1, 9, 9, 4), 600, 0, false),
    (placed_gloves(1, 9, 4, 4), 400, 100, false),
  )
  stock = gloves(["2026-12-20,received,{arrived},never,1", "2026-12-20,missing,{missing},,1"])
  expect order.is_given_up_early(stock) == is_early
}

test "an order for something else brings nothing" {
  expect units_coming([placed_gloves(1, 9, none, 0)], stock_on("2027-01-01", "tape", [])) == 0
}

test "a line is an item's under its code or its name, exactly as they're written" {
  (code, name, units) = each(
    ("MS7", "MS7", 900),
    ("MS7", "gloves", 900),
    ("gloves", "gloves", 900),
    ("MS7", "ms7", 0),
    ("0412", "412", 0),
  )
  order = order_of(1, "2026-12-01", [(name, Line { pack_size: 100, requested: 9 })])
  stock = with_code(gloves([]), code)
  expect units_coming([matched(order, stock)], stock) == units
}

test "the lines under an item's code and its name add up, and a delivery is taken off once" {
  order = order_of(1, "2026-12-01", [
    ("gloves", Line { pack_size: 100, requested: 9, approved: 6, shipped: 4 }),
    ("MS7", Line { pack_size: 10, requested: 5, shipped: 1 }),
  ])
  (arrived, coming) = each(
    (0, Coming { unanswered: 40, approved: 200, on_the_road: 410 }),
    (300, Coming { unanswered: 40, approved: 200, on_the_road: 110 }),
    (620, Coming { unanswered: 30 }),
    (651, Coming {}),
  )
  stock = with_code(gloves(["2026-12-20,received,{arrived},never,1"]), "MS7")
  expect matched(order, stock).coming(stock) == coming
  expect overfilled([matched(order, stock)], stock).is_empty() == (arrived <= 650)
}

test "a back order can't be given up as missing, under an item's code or its name" {
  line = Line { pack_size: 100, requested: 9, approved: 9, shipped: 4 }
  order = order_of(1, "2026-12-01", [(each("MS7", "gloves"), line)])
  missing = each(400, 401)
  stock = with_code(gloves(["2026-12-20,missing,{missing},,1"]), "MS7")
  expect matched(order, stock).is_given_up_early(stock) == (missing == 401)
}

test "an order is expected on its due date or after the delivery time, once the road is open" {
  // Today's order would arrive on 2027-02-06.
  rains = Road(30, [closed("2026-12-25", "2026-12-31"), closed("2027-01-20", "2027-02-05")])
  (ordered, due, expected) = each(
    ("2026-12-10", none, "2027-01-09"),
    ("2026-12-21", none, "2027-02-06"),
    ("2026-11-25", none, "2027-01-01"),
    ("2026-12-10", some(date("2027-01-03")), "2027-01-03"),
    ("2026-12-10", some(date("2027-01-20")), "2027-02-06"),
    ("2026-12-10", some(date("9999-12-31")), "9999-12-31"),
    // These are overdue.
    ("2026-11-24", none, "2027-02-06"),
    ("2026-12-10", some(date("2026-12-24")), "2027-02-06"),
  )
  order = Order { ..glove_order(1, 9, 6, 4, ordered), due }
  stock = gloves(["2026-12-22,received,250,never,1"])
  expect deliveries([for_gloves(order), placed_gloves(2, 9, 0, 0)], stock, rains)
    == [Delivery { day: date(expected).day_number(), units: 350 }]
}

// The fake depot shares these types, so it wouldn't notice if their JSON changed.
test "an order is written and read as DEPOT.md gives it" {
  sent = `{"number":1,"date":"2026-12-01","items":{"gloves":`
    + `{"pack_size":100,"requested":9,"shipped":0}}}`
  expect json.encode(glove_order(1, 9, none, 0)) == sent
  expect json.decode<Order>(sent) == glove_order(1, 9, none, 0)

  answered = `{"number":1,"date":"2026-12-01","due":"2027-01-20","items":{"gloves":`
    + `{"pack_size":100,"requested":9,"approved":6,"shipped":4}}}`
  expect json.decode<Order>(answered)
    == Order { ..glove_order(1, 9, 6, 4), due: date("2027-01-20") }
}
