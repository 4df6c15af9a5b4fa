// Whose each line of one order or report is. The same code may be another item's in the next one.
import ./items { Stock }

// The limit only keeps an order's sums within a Size.
pub type LineNames = List<Text> where it.size <= 70_000

pub type Owners {
  pub readonly of_line: Map<Text, Text> = Map(),  // our name for each line that's an item's
  of_item: Map<Text, LineNames> = Map(),
}
  // No line counts for two items, or twice for one.
  claim every _, names in @of_item { has_no_repeats(names) }
  claim every item: Text {
    every name: Text {
      (@of_item.get(item) is some(names) and names.has(name)) == (@of_line.get(name) == item)
    }
  }

pub fn Owners.new() -> Owners {
  claim result.of_line.size == 0

  Owners {}
}

pub fn Owners.give(edit self, name: Text, item: Text) {
  proved require not @of_line.has(name)
  claim every other: Text {
    @of_line.get(other) == if other == name { some(item) } else { (old @of_line).get(other) }
  }

  @of_line[name] = item
  names = @of_item.get(item) else []
  @of_item[item] = names + [name]
}

// What the item's lines are called. It has several only if it was once several items.
pub fn Owners.lines_of(self, stock: Stock) -> LineNames {
  claim has_no_repeats(result)
  claim every name: Text { result.has(name) == (@of_line.get(name) == stock.item.name) }

  @of_item.get(stock.item.name) else []
}

spec fn has_no_repeats(names: [Text]) -> Bool {
  every i in 0..names.size {
    every j in 0..i { names[j] != names[i] }
  }
}

pub spec fn are_listed(owners: Owners, stocks: [Stock]) -> Bool {
  every _, item in owners.of_line {
    any stock in stocks { stock.item.name == item }
  }
}
