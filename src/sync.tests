import ./samples { glove_order }

fn numbered(numbers: [OrderNumber]) -> List<Order> {
  numbers.map(number => glove_order(number, 1, none, 0))
}

test "an order takes the number after the highest, however the depot lists them" {
  expect next_number(numbered([])) == 1
  expect next_number(numbered([2, 7, 3])) == 8
  expect next_number(numbered([1_000_000_000])) fails failure.Failure { cause: :bad_reply, .. }
}
