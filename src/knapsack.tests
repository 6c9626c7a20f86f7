fn item(gain: Int, cost: Int) -> Item { Item { gain, costs: [cost] } }

test "the item that costs least for its gain is taken, and the earlier of two equals" {
  expect choose([item(10, 9), item(10, 1), item(10, 1)], [10], 10).holds == [false, true, false]
}

test "one large item beats several small ones at the same rate" {
  expect choose([item(5, 5), item(5, 5), item(10, 10)], [99], 10).holds == [false, false, true]
}

test "a small need isn't met with a huge item" {
  expect choose([item(500, 50), item(20, 4)], [50], 20).holds == [false, true]
}

test "an item that a later one made needless is put back" {
  expect choose([item(9, 0), item(10, 10)], [10], 10).holds == [false, true]
}

test "nothing is taken when nothing is wanted" {
  expect choose([item(1, 0)], [0], 0).holds == [false]
}
