fn item(gain: Int, cost: Int) -> Item { Item { gain, costs: [cost] } }

test "the item that costs least for its gain is taken, and the earlier of two equals" {
  expect choose([item(10, 9), item(10, 1), item(10, 1)], [10], 10).basket.holds
    == [false, true, false]
}

test "one large item beats several small ones at the same rate" {
  expect choose([item(5, 5), item(5, 5), item(10, 10)], [99], 10).basket.holds
    == [false, false, true]
}

test "a small need isn't met with a huge item" {
  expect choose([item(500, 50), item(20, 4)], [50], 20).basket.holds == [false, true]
}

test "an item that a later one made needless is put back" {
  expect choose([item(9, 0), item(10, 10)], [10], 10).basket.holds == [false, true]
}

test "nothing is taken when nothing is wanted" {
  expect choose([item(1, 0)], [0], 0).basket.holds == [false]
}

test "what's been gained already counts toward what's wanted" {
  expect choose([item(4, 1), item(10, 9)], [10], 10, gained: 6).basket.holds == [true, false]
  expect choose([item(4, 1), item(10, 9)], [10], 10, gained: 10).basket.holds == [false, false]
}

test "a cheap item doesn't crowd out the only one that's enough" {
  choice = choose([item(60, 1), item(100, 10)], [10], 100)
  expect choice.basket.holds == [false, true] and choice.is_best
}

test "a search that runs out of steps says so, and keeps what it had" {
  choice = choose([item(60, 1), item(100, 10)], [10], 100, max_steps: 1)
  expect choice.basket.holds == [true, false] and not choice.is_best
}

type Gain = Int where 1 <= it <= 30
type Cost = Int where 0 <= it <= 20
type Unit = Int where 1 <= it <= 4

test "no set of items does better" (
  drawn: [(Gain, Cost, Cost); 7],
  room: (Cost, Cost),
  unit: Unit,
  units_wanted: u8,
  gained: Cost,
) {
  items = drawn.map(((gain, first, second)) => Item { gain, costs: [first, second] })
  budgets = [2 * room.0, 2 * room.1]
  wanted = Int(units_wanted) * unit
  var most = 0
  for set in 0..128 {
    subset = [0, 1, 2, 3, 4, 5, 6].filter(i => ((set >> i) & 1) == 1).map(i => items[i])
    if [0, 1].all(budget => subset.sum(held => held.costs[budget]) <= budgets[budget]) {
      most = max(most, gained + subset.sum(held => held.gain))
    }
  }

  choice = choose(items, budgets, wanted, unit, gained: gained)
  chosen = [0, 1, 2, 3, 4, 5, 6].filter(i => choice.basket.holds[i]).map(i => items[i])
  gain = gained + chosen.sum(held => held.gain)
  expect choice.is_best and min(gain, wanted) / unit == min(most, wanted) / unit
  expect [0, 1].all(budget => chosen.sum(held => held.costs[budget]) <= budgets[budget])
  expect chosen.all(held => gain - held.gain < wanted)
}

test "a marked item is avoided, even where a cheap one crowds out the only other way" {
  items = [item(100, 0), item(60, 1), item(100, 10)]
  var choice = choose(items, [10], 100)
  choice.avoid([true, false, false], items, [10], 100)
  expect choice.basket == Basket { holds: [false, false, true], gain: 100, room: [0] }
}

test "a choice that was cut short is replaced if the unmarked items are enough" {
  items = [item(60, 1), item(100, 10)]
  var choice = choose(items, [10], 100, max_steps: 1)
  choice.avoid([true, false], items, [10], 100)
  expect choice.basket.holds == [false, true] and choice.is_best
}

test "the unmarked items need only add what hasn't been gained already" {
  items = [item(40, 0), item(40, 5)]
  var choice = choose(items, [10], 100, gained: 60)
  choice.avoid([true, false], items, [10], 100, gained: 60)
  expect choice.basket == Basket { holds: [false, true], gain: 100, room: [5] }
}
