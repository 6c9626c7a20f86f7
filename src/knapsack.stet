// Chooses items for their gain, within several budgets at once.

// Gains are positive, and there's a cost for each budget.
pub data Item { gain: Int, costs: List<Int> }

// Some of a list's items, with what they gain and what they leave of each budget.
pub data Basket { holds: List<Bool>, gain: Int, room: List<Int> }

pub fn Basket.fits(self, item: Item) -> Bool {
  for budget, cost in item.costs {
    if cost > @room[budget] { return false }
  }

  true
}

fn Basket.add(edit self, items: [Item], index: Size) {
  @holds[index] = true
  @gain += items[index].gain
  for budget, cost in items[index].costs { @room[budget] -= cost }
}

fn Basket.remove(edit self, items: [Item], index: Size) {
  @holds[index] = false
  @gain -= items[index].gain
  for budget, cost in items[index].costs { @room[budget] += cost }
}

// Returns the share of the remaining budgets that an item uses, for each unit of gain that's still
// wanted. Being an item at all counts as a share too, so a few large ones beat many small ones.
fn Basket.price(self, item: Item, wanted: Int) -> F64 {
  var used = 1.0 / F64(@holds.size)
  for budget, cost in item.costs {
    if cost > 0 { used += F64(cost) / F64(@room[budget]) }
  }

  used / F64(min(item.gain, wanted - @gain))
}

// Returns the places of the items that could be added.
fn Basket.options(self, items: [Item]) -> List<Size> {
  var options = List<Size>()
  for index, item in items {
    if not @holds[index] and @fits(item) { options.push(index) }
  }

  options
}

// Adds the cheapest item, the earliest among equals, until there's enough or nothing more fits.
fn Basket.fill(edit self, items: [Item], wanted: Int) {
  while @gain < wanted {
    cheapest = @options(items).min_by(index => @price(items[index], wanted)) else break
    @add(items, cheapest)
  }
}

// Removes any items that later, larger ones made needless.
fn Basket.trim(edit self, items: [Item], wanted: Int) {
  for index, item in reverse items {
    if @holds[index] and @gain - item.gain >= wanted { @remove(items, index) }
  }
}

// Returns items that gain what's wanted at little cost, or else as much as it can find.
pub fn choose(items: [Item], budgets: [Int], wanted: Int) -> Basket {
  var basket = Basket { holds: List.filled(items.size, false), gain: 0, room: copy budgets }
  basket.fill(items, wanted)
  basket.trim(items, wanted)
  basket
}
