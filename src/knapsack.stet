// Chooses items for their gain, within several budgets at once.

// Gains are positive, and there's a cost for each budget.
pub data Item { gain: Int, costs: List<Int> }

// Some of a list's items, with what they gain and what they leave of each budget.
pub data Basket { holds: List<Bool>, gain: Int, room: List<Int> }

pub fn Basket.fits(self, item: Item) -> Bool {
  for budget, cost in item.costs {
    if cost > @room[budget] { return false }
  }

  true
}

fn Basket.add(edit self, items: [Item], index: Size) {
  @holds[index] = true
  @gain += items[index].gain
  for budget, cost in items[index].costs { @room[budget] -= cost }
}

fn Basket.remove(edit self, items: [Item], index: Size) {
  @holds[index] = false
  @gain -= items[index].gain
  for budget, cost in items[index].costs { @room[budget] += cost }
}

// Returns the share of the remaining budgets that an item uses, for each unit of gain that's still
// wanted. Being an item at all counts as a share too, so a few large ones beat many small ones.
fn Basket.price(self, item: Item, wanted: Int) -> F64 {
  var used = 1.0 / F64(@holds.size)
  for budget, cost in item.costs {
    if cost > 0 { used += F64(cost) / F64(@room[budget]) }
  }

  used / F64(min(item.gain, wanted - @gain))
}

// Returns the places of the items that could be added.
fn Basket.options(self, items: [Item]) -> List<Size> {
  var options = List<Size>()
  for index, item in items {
    if not @holds[index] and @fits(item) { options.push(index) }
  }

  options
}

// Adds the cheapest item, the earliest among equals, until there's enough or nothing more fits.
fn Basket.fill(edit self, items: [Item], wanted: Int) {
  while @gain < wanted {
    cheapest = @options(items).min_by(index => @price(items[index], wanted)) else break
    @add(items, cheapest)
  }
}

// Removes any items that later, larger ones made needless.
fn Basket.trim(edit self, items: [Item], wanted: Int) {
  for index, item in reverse items {
    if @holds[index] and @gain - item.gain >= wanted { @remove(items, index) }
  }
}

// A branch-and-bound search for a basket that gains more than the best so far.
type Search {
  wanted: Int,
  unit: Int,  // a gain only counts as better once it reaches another multiple of this
  order: List<Size>,  // the items that fit at all, cheapest first
  by_yield: List<List<Size>>,  // for each budget, places in `order`, by falling gain for the cost
  best: Basket,
  steps_left: Int,
}

fn Search.next_target(self) -> Int { (@best.gain / @unit + 1) * @unit }

// Says whether the items from `from` on could add `missing`, if that budget were the only one and
// an item could be split.
fn Search.could_add(
  self,
  items: [Item],
  from: Size,
  missing: Int,
  budget: Size,
  room: Int,
) -> Bool {
  var gain = 0, left = room
  for place in @by_yield[budget] {
    if place < from { continue }
    item = items[@order[place]]
    cost = item.costs[budget]
    if cost > left {
      return i128(item.gain) * i128(left) >= i128(missing - gain) * i128(cost)
    }

    gain += item.gain
    left -= cost
    if gain >= missing { return true }
  }

  false
}

// Tries every useful way to add items from `from` on. Returns false if it runs out of steps.
fn Search.explore(edit self, items: [Item], from: Size, edit basket: Basket) -> Bool {
  if basket.gain >= @next_target() { @best = basket }
  for place in from..@order.size {
    if @best.gain >= @wanted { return true }
    @steps_left -= @order.size * basket.room.size
    if @steps_left < 0 { return false }

    for budget, room in basket.room {
      if not @could_add(items, place, @next_target() - basket.gain, budget, room) { return true }
    }

    index = @order[place]
    if not basket.fits(items[index]) { continue }
    basket.add(items, index)
    is_complete = @explore(items, place + 1, edit basket)
    basket.remove(items, index)
    if not is_complete { return false }
  }

  true
}

fn sorted_by_yield(items: [Item], order: [Size], budget: Size) -> List<Size> {
  var places = List.filled_by(order.size, place => Size(place))
  places.sort_with((a, b) => {
    first = items[order[a]]
    second = items[order[b]]
    i128(first.gain) * i128(second.costs[budget]) > i128(second.gain) * i128(first.costs[budget])
  })

  places
}

pub data Choice {
  basket: Basket,
  is_best: Bool,  // false if it falls short, and the search for more ran out of steps
}

// A fraction of a second. Counting steps and not time makes the answer the same on every machine.
const default_steps = 100_000_000

// Returns items that gain what's wanted at little cost, or else as many whole units as any can.
// There has to be a budget, and what's wanted has to be a multiple of the unit. What's been
// gained already counts toward both, and toward the basket's gain.
pub fn choose(
  items: [Item],
  budgets: [Int],
  wanted: Int,
  unit: Int = 1,
  max_steps: Int = default_steps,
  gained: Int = 0,
) -> Choice {
  require budgets.size > 0, unit > 0, wanted % unit == 0

  var empty = Basket { holds: List.filled(items.size, false), gain: gained, room: copy budgets }
  var basket = copy empty, is_complete = true
  basket.fill(items, wanted)

  // Cheap items can crowd out a better set, which is only worth finding if they fall short.
  if basket.gain < wanted {
    order = empty.options(items).sorted_by(index => empty.price(items[index], wanted))
    by_yield = List.filled_by(budgets.size, budget => sorted_by_yield(items, order, budget))
    var search = Search { wanted, unit, order, by_yield, best: basket, steps_left: max_steps }
    is_complete = search.explore(items, 0, edit empty)
    basket = search.best
    basket.fill(items, wanted)
  }

  basket.trim(items, wanted)
  Choice { basket, is_best: is_complete or basket.gain >= wanted }
}

// If the choice holds a marked item, replaces it with one that gains what's wanted from unmarked
// items alone. It stays as it is if the search finds none.
pub fn Choice.avoid(
  edit self,
  marked: [Bool],
  items: [Item],
  budgets: [Int],
  wanted: Int,
  gained: Int = 0,
) {
  places = List.filled_by(items.size, place => Size(place))
  if not places.any(place => @basket.holds[place] and marked[place]) { return }
  if @is_best and @basket.gain < wanted { return }

  // Less than all is no use here, so with all as the unit, the search spends no steps on it.
  unmarked = places.filter(place => not marked[place])
  other =
    choose(unmarked.map(at => items[at]), budgets, wanted, unit: wanted, gained: gained).basket
  if other.gain < wanted { return }

  var holds = List.filled(items.size, false)
  for at, place in unmarked { holds[place] = other.holds[at] }
  self = Choice { basket: Basket { ..other, holds }, is_best: true }
}
