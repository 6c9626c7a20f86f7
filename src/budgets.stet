// What new openings may use up: the spawners that each run can spare, and the fish that each
// priority with days already can spare, wherever on the river that one fishes.
import ./amounts { amount_of }
import ./knapsack { Item }
import ./river { Fates }
import ./season { Calendar, Forecast, Opening, Season }

// Something that an opening mustn't eat into.
pub type Safeguard =
  | goal(run: Size)       // a run's spawners
  | whole_run(run: Size)  // every fish of a run that misses its goal even unfished
  | need(rank: Size)      // another priority's catch

// Of the priorities that have days, only the protected ones' catches are safeguarded.
fn safeguards(season: Season, protected: [Size], calendar: Calendar) -> List<Safeguard> {
  var all = List<Safeguard>()
  for run, unfished in river.follow_season(season, :cautious, Calendar()) {
    can_meet_goal = unfished.spawning >= amount_of(season.runs[run].goal)
    all.push(if can_meet_goal { :goal(run) } else { :whole_run(run) })
  }

  for rank in Set.of(calendar.keys().map(opening => opening.rank)) {
    if protected.has(rank) { all.push(:need(rank)) }
  }

  all
}

// Returns how much of the safeguarded thing there is, given the fates of each run.
fn Safeguard.level(self, season: Season, fates: [Fates]) -> Int {
  match self {
    :goal(run) => fates[run].spawning
    :whole_run(run) => fates[run].spawning + fates[run].lost
    :need(rank) => fates[season.priorities[rank].run].caught[rank]
  }
}

// Returns how much of it can be given up.
fn Safeguard.spare(self, season: Season, fates: [Fates]) -> Int {
  required = match self {
    :goal(run) => season.runs[run].goal
    :whole_run(_) => return 0
    :need(rank) => season.priorities[rank].wanted else return 0
  }

  max(@level(season, fates) - amount_of(required), 0)
}

// How much of one safeguarded thing can still be given up under one forecast.
type Budget { safeguard: Safeguard, forecast: Forecast, spare: Int }

// An item has a cost for each of these, at the same place in its list.
pub type Budgets { all: List<Budget> }

// Returns what a calendar leaves to spare of every run, and of the protected priorities' catches.
pub fn Budgets.new(season: Season, protected: [Size], calendar: Calendar) -> Budgets {
  guarded = safeguards(season, protected, calendar)
  all = Forecast.all.flat_map(forecast => {
    fates = river.follow_season(season, forecast, calendar)
    guarded.map(safeguard => Budget { safeguard, forecast, spare: safeguard.spare(season, fates) })
  })

  Budgets { all }
}

pub fn Budgets.spare(self) -> List<Int> { @all.map(budget => budget.spare) }

// The fates of each run's school that arrives on one day.
type Schools { cautious: List<Fates>, expected: List<Fates> }

fn Schools.new(season: Season, arrival_day: Int, calendar: Calendar) -> Schools {
  Schools {
    cautious: river.follow_day(season, :cautious, arrival_day, calendar),
    expected: river.follow_day(season, :expected, arrival_day, calendar),
  }
}

fn Budget.level(self, season: Season, schools: Schools) -> Int {
  match @forecast {
    :cautious => @safeguard.level(season, schools.cautious)
    :expected => @safeguard.level(season, schools.expected)
  }
}

// Returns what a closed day would catch under the cautious forecast, and its cost to each budget.
// The calendar is left as it was.
pub fn Budgets.item_for(self, season: Season, opening: Opening, edit calendar: Calendar) -> Item {
  arrival_day = season.arrival_day(opening)
  closed = Schools(season, arrival_day, calendar)
  _ = calendar.add(opening)
  open = Schools(season, arrival_day, calendar)
  _ = calendar.swap_remove(opening)

  Item {
    gain: open.cautious[season.priorities[opening.rank].run].caught[opening.rank],
    costs: @all.map(budget => budget.level(season, closed) - budget.level(season, open)),
  }
}

// Returns the safeguards that can't afford the item, under one forecast or both.
pub fn Budgets.overspent_by(self, item: Item) -> List<Safeguard> {
  var found = List<Safeguard>()
  for at, budget in @all {
    if item.costs[at] > budget.spare { _ = found.push_unique(budget.safeguard) }
  }

  found
}

pub fn Budgets.spend(edit self, item: Item) {
  for at, edit budget in @all { budget.spare -= item.costs[at] }
}
