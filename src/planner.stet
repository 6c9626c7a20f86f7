// Chooses the open days, one priority at a time from the highest down.
//
// Each of a priority's days meets a different school, so their effects simply add up. That makes
// choosing among them a knapsack problem. Its budgets are the spawners that each run can spare and
// the fish that each priority with days already can spare, wherever on the river that one fishes.
//
// The days already fished aren't in a calendar, so an empty one leaves the runs "unfished". Fish
// meet those days before any that's proposed, so no opening changes what they caught.
import ./amounts { amount_of, one_fish }
import ./knapsack { Item }
import ./ledger
import ./river { Fates }
import ./rules
import ./season { Calendar, Forecast, Opening, Run, Season }

pub data Plan {
  calendar: Calendar,
  standings: List<Standing>,  // by rank
}

// A priority is limited if it would have taken more fish. `is_best` says that no other choice of
// its days would catch more, given the days of the higher priorities.
pub type Standing = met | limited(closed_days: Map<Obstacle, Int>, is_best: Bool)

// A reason why a day with fish to catch stays closed.
pub type Obstacle = protects(Safeguard) | gear_in_use(rank: Size)

// Something that an opening mustn't eat into.
pub type Safeguard =
  | goal(run: Size)       // a run's spawners
  | whole_run(run: Size)  // every fish of a run that misses its goal even unfished
  | need(rank: Size)      // another priority's catch

fn safeguards(season: Season, calendar: Calendar) -> List<Safeguard> {
  var all = List<Safeguard>()
  for run, unfished in river.follow_season(season, :cautious, Calendar()) {
    can_meet_goal = unfished.spawning >= amount_of(season.runs[run].goal)
    all.push(if can_meet_goal { :goal(run) } else { :whole_run(run) })
  }

  for rank in Set.of(calendar.keys().map(opening => opening.rank)) { all.push(:need(rank)) }
  all
}

// Returns how much of the safeguarded thing there is, given the fates of each run.
fn Safeguard.level(self, season: Season, fates: [Fates]) -> Int {
  match self {
    :goal(run) => fates[run].spawning
    :whole_run(run) => fates[run].spawning + fates[run].lost
    :need(rank) => fates[season.priorities[rank].run].caught[rank]
  }
}

// Returns how much of it can be given up.
fn Safeguard.spare(self, season: Season, fates: [Fates]) -> Int {
  required = match self {
    :goal(run) => season.runs[run].goal
    :whole_run(_) => return 0
    :need(rank) => season.priorities[rank].wanted else return 0
  }

  max(@level(season, fates) - amount_of(required), 0)
}

// Returns a budget for each safeguard under the cautious forecast, and then under the expected one.
fn budgets(season: Season, guarded: [Safeguard], calendar: Calendar) -> List<Int> {
  Forecast.all.flat_map(forecast => {
    fates = river.follow_season(season, forecast, calendar)
    guarded.map(safeguard => safeguard.spare(season, fates))
  })
}

// Returns what an opening would catch under the cautious forecast, and its cost to each budget.
// The calendar is left as it was.
fn try_opening(
  season: Season,
  guarded: [Safeguard],
  opening: Opening,
  edit calendar: Calendar,
) -> Item {
  priority = season.priorities[opening.rank]
  arrival_day = season.arrival_day(opening)
  var item = Item { gain: 0, costs: [] }
  for forecast in Forecast.all {
    closed = river.follow_day(season, forecast, arrival_day, calendar)
    _ = calendar.add(opening)
    open = river.follow_day(season, forecast, arrival_day, calendar)
    _ = calendar.swap_remove(opening)

    if forecast is :cautious { item.gain = open[priority.run].caught[opening.rank] }
    for safeguard in guarded {
      item.costs.push(safeguard.level(season, closed) - safeguard.level(season, open))
    }
  }

  item
}

// Returns the rank of a priority that already has this gear in this reach on this day.
fn gear_holder(season: Season, opening: Opening, calendar: Calendar) -> Size? {
  priority = season.priorities[opening.rank]
  for rank, other in season.priorities {
    is_rival = other.reach == priority.reach and other.gear == priority.gear
    if is_rival and calendar.has(Opening { rank, day: opening.day }) { return rank }
  }

  none
}

// Returns the days left within a priority's dates on which its run is passing its reach.
fn possible_openings(season: Season, rank: Size) -> List<Opening> {
  priority = season.priorities[rank]
  run = season.runs[priority.run]
  var openings = List<Opening>()
  for index in 0..run.cautious.size {
    day = run.first_day + index + priority.days_from_mouth
    if season.today is some(today) and day < today { continue }
    if priority.first_day <= day <= priority.last_day { openings.push(Opening { rank, day }) }
  }

  openings
}

// Returns the place of the run whose whole cautious spawners, unfished, are the smallest share of
// its goal, and the first among equals. There's none if every goal is 0.
fn weak_run(season: Season) -> Size? {
  var weakest: Size? = none, its_spawning = 0
  for at, run in season.runs {
    if run.goal == 0 { continue }
    spawning = ledger.ledger(season, run, :cautious, Calendar()).spawning
    if weakest is some(other) {
      if i128(spawning) * season.runs[other].goal >= i128(its_spawning) * run.goal { continue }
    }

    weakest = at
    its_spawning = spawning
  }

  weakest
}

// Says whether an opening would catch any of the run under either forecast. Its cost to the run's
// goal doesn't tell, since a catch can cost no spawners. The calendar is left as it was.
fn would_catch(season: Season, run: Run, opening: Opening, edit calendar: Calendar) -> Bool {
  day = season.arrival_day(opening)
  _ = calendar.add(opening)
  catches = Forecast.all.any(forecast => {
    school = amount_of(run.arriving_on(day, forecast))
    river.follow_school(season, run, school, day, calendar).caught[opening.rank] > 0
  })

  _ = calendar.swap_remove(opening)
  catches
}

// Adds days for a priority that has none yet. They catch none of the avoided run, if it can get all
// that it wants that way.
fn open_days(season: Season, rank: Size, avoided: Size?, edit calendar: Calendar) -> Standing {
  guarded = safeguards(season, calendar)
  var openings = List<Opening>(), items = List<Item>()
  var closed = List<Item>(), obstacles = Map<Obstacle, Int>()
  for opening in possible_openings(season, rank) {
    item = try_opening(season, guarded, opening, edit calendar)
    if item.gain == 0 { continue }
    if gear_holder(season, opening, calendar) is some(holder) {
      obstacles.increment(:gear_in_use(holder))
      closed.push(item)
      continue
    }

    openings.push(opening)
    items.push(item)
  }

  // Wanting more than the whole run has is the same as wanting all that can be spared.
  priority = season.priorities[rank]
  own_run = season.runs[priority.run]
  wanted = priority.wanted.map(fish => amount_of(fish)) else (own_run.cautious.sum() + 1) * one_fish
  fished = river.follow_run(season, own_run, own_run.arrivals(:cautious), Calendar()).caught[rank]
  spare = budgets(season, guarded, calendar)
  var choice = knapsack.choose(items, spare, wanted, one_fish, gained: fished)
  if avoided is some(run) and priority.wanted is not none {
    catches = openings.map(opening => would_catch(season, season.runs[run], opening, edit calendar))
    choice.avoid(catches, items, spare, wanted, gained: fished)
  }

  for index, opening in openings {
    if choice.basket.holds[index] { _ = calendar.add(opening) } else { closed.push(items[index]) }
  }

  for item in closed {
    for safeguard in overspent(guarded, item, choice.basket.room) {
      obstacles.increment(:protects(safeguard))
    }
  }

  if choice.basket.gain >= wanted { :met } else { :limited(obstacles, choice.is_best) }
}

// Returns the safeguards that can't afford the item, under one forecast or both.
fn overspent(guarded: [Safeguard], item: Item, room: [Int]) -> Set<Safeguard> {
  var found = Set<Safeguard>()
  for budget, cost in item.costs {
    if cost > room[budget] { _ = found.add(guarded[budget % guarded.size]) }
  }

  found
}

// A higher priority may have taken the only days that suit this one, when others would do. So this
// lets it choose first, and returns the calendar if it and all the higher ones are then met in
// full, apart from any whose dates are over.
fn meet_all_around(season: Season, rank: Size, avoided: Size?) -> Calendar? {
  var calendar = Calendar()
  if open_days(season, rank, avoided, edit calendar) is not :met { return none }
  for higher in 0..rank {
    if season.is_over_for(higher) { continue }
    if open_days(season, higher, avoided, edit calendar) is not :met { return none }
  }

  calendar
}

pub fn propose(season: Season) -> Plan {
  claim rules.is_sound(season, result.calendar)
  claim every run in season.runs { rules.is_safe(run, run.arrivals(:cautious), result.calendar) }

  // A priority that's short is never passed off as met, nor one that's met as short.
  claim result.standings.size == season.priorities.size
    and every rank, standing in result.standings {
      (standing is :met) == rules.is_met(season, rank, :cautious, result.calendar)
    }

  weak = weak_run(season)
  var calendar = Calendar(), standings = List<Standing>(), may_move = true
  for rank in 0..season.priorities.size {
    var standing = open_days(season, rank, weak, edit calendar)

    if standing is not :met and may_move {
      // Meeting them all comes before avoiding the weak run.
      moved = meet_all_around(season, rank, weak) else meet_all_around(season, rank, none)
      if moved is some(rearranged) {
        calendar = rearranged
        standing = :met
      }
    }

    // Days are only moved while all who can still fish are met, so nobody who is short loses by it.
    if standing is not :met and not season.is_over_for(rank) { may_move = false }
    standings.push(standing)
  }

  if not rules.allow(season, calendar) { panic("the planner broke a goal or a priority") }
  for rank, standing in standings {
    if (standing is :met) != rules.gets_all_wanted(season, rank, :cautious, calendar) {
      panic("the planner misjudged whether a priority is met")
    }
  }

  Plan { calendar, standings }
}
