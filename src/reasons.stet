// Says why days are closed. That's worked out from the finished calendar, since a later turn may
// move the opening that first stood in a day's way.
part of planner

// Rule 14 of NOTES.md: adding the opening to the calendar would break the rule that's named.
spec fn Obstacle.is_true_of(self, season: Season, opening: Opening, calendar: Calendar) -> Bool {
  opened = with_opening(calendar, opening)
  match self {
    :gear_in_use(rank) => calendar.has(Opening { ..opening, rank })
      and rules.share_gear(season, opening, Opening { ..opening, rank })
    :protects(:goal(at) | :whole_run(at)) =>
      season.runs.get(at) is some(run) and not rules.is_protected(season, run, opened)
    :protects(:need(rank)) => not rules.has_its_share(season, rank, :cautious, opened)
      or not rules.has_its_share(season, rank, :expected, opened)
    :fished_below => false
  }
}

// It follows the whole season again, and uses none of the planner's sums.
fn Obstacle.holds(self, season: Season, opening: Opening, calendar: Calendar) -> Bool {
  claim result == @is_true_of(season, opening, calendar)

  opened = with_opening(calendar, opening)
  match self {
    :gear_in_use(rank) => {
      own = season.priorities[opening.rank]
      other = season.priorities[rank]
      calendar.has(Opening { ..opening, rank })
        and own.gear == other.gear
        and own.reach == other.reach
    }
    :protects(:goal(at) | :whole_run(at)) => not rules.protects(season, season.runs[at], opened)
    :protects(:need(rank)) => not rules.gets_share(season, rank, :cautious, opened)
      or not rules.gets_share(season, rank, :expected, opened)
    :fished_below => false
  }
}

fn with_opening(take calendar: Calendar, opening: Opening) -> Calendar {
  _ = calendar.add(opening)
  calendar
}

// Returns each announced day that's closed, with what rules it out beside the higher priorities'
// days and its own priority's announced ones. Returns none if nothing rules one of them out.
fn Draft.canceled(self, season: Season) -> Map<Opening, Obstacle>? {
  kept = @kept()
  var canceled = Map<Opening, Obstacle>()
  for rank, closed in @announced.filter(day => not kept.has(day)).group_by(day => day.rank) {
    var fixed = @calendar.filter(day => day.rank < rank or (day.rank == rank and kept.has(day)))
    var budgets = Budgets(season, ranks_above(rank), fixed)
    for opening in closed {
      canceled[opening] = try admit(season, opening, edit budgets, edit fixed)
    }
  }

  canceled
}

// Returns what rules out each of a priority's closed days that has fish to catch. Of the lower
// priorities' days, only the announced ones play a part.
fn Draft.obstacles(self, season: Season, rank: Size) -> List<List<Obstacle>> {
  var above = @above(rank + 1).calendar
  var calendar = above.union(@kept())
  budgets = Budgets(season, ranks_above(rank), calendar)
  var days = List<List<Obstacle>>()
  for opening in choosing.possible_openings(season, rank) {
    if calendar.has(opening) { continue }
    item = budgets.item_for(season, opening, edit calendar)
    if item.gain == 0 { continue }

    var found = List<Obstacle>()
    if choosing.gear_holder(season, opening, calendar) is some(holder) {
      found.push(:gear_in_use(holder))
    }

    for safeguard in budgets.overspent_by(item) { found.push(:protects(safeguard)) }
    if found.is_empty() and choosing.is_fished_below(season, opening, edit calendar, edit above) {
      found.push(:fished_below)
    }

    days.push(found)
  }

  days
}

fn Draft.standing(self, season: Season, rank: Size) -> Standing {
  claim (result is :met) == rules.is_met(season, rank, :cautious, @calendar)

  if rules.gets_all_wanted(season, rank, :cautious, @calendar) { return :met }

  // Other priorities' gear is listed first, and then whatever else closes those same days.
  days = @obstacles(season, rank).sorted_by(found => found.first() is some(:protects(_)))
  var closed_days = Map<Obstacle, Int>()
  for obstacle in days.flat_map(found => found).sorted_by(obstacle => obstacle is :protects(_)) {
    closed_days.increment(obstacle)
  }

  :limited(closed_days, not @cut_short.has(rank))
}
