// Says why days are closed. That's worked out from the finished calendar, since a later turn may
// move the opening that first stood in a day's way.
part of planner

// Returns each announced day that's closed for a reason, with that reason.
fn Draft.canceled(self, season: Season) -> Map<Opening, Obstacle> {
  var canceled = Map<Opening, Obstacle>()
  for rank, closed in @closed_announced_days() {
    for opening, reason in @reasons_against(season, rank, closed) { canceled[opening] = reason }
  }

  canceled
}

// Says whether something rules out every announced day that's closed.
fn Draft.justifies_its_closures(self, season: Season) -> Bool {
  @closed_announced_days()
    .all((rank, closed) => @reasons_against(season, rank, closed).size == closed.size)
}

// By rank.
fn Draft.closed_announced_days(self) -> Map<Size, List<Opening>> {
  @announced.filter(day => not @calendar.has(day)).group_by(day => day.rank)
}

// Returns what rules out each of a priority's closed days, beside the higher priorities' days and
// its own announced ones. A day that nothing rules out is left out.
fn Draft.reasons_against(
  self,
  season: Season,
  rank: Size,
  closed: [Opening],
) -> Map<Opening, Obstacle> {
  own = Set.of(@announced.filter(day => day.rank == rank))
  var fixed = @calendar.filter(day => day.rank < rank or own.has(day))
  var budgets = Budgets(season, ranks_above(rank), fixed)
  var reasons = Map<Opening, Obstacle>()
  for opening in closed {
    if admit(season, opening, edit budgets, edit fixed) is some(reason) {
      reasons[opening] = reason
    }
  }

  reasons
}

// All that rules out a day on which a priority has fish to catch.
type ClosedDay {
  rival: Obstacle?,            // another priority's opening that's in the way
  overspent: List<Safeguard>,  // what can't afford it
}

fn ClosedDay.is_ruled_out(self) -> Bool { @rival is not none or not @overspent.is_empty() }

// Returns them by date. Of the lower priorities' days, only the announced ones play a part.
fn Draft.closed_days(self, season: Season, rank: Size) -> List<ClosedDay> {
  var without_lower = @down_to(rank).calendar
  var calendar = without_lower.union(@kept())
  budgets = Budgets(season, ranks_above(rank), calendar)
  var days = List<ClosedDay>()
  for opening in choosing.possible_openings(season, rank) {
    if calendar.has(opening) { continue }
    item = budgets.item_for(season, opening, edit calendar)
    if item.gain == 0 { continue }

    var day = ClosedDay {
      rival: choosing.gear_holder(season, opening, calendar)
        .map(holder => Obstacle.gear_in_use(holder)),
      overspent: budgets.overspent_by(item),
    }

    if not day.is_ruled_out()
        and choosing.is_fished_below(season, opening, edit calendar, edit without_lower) {
      day.rival = :fished_below
    }

    days.push(day)
  }

  days
}

// Counts the days that each obstacle closes, in the order in which they're printed: the rivals,
// then whatever else closes the rivals' days, and then what closes the other days.
fn count_obstacles(days: [ClosedDay]) -> Map<Obstacle, Int> {
  var counts = Map<Obstacle, Int>()
  for rival in days.filter_map(day => day.rival) { counts.increment(rival) }

  with_rival = days.filter(day => day.rival is not none)
  without_rival = days.filter(day => day.rival is none)
  for day in with_rival + without_rival {
    for safeguard in day.overspent { counts.increment(:protects(safeguard)) }
  }

  counts
}

fn Draft.standing(self, season: Season, rank: Size) -> Standing {
  claim (result is :met) == rules.is_met(season, rank, :cautious, @calendar)

  if rules.check_is_met(season, rank, :cautious, @calendar) { return :met }
  :limited(count_obstacles(@closed_days(season, rank)), not @cut_short.has(rank))
}
