// Opens a priority's announced days, and makes room for them among the higher ones' other days.
part of planner

// The bound on making room for one priority's days. A step takes one school past one hazard.
const steps_to_make_room = 10_000_000

// Returns that bound in sweeps, each of which follows every school once. Trying announced days
// counts as a sweep, and so does choosing a priority's days again. A season of a few months gets
// hundreds, and a large year-long one a few dozen.
fn sweeps_to_make_room(season: Season) -> Int {
  steps_per_sweep = season.runs.sum(run => run.cautious.size * run.route.size)
  steps_to_make_room / max(steps_per_sweep, 1)
}

// Opens a priority's announced days, and keeps the higher ones off their fish, as far as it can.
fn Draft.give_announced_days(edit self, season: Season, rank: Size, days: [Opening]) {
  if days.is_empty() { return }

  var sweeps_left = sweeps_to_make_room(season)
  before = @calendar
  @open_earliest(season, rank, days, edit sweeps_left)

  // Sparing their fish can cost more spawners, so it waits until the days are open.
  kept = @kept()
  has_moved = @above(rank).calendar != before
  has_lost_needed_fish =
    is_met_by_announced(season, rank, @calendar) != is_met_by_announced(season, rank, kept)
  if has_moved or has_lost_needed_fish {
    round = Round { rank, announced: kept, required: kept, spares_fish: true }
    @rearrange(season, round, edit sweeps_left)
  }
}

// If the days don't all fit, they're tried one by one from the earliest while the sweeps last, and
// then the rest together.
fn Draft.open_earliest(
  edit self,
  season: Season,
  rank: Size,
  days: [Opening],
  edit sweeps_left: Int,
) {
  var together = copy self
  together.make_room(season, rank, days, edit sweeps_left)
  if together.opens_all(days) or days.size == 1 or sweeps_left <= 0 {
    self = together
    return
  }

  for at, opening in days {
    if sweeps_left <= 0 {
      return @make_room(season, rank, days[at..], edit sweeps_left)
    }

    @make_room(season, rank, [opening], edit sweeps_left)
  }
}

// Opens as many of these days as fit, and looks for other days for the higher priorities if those
// are in the way.
fn Draft.make_room(edit self, season: Season, rank: Size, days: [Opening], edit sweeps_left: Int) {
  required = @kept()
  @announced.extend(days)
  open_announced(season, ranks_above(rank), days, edit @calendar)
  sweeps_left -= 1
  if @opens_all(days) { return }

  var announced = copy required
  open_announced(season, [], days, edit announced)
  if @calendar.has_all(announced) { return }
  @rearrange(season, Round { rank, announced, required }, edit sweeps_left)
}

// Opens any of a priority's announced days that fit now that the higher ones have other days.
fn Draft.open_own(edit self, season: Season, rank: Size) {
  own = @announced.filter(opening => opening.rank == rank)
  open_announced(season, ranks_above(rank), own, edit @calendar)
}

// Adds announced days in order, apart from any that a goal, the gear or a protected catch rules
// out.
fn open_announced(season: Season, protected: [Size], days: [Opening], edit calendar: Calendar) {
  closed = days.filter(opening => not calendar.has(opening))
  if closed.is_empty() { return }

  var budgets = Budgets(season, protected, calendar)
  for opening in closed { _ = admit(season, opening, edit budgets, edit calendar) }
}

// Adds the opening and pays for it, or else returns something that stands in its way.
fn admit(
  season: Season,
  opening: Opening,
  edit budgets: Budgets,
  edit calendar: Calendar,
) -> Obstacle? {
  if choosing.gear_holder(season, opening, calendar) is some(holder) { return :gear_in_use(holder) }
  item = budgets.item_for(season, opening, edit calendar)
  if budgets.overspent_by(item) is [safeguard, ..] { return :protects(safeguard) }

  budgets.spend(item)
  _ = calendar.add(opening)
  none
}

fn is_met_by_announced(season: Season, rank: Size, calendar: Calendar) -> Bool {
  rules.check_is_met(season, rank, :cautious, rules.without_other_days(season, rank, calendar))
}
