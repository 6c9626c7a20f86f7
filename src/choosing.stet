// Chooses one priority's days, beside those that a calendar already has.
//
// Each of a priority's days meets a different school, so their effects simply add up. That makes
// choosing among them a knapsack problem.
import ./amounts { amount_of, one_fish }
import ./budgets { Budgets }
import ./knapsack { Item }
import ./ledger
import ./river
import ./season { Calendar, Forecast, Opening, Run, Season }

// What one priority's new days should catch, and what they should leave alone.
pub data Request {
  rank: Size,
  target: Int,            // whole cautious fish, counting those of its fished and open days
  protected: List<Size>,  // the priorities that must keep the fish that they need
  avoided: Size?,         // a run to catch none of, if the target can be reached that way
  eligible: Eligible = :any_day,
}

// A day is shared if a lower priority's opening would lessen its catch. A priority that falls short
// needs every fish, so it can't have such a day unless that opening closes.
pub type Eligible = any_day | unshared_days

// Asks for all that a priority wants.
pub fn Request.new(
  season: Season,
  rank: Size,
  take protected: List<Size>,
  avoided: Size?,
) -> Request {
  priority = season.priorities[rank]
  if priority.wanted is some(target) { return Request { rank, target, protected, avoided } }

  // Wanting more than the whole run has is the same as wanting all that can be spared.
  Request { rank, target: season.runs[priority.run].cautious.sum() + 1, protected, avoided: none }
}

pub fn Request.protecting(self, others: [Size]) -> Request {
  Request { ..self, protected: @protected + others }
}

// A priority that's short can't get more beside the calendar's other days. If the search was cut
// short, it might.
pub type Outcome = met | short | cut_short

// Adds days for a priority that has only its announced ones.
pub fn open_days(season: Season, request: Request, edit calendar: Calendar) -> Outcome {
  target = request.target * one_fish
  gained = cautious_catch(season, request.rank, calendar)
  if gained >= target { return :met }

  budgets = Budgets(season, request.protected, calendar)
  var openings = List<Opening>(), items = List<Item>()
  for opening in eligible_openings(season, request, edit calendar) {
    item = budgets.item_for(season, opening, edit calendar)
    if item.gain == 0 { continue }
    openings.push(opening)
    items.push(item)
  }

  spare = budgets.spare()
  var choice = knapsack.choose(items, spare, target, one_fish, gained: gained)
  if request.avoided is some(run) {
    catches = openings.map(opening => would_catch(season, season.runs[run], opening, edit calendar))
    choice.avoid(catches, items, spare, target, gained: gained)
  }

  for index, opening in openings {
    if choice.basket.holds[index] { _ = calendar.add(opening) }
  }

  if choice.basket.gain >= target { :met } else if choice.is_best { :short } else { :cut_short }
}

// Returns the request's days on which the gear is free. The calendar is left as it was.
fn eligible_openings(season: Season, request: Request, edit calendar: Calendar) -> List<Opening> {
  free = possible_openings(season, request.rank)
    .filter(opening => gear_holder(season, opening, calendar) is none)
  if request.eligible is :any_day { return free }

  var without_lower = calendar.filter(opening => opening.rank <= request.rank)
  free.filter(opening => not is_fished_below(season, opening, edit calendar, edit without_lower))
}

// Returns the days left within a priority's dates on which its run is passing its reach.
pub fn possible_openings(season: Season, rank: Size) -> List<Opening> {
  priority = season.priorities[rank]
  run = season.runs[priority.run]
  var openings = List<Opening>()
  for index in 0..run.cautious.size {
    day = run.first_day + index + priority.days_from_mouth
    if season.today is some(today) and day < today { continue }
    if priority.first_day <= day <= priority.last_day { openings.push(Opening { rank, day }) }
  }

  openings
}

// Returns the rank of a priority that already has this gear in this reach on this day.
pub fn gear_holder(season: Season, opening: Opening, calendar: Calendar) -> Size? {
  priority = season.priorities[opening.rank]
  for rank, other in season.priorities {
    is_rival = other.reach == priority.reach and other.gear == priority.gear
    if is_rival and calendar.has(Opening { rank, day: opening.day }) { return rank }
  }

  none
}

pub fn cautious_catch(season: Season, rank: Size, calendar: Calendar) -> Int {
  run = season.runs[season.priorities[rank].run]
  river.follow_run(season, run, run.arrivals(:cautious), calendar).caught[rank]
}

// Returns the place of the run whose whole cautious spawners, unfished, are the smallest share of
// its goal, and the first among equals. There's none if every goal is 0.
pub fn weak_run(season: Season) -> Size? {
  var weakest: Size? = none, its_spawning = 0
  for at, run in season.runs {
    if run.goal == 0 { continue }
    spawning = ledger.ledger(season, run, :cautious, Calendar()).spawning
    if weakest is some(other) {
      if i128(spawning) * season.runs[other].goal >= i128(its_spawning) * run.goal { continue }
    }

    weakest = at
    its_spawning = spawning
  }

  weakest
}

// Says whether an opening would catch any of the run under either forecast. Its cost to the run's
// goal doesn't tell, since a catch can cost no spawners. The calendar is left as it was.
pub fn would_catch(season: Season, run: Run, opening: Opening, edit calendar: Calendar) -> Bool {
  Forecast.all.any(forecast => catch_if_open(season, run, forecast, opening, edit calendar) > 0)
}

// Says whether lower priorities would lessen an opening's catch under either forecast. Both
// calendars are left as they were.
pub fn is_fished_below(
  season: Season,
  opening: Opening,
  edit calendar: Calendar,
  edit without_lower: Calendar,
) -> Bool {
  run = season.runs[season.priorities[opening.rank].run]
  Forecast.all.any(forecast => {
    catch_if_open(season, run, forecast, opening, edit calendar)
      < catch_if_open(season, run, forecast, opening, edit without_lower)
  })
}

fn catch_if_open(
  season: Season,
  run: Run,
  forecast: Forecast,
  opening: Opening,
  edit calendar: Calendar,
) -> Int {
  day = season.arrival_day(opening)
  school = amount_of(run.arriving_on(day, forecast))
  _ = calendar.add(opening)
  caught = river.follow_school(season, run, school, day, calendar).caught[opening.rank]
  _ = calendar.swap_remove(opening)
  caught
}
