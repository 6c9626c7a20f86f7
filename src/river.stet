// Follows fish upstream. Those of a run that arrive on the same day travel together as a school,
// and each hazard on the way takes its share of the ones that are left.
import ./amounts { Amount, amount_of, left_by, one_fish, remainder }
import ./season { Calendar, Fished, Forecast, Haul, Hazard, Opening, Run, Season }

// What became of some fish of one run, in millionths of a fish.
pub type Fates {
  pub readonly arriving: Amount = 0,
  pub readonly caught: List<Amount>,  // by rank
  pub readonly lost: Amount = 0,
  pub readonly spawning: Amount = 0,
}
  claim @arriving == @caught.sum() + @lost + @spawning

pub fn Fates.new(priority_count: Size) -> Fates {
  Fates { caught: List<Amount>.filled(priority_count, 0) }
}

// Says whether a school that arrived on the given day meets the hazard, leaving fished days aside.
pub spec fn meets(hazard: Hazard, arrival_day: Int, calendar: Calendar) -> Bool {
  match hazard.cause {
    :river => true
    :fishery(rank, days_from_mouth) => any opening in calendar {
      opening.rank == rank and opening.day == arrival_day + days_from_mouth
    }
  }
}

// What the hazard took of a school, if it's gear that has already been fished on that school's day.
pub spec fn haul_of(hazard: Hazard, fished: Fished, arrival_day: Int) -> Haul? {
  :fishery(rank, days_from_mouth) = hazard.cause else return none
  day = arrival_day + days_from_mouth
  if not Int.min_value() <= day <= Int.max_value() { return none }
  fished.get(Opening { rank, day })
}

// The fish of a school that get past one hazard. A reported catch takes at most those that pass.
pub spec fn left_past(
  passing: Int,
  hazard: Hazard,
  fished: Fished,
  arrival_day: Int,
  calendar: Calendar,
) -> Int {
  match haul_of(hazard, fished, arrival_day) {
    some(:reported(fish)) => max(passing - fish * one_fish, 0)
    some(:at_rate) => left_by(passing, hazard.share)
    none => if meets(hazard, arrival_day, calendar) {
      left_by(passing, hazard.share)
    } else {
      passing
    }
  }
}

// The fish of a school that get past all of a route.
pub spec fn survivors(
  school: Int,
  route: [Hazard],
  fished: Fished,
  arrival_day: Int,
  calendar: Calendar,
) -> Int {
  last = route.last() else return school
  before = survivors(school, route[..route.size - 1], fished, arrival_day, calendar)
  left_past(before, last, fished, arrival_day, calendar)
}

// The fish of a run that reach the spawning grounds, given those that arrive on each day.
pub spec fn spawners(run: Run, arrivals: [Amount], calendar: Calendar) -> Int {
  last = arrivals.last() else return 0
  spawners(run, arrivals[..arrivals.size - 1], calendar)
    + survivors(last, run.route, run.fished, run.first_day + arrivals.size - 1, calendar)
}

// The fish of a school that one priority catches: whatever its own gear on the route takes.
pub spec fn school_catch(
  school: Int,
  route: [Hazard],
  fished: Fished,
  arrival_day: Int,
  calendar: Calendar,
  rank: Int,
) -> Int {
  last = route.last() else return 0
  below = route[..route.size - 1]
  earlier = school_catch(school, below, fished, arrival_day, calendar, rank)
  if not is_gear_of(last, rank) { return earlier }

  passing = survivors(school, below, fished, arrival_day, calendar)
  earlier + passing - left_past(passing, last, fished, arrival_day, calendar)
}

pub spec fn is_gear_of(hazard: Hazard, rank: Int) -> Bool {
  hazard.cause is :fishery(owner, _) and owner == rank
}

// The fish of a run that one priority catches in the season.
pub spec fn run_catch(run: Run, arrivals: [Amount], calendar: Calendar, rank: Int) -> Int {
  last = arrivals.last() else return 0
  run_catch(run, arrivals[..arrivals.size - 1], calendar, rank)
    + school_catch(last, run.route, run.fished, run.first_day + arrivals.size - 1, calendar, rank)
}

// A goal that's met stays met if more fish come on any days, or if any openings are withdrawn.
pub proof fn more_fish_or_less_fishing_never_harms(
  run: Run,
  arrivals: [Amount],
  calendar: Calendar,
  more: [Amount],
  fewer: Calendar,
) {
  require more.size == arrivals.size, every i in 0..arrivals.size { more[i] >= arrivals[i] }
  require every opening in fewer { calendar.has(opening) }
  claim spawners(run, more, fewer) >= spawners(run, arrivals, calendar)

  if arrivals.size > 0 {
    last = arrivals.size - 1
    more_fish_or_less_fishing_never_harms(run, arrivals[..last], calendar, more[..last], fewer)
    more_survive(
      run.route,
      run.fished,
      run.first_day + last,
      arrivals[last],
      calendar,
      more[last],
      fewer,
    )
  }
}

// The same, for one school.
proof fn more_survive(
  route: [Hazard],
  fished: Fished,
  day: Int,
  school: Int,
  calendar: Calendar,
  more: Int,
  fewer: Calendar,
) {
  require more >= school >= 0, every opening in fewer { calendar.has(opening) }
  claim survivors(more, route, fished, day, fewer)
    >= survivors(school, route, fished, day, calendar)
    >= 0

  if route.size > 0 {
    more_survive(route[..route.size - 1], fished, day, school, calendar, more, fewer)
  }
}

// A priority that's met stays met if more fish come on any days, or if others' openings are
// withdrawn.
pub proof fn more_fish_or_fewer_rivals_never_harm(
  run: Run,
  arrivals: [Amount],
  calendar: Calendar,
  more: [Amount],
  fewer: Calendar,
  rank: Int,
) {
  require more.size == arrivals.size, every i in 0..arrivals.size { more[i] >= arrivals[i] }
  require every opening in fewer { calendar.has(opening) }
  require every opening in calendar { opening.rank != rank or fewer.has(opening) }
  claim run_catch(run, more, fewer, rank) >= run_catch(run, arrivals, calendar, rank)

  if arrivals.size > 0 {
    last = arrivals.size - 1
    more_fish_or_fewer_rivals_never_harm(run, arrivals[..last], calendar, more[..last], fewer, rank)
    more_are_caught(
      run.route,
      run.fished,
      run.first_day + last,
      arrivals[last],
      calendar,
      more[last],
      fewer,
      rank,
    )
  }
}

// The same, for one school.
proof fn more_are_caught(
  route: [Hazard],
  fished: Fished,
  day: Int,
  school: Int,
  calendar: Calendar,
  more: Int,
  fewer: Calendar,
  rank: Int,
) {
  require more >= school >= 0, every opening in fewer { calendar.has(opening) }
  require every opening in calendar { opening.rank != rank or fewer.has(opening) }
  claim school_catch(more, route, fished, day, fewer, rank)
    >= school_catch(school, route, fished, day, calendar, rank)

  if route.size > 0 {
    more_are_caught(route[..route.size - 1], fished, day, school, calendar, more, fewer, rank)
    more_survive(route[..route.size - 1], fished, day, school, calendar, more, fewer)
  }
}

// If two calendars differ only in what one day's school meets, the run's spawners differ by that
// school's.
pub proof fn only_one_school_differs(
  run: Run,
  arrivals: [Amount],
  day: Int,
  one: Calendar,
  other: Calendar,
) {
  require every i in 0..arrivals.size {
    run.first_day + i == day or take_the_same(run.route, run.first_day + i, one, other)
  }

  spec school = arrivals.get(day - run.first_day) else 0
  claim spawners(run, arrivals, other) - spawners(run, arrivals, one)
    == survivors(school, run.route, run.fished, day, other)
      - survivors(school, run.route, run.fished, day, one)

  none_survive_of_none(run.route, run.fished, day, one)
  if arrivals.size > 0 {
    last = arrivals.size - 1
    only_one_school_differs(run, arrivals[..last], day, one, other)
    if run.first_day + last != day {
      as_many_survive(run.route, run.fished, run.first_day + last, arrivals[last], one, other)
    }
  }
}

// Under both calendars, a day's school meets the same hazards, apart from any that take nothing.
pub spec fn take_the_same(route: [Hazard], day: Int, one: Calendar, other: Calendar) -> Bool {
  every hazard in route {
    hazard.share == 0 or meets(hazard, day, one) == meets(hazard, day, other)
  }
}

pub proof fn as_many_survive(
  route: [Hazard],
  fished: Fished,
  day: Int,
  school: Int,
  one: Calendar,
  other: Calendar,
) {
  require take_the_same(route, day, one, other)
  claim survivors(school, route, fished, day, one) == survivors(school, route, fished, day, other)

  if route.size > 0 {
    as_many_survive(route[..route.size - 1], fished, day, school, one, other)
  }
}

pub proof fn none_survive_of_none(route: [Hazard], fished: Fished, day: Int, calendar: Calendar) {
  claim survivors(0, route, fished, day, calendar) == 0
}

// If two calendars differ only in what one day's school meets, a priority's catch differs by what
// it takes of that school.
pub proof fn only_one_catch_differs(
  run: Run,
  arrivals: [Amount],
  day: Int,
  one: Calendar,
  other: Calendar,
  rank: Int,
) {
  require every i in 0..arrivals.size {
    run.first_day + i == day or take_the_same(run.route, run.first_day + i, one, other)
  }

  spec school = arrivals.get(day - run.first_day) else 0
  claim run_catch(run, arrivals, other, rank) - run_catch(run, arrivals, one, rank)
    == school_catch(school, run.route, run.fished, day, other, rank)
      - school_catch(school, run.route, run.fished, day, one, rank)

  none_are_caught_of_none(run.route, run.fished, day, one, rank)
  if arrivals.size > 0 {
    last = arrivals.size - 1
    only_one_catch_differs(run, arrivals[..last], day, one, other, rank)
    if run.first_day + last != day {
      as_many_are_caught(
        run.route,
        run.fished,
        run.first_day + last,
        arrivals[last],
        one,
        other,
        rank,
      )
    }
  }
}

proof fn as_many_are_caught(
  route: [Hazard],
  fished: Fished,
  day: Int,
  school: Int,
  one: Calendar,
  other: Calendar,
  rank: Int,
) {
  require take_the_same(route, day, one, other)
  claim school_catch(school, route, fished, day, one, rank)
    == school_catch(school, route, fished, day, other, rank)

  if route.size > 0 {
    as_many_are_caught(route[..route.size - 1], fished, day, school, one, other, rank)
  }
}

proof fn none_are_caught_of_none(
  route: [Hazard],
  fished: Fished,
  day: Int,
  calendar: Calendar,
  rank: Int,
) {
  claim school_catch(0, route, fished, day, calendar, rank) == 0

  if route.size > 0 {
    none_are_caught_of_none(route[..route.size - 1], fished, day, calendar, rank)
    none_survive_of_none(route[..route.size - 1], fished, day, calendar)
  }
}

fn Fates.follow(
  edit self,
  school: Amount,
  route: [Hazard],
  fished: Fished,
  arrival_day: Int,
  calendar: Calendar,
) {
  claim @arriving == old @arriving + school
  claim @spawning == old @spawning + survivors(school, route, fished, arrival_day, calendar)
  claim @caught.size == old @caught.size and every rank, amount in @caught {
    amount == (old @caught)[rank] + school_catch(school, route, fished, arrival_day, calendar, rank)
  }

  @arriving += school
  var swimming: Amount = school
  for at, hazard in route {
    // Until the school spawns, its survivors make up the difference in the account.
    invariant @arriving == @caught.sum() + @lost + @spawning + swimming
    invariant swimming == survivors(school, route[..at], fished, arrival_day, calendar)

    // Each priority has what its gear on the route so far has taken.
    invariant @caught.size == old @caught.size and every rank, amount in @caught {
      amount
        == (old @caught)[rank]
          + school_catch(school, route[..at], fished, arrival_day, calendar, rank)
    }

    match hazard.cause {
      :river => @lost += take_share(edit swimming, hazard)
      :fishery(rank, days_from_mouth) => {
        opening = Opening { rank, day: arrival_day + days_from_mouth }

        // Testing for an empty map saves hashing the opening in a season that hasn't begun.
        haul = if fished.is_empty() { none } else { fished.get(opening) }
        if haul is some(:reported(fish)) {
          taken = min(amount_of(fish), swimming)
          swimming -= taken
          @caught[rank] += taken
        } else if haul is not none or calendar.has(opening) {
          @caught[rank] += take_share(edit swimming, hazard)
        }
      }
    }
  }

  @spawning += swimming
}

fn take_share(edit swimming: Amount, hazard: Hazard) -> Amount {
  before = swimming
  swimming = remainder(before, hazard.share)
  before - swimming
}

// Follows a whole run, given the fish that arrive on each day from its first.
pub fn follow_run(season: Season, run: Run, arrivals: [Amount], calendar: Calendar) -> Fates {
  claim result.arriving == arrivals.sum()
  claim result.spawning == spawners(run, arrivals, calendar)
  claim result.caught.size == season.priorities.size
  claim every rank, amount in result.caught { amount == run_catch(run, arrivals, calendar, rank) }

  var fates = Fates(season.priorities.size)
  for index, school in arrivals {
    fates.follow(school, run.route, run.fished, run.first_day + index, calendar)
  }

  fates
}

// Returns the fates of each run.
pub fn follow_season(season: Season, forecast: Forecast, calendar: Calendar) -> List<Fates> {
  season.runs.map(run => follow_run(season, run, run.arrivals(forecast), calendar))
}

pub fn follow_school(
  season: Season,
  run: Run,
  school: Amount,
  arrival_day: Int,
  calendar: Calendar,
) -> Fates {
  var fates = Fates(season.priorities.size)
  fates.follow(school, run.route, run.fished, arrival_day, calendar)
  fates
}

// Returns the fates of each run's school that arrives on the given day.
pub fn follow_day(season: Season, forecast: Forecast, day: Int, calendar: Calendar) -> List<Fates> {
  season.runs.map(run => {
    follow_school(season, run, amount_of(run.arriving_on(day, forecast)), day, calendar)
  })
}

// The fish of a run that a priority's gear takes on one day.
pub spec fn day_catch(
  season: Season,
  run: Run,
  forecast: Forecast,
  opening: Opening,
  calendar: Calendar,
) -> Int {
  priority = season.priorities.get(opening.rank) else return 0
  day = opening.day - priority.days_from_mouth
  school = run.arrivals(forecast).get(day - run.first_day) else 0
  school_catch(school, run.route, run.fished, day, calendar, opening.rank)
}

pub fn follow_day_catch(
  season: Season,
  run: Run,
  forecast: Forecast,
  opening: Opening,
  calendar: Calendar,
) -> Amount {
  proved require run.fits(season.priorities)
  claim result == day_catch(season, run, forecast, opening, calendar)

  day = season.arrival_day(opening)
  school = amount_of(run.arriving_on(day, forecast))
  follow_school(season, run, school, day, calendar).caught[opening.rank]
}
