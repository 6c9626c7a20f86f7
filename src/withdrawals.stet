// Says which openings to give up first if the runs come in low, and how many it would take.
import ./amounts { Amount, Fish, Share, amount_of, left_by, one_fish, remainder, whole_fish }
import ./river { is_gear_of, run_catch, spawners }
import ./season { Calendar, Opening, Run, Season }

pub spec fn is_lowest_first(order: [Opening]) -> Bool {
  every i in 1..order.size { order[i - 1].rank >= order[i].rank }
}

// Returns every opening, with the lowest priority's first. Among a priority's days, the first is
// the one that saves the most spawners of the tightest run for each fish given up, or else the
// latest, since that's the likeliest to be still ahead when the bad news comes. Its announced days
// come after the others, and go by their dates alone.
pub fn order(season: Season, calendar: Calendar) -> List<Opening> {
  claim is_permutation(result, calendar.keys())
  claim is_lowest_first(result)

  var hardness = Map<Opening, List<Int>>()
  for rank in 0..season.priorities.size {
    for opening, by_run in grade_days(season, calendar, rank) { hardness[opening] = by_run }
  }

  calendar.keys()
    .sorted_by(opening => {
      is_other = not season.is_announced(opening)
      (is_other, if is_other { hardness[opening] } else { List<Int>() }, opening.day)
    })
    .sorted_by(opening => opening.rank)
    .reversed()
}

// Grades each of a priority's unannounced days by how hard it is on each run, from the tightest on.
fn grade_days(season: Season, calendar: Calendar, rank: Size) -> Map<Opening, List<Int>> {
  // By its turn, the lower priorities' days have all been withdrawn.
  open = calendar.filter(opening => opening.rank <= rank)
  days = open.keys().filter(opening => opening.rank == rank and not season.is_announced(opening))

  // Each of its days meets a different school, so closing them all shows what closing each saves.
  closed = open.filter(opening => opening.rank != rank)
  savings = days.map(opening => spawners_saved(season, opening, open, closed))
  by_run = tightest_first(season, open).map(run => grades(savings.map(saved => saved[run])))
  Map.of_pairs(List.filled_by(days.size, at => (days[at], by_run.map(graded => graded[at]))))
}

// Returns the places of the runs that have a goal, by their cautious spawners as a share of it.
fn tightest_first(season: Season, calendar: Calendar) -> List<Size> {
  fates = river.follow_season(season, :cautious, calendar)
  List
    .filled_by(season.runs.size, run => Size(run))
    .filter(run => season.runs[run].goal > 0)
    .sorted_by(run => F64(fates[run].spawning) / F64(season.runs[run].goal))
}

// Returns each run's spawners that closing would save, for each fish that the priority gives up.
fn spawners_saved(season: Season, opening: Opening, open: Calendar, closed: Calendar) -> List<F64> {
  day = season.arrival_day(opening)
  if_open = river.follow_day(season, :cautious, day, open)
  if_closed = river.follow_day(season, :cautious, day, closed)
  given_up = if_open[season.priorities[opening.rank].run].caught[opening.rank]
  if given_up == 0 { panic("each chosen day catches some of its run") }
  List.filled_by(
    if_open.size,
    run => F64(if_closed[run].spawning - if_open[run].spawning) / F64(given_up),
  )
}

// Following fish in millionths makes equal savings differ a little. The allowance is a share, since
// a weak run's savings can all be tiny beside the catch of a strong one.
const equal_within = 0.0001

// Returns a grade for each saving, from 0 up. One that's barely above the next has the same grade.
fn grades(savings: [F64]) -> List<Int> {
  rising = savings.sorted_by(saving => saving)
  var steps = List<F64>()
  for at in 1..rising.size {
    if rising[at] > rising[at - 1] * (1.0 + equal_within) { steps.push(rising[at]) }
  }

  savings.map(saving => steps.partition_point(step => step <= saving))
}

expect grades([0.812251, 0.0, 0.812249, 0.00000002, 0.00000001]) == [3, 0, 3, 2, 1]

// `left` is the calendar once the first openings of the order are withdrawn.
pub spec fn is_left(left: Calendar, order: [Opening], count: Int) -> Bool {
  0 <= count <= order.size and every opening: Opening {
    left.has(opening) == (order.has(opening) and not order[..count].has(opening))
  }
}

// Returns the fish that arrive if the run is below its cautious forecast by a share on every day
// that hasn't been counted.
pub fn low_arrivals(run: Run, shortfall: Share) -> List<Amount> {
  claim result.size == run.cautious.size and every day, fish in run.cautious {
    result[day]
      == if day < run.counted_days { fish * one_fish } else { left_by(fish * one_fish, shortfall) }
  }

  List.filled_by(run.cautious.size, day => {
    school = amount_of(run.cautious[day])
    if day < run.counted_days { school } else { remainder(school, shortfall) }
  })
}

// Returns the run's spawners with no opening withdrawn, then with the first, the first two and so
// on, if it arrives below its cautious forecast by the given share on every uncounted day.
pub fn spawners_after(season: Season, run: Run, order: [Opening], shortfall: Share) -> List<Int> {
  proved require run.fits(season.priorities)
  claim result.size == order.size + 1 and result.is_sorted()
  claim every count, amount in result {
    every left: Calendar {
      if is_left(left, order, count) { amount == spawners(run, low_arrivals(run, shortfall), left) }
    }
  }

  arrivals = low_arrivals(run, shortfall)
  var calendar = Set.of(order)
  var spawning: Int = river.follow_run(season, run, arrivals, calendar).spawning
  var totals: List<Int> = [spawning]
  prove every left: Calendar {
    if is_left(left, order, 0) { spawning == spawners(run, arrivals, left) }
  } by {
    same_openings_same_spawners(run, arrivals, calendar, left)
  }

  for at, opening in order {
    invariant is_left(calendar, order, at) and spawning == spawners(run, arrivals, calendar)
    invariant totals.size == at + 1 and totals.is_sorted() and totals[at] == spawning
    invariant every count, amount in totals {
      every left: Calendar {
        if is_left(left, order, count) { amount == spawners(run, arrivals, left) }
      }
    }

    // Only one school passes during an opening, so only that one is followed again.
    day = season.arrival_day(opening)
    school = arrivals.get(day - run.first_day) else 0
    spec before = calendar
    spawning -= river.follow_school(season, run, school, day, calendar).spawning
    _ = calendar.swap_remove(opening)
    spawning += river.follow_school(season, run, school, day, calendar).spawning
    proof river.only_one_school_differs(run, arrivals, day, before, calendar)
    proof river.more_fish_or_less_fishing_never_harms(run, arrivals, before, arrivals, calendar)
    prove is_left(calendar, order, at + 1)
    prove spawning == spawners(run, arrivals, calendar)
    prove every left: Calendar {
      if is_left(left, order, at + 1) { spawning == spawners(run, arrivals, left) }
    } by {
      same_openings_same_spawners(run, arrivals, calendar, left)
    }

    totals.push(spawning)
  }

  totals
}

proof fn same_openings_same_spawners(run: Run, arrivals: [Amount], one: Calendar, other: Calendar) {
  require every opening: Opening { one.has(opening) == other.has(opening) }
  claim spawners(run, arrivals, one) == spawners(run, arrivals, other)

  river.more_fish_or_less_fishing_never_harms(run, arrivals, one, arrivals, other)
  river.more_fish_or_less_fishing_never_harms(run, arrivals, other, arrivals, one)
}

// Returns how many openings have to go for the run to meet its goal, or none if all aren't enough.
pub fn count_needed(season: Season, run: Run, order: [Opening], shortfall: Share) -> Size? {
  proved require run.fits(season.priorities)

  // That many are enough, as is any larger number, and no smaller one is.
  claim if result is some(needed) { needed <= order.size }
  claim every count in 0..=order.size {
    every left: Calendar {
      if is_left(left, order, count) {
        (spawners(run, low_arrivals(run, shortfall), left) >= run.goal * one_fish)
          == (result is some(needed) and count >= needed)
      }
    }
  }

  spawners_after(season, run, order, shortfall).find_where(amount => amount >= amount_of(run.goal))
}

// How many openings to withdraw for a priority's sake, and the whole fish that it then catches.
pub data Relief { count: Size, caught: Int }

// `left` is the calendar once every opening of a priority below this one is withdrawn.
pub spec fn is_without_lower(left: Calendar, order: [Opening], rank: Int) -> Bool {
  every opening: Opening {
    left.has(opening) == (order.has(opening) and opening.rank <= rank)
  }
}

// Returns the fewest openings that have to go for a priority to reach its target, if its run is
// below the cautious forecast by the given share.
pub fn relief(season: Season, rank: Size, order: [Opening], shortfall: Share) -> Relief {
  proved require is_lowest_first(order)
  spec its_run = season.runs[season.priorities[rank].run]
  spec low = low_arrivals(its_run, shortfall)

  // Only lower priorities lose days, and the catch that's shown is the one that they leave it.
  claim result.count <= order.size and every i in 0..result.count { order[i].rank > rank }
  claim every left: Calendar {
    if is_left(left, order, result.count) {
      result.caught == run_catch(its_run, low, left, rank) / one_fish
    }
  }

  // It then has what it wants, or all that it would with no lower opening. With fewer, it hasn't.
  claim every count in 0..=result.count {
    every left: Calendar {
      every alone: Calendar {
        if is_left(left, order, count) and is_without_lower(alone, order, rank) {
          (count == result.count) == reaches_target(
            season.priorities[rank].wanted,
            run_catch(its_run, low, left, rank),
            run_catch(its_run, low, alone, rank),
          )
        }
      }
    }
  }

  priority = season.priorities[rank]
  run = season.runs[priority.run]
  arrivals = low_arrivals(run, shortfall)
  var calendar = Set.of(order)
  without_lower = calendar.filter(opening => opening.rank <= rank)
  most = whole_fish(river.follow_run(season, run, arrivals, without_lower).caught[rank])
  target = if priority.wanted is some(wanted) { min(wanted, most) } else { most }
  prove every alone: Calendar {
    if is_without_lower(alone, order, rank) {
      most == run_catch(run, arrivals, alone, rank) / one_fish
    }
  } by {
    same_openings_same_catch(run, arrivals, without_lower, alone, rank)
  }

  var caught: Int = river.follow_run(season, run, arrivals, calendar).caught[rank]
  var count: Size = 0
  while whole_fish(caught) < target {
    invariant is_left(calendar, order, count) and caught == run_catch(run, arrivals, calendar, rank)
    invariant every i in 0..count { order[i].rank > rank }
    invariant every fewer in 0..count {
      every left: Calendar {
        if is_left(left, order, fewer) { run_catch(run, arrivals, left, rank) / one_fish < target }
      }
    }

    prove every left: Calendar {
      if is_left(left, order, count) { caught == run_catch(run, arrivals, left, rank) }
    } by {
      same_openings_same_catch(run, arrivals, calendar, left, rank)
    }

    // Once the lower priorities' openings are gone it has its target, so the next is one of theirs.
    prove if is_without_lower(calendar, order, rank) { whole_fish(caught) == most }
    proof lower_go_first(calendar, order, count, rank)

    // Only one school passes during an opening, so only that one is followed again.
    opening = order[count]
    day = season.arrival_day(opening)
    school = arrivals.get(day - run.first_day) else 0
    spec before = calendar
    caught -= river.follow_school(season, run, school, day, calendar).caught[rank]
    _ = calendar.swap_remove(opening)
    caught += river.follow_school(season, run, school, day, calendar).caught[rank]
    count += 1
    proof river.only_one_catch_differs(run, arrivals, day, before, calendar, rank)
    prove is_left(calendar, order, count)
    prove caught == run_catch(run, arrivals, calendar, rank)
  }

  prove every left: Calendar {
    if is_left(left, order, count) { caught == run_catch(run, arrivals, left, rank) }
  } by {
    same_openings_same_catch(run, arrivals, calendar, left, rank)
  }

  Relief { count, caught: whole_fish(caught) }
}

// `most` is what the priority would catch with no lower opening.
pub spec fn reaches_target(wanted: Fish?, caught: Int, most: Int) -> Bool {
  caught / one_fish >= most / one_fish or (wanted is some(fish) and caught / one_fish >= fish)
}

proof fn lower_go_first(left: Calendar, order: [Opening], count: Int, rank: Int) {
  require is_lowest_first(order)
  require is_left(left, order, count), every i in 0..count { order[i].rank > rank }
  claim is_without_lower(left, order, rank) or (count < order.size and order[count].rank > rank)
}

proof fn same_openings_same_catch(
  run: Run,
  arrivals: [Amount],
  one: Calendar,
  other: Calendar,
  rank: Int,
) {
  require every opening: Opening { one.has(opening) == other.has(opening) }
  claim run_catch(run, arrivals, one, rank) == run_catch(run, arrivals, other, rank)

  river.more_fish_or_fewer_rivals_never_harm(run, arrivals, one, arrivals, other, rank)
  river.more_fish_or_fewer_rivals_never_harm(run, arrivals, other, arrivals, one, rank)
}

// Returns a run's column in the table of withdrawals: its whole spawners under the cautious
// forecast once each opening and those before it are withdrawn, or none for an opening that misses
// the run.
pub fn column(season: Season, run: Run, order: [Opening]) -> List<Int?> {
  proved require run.fits(season.priorities)
  claim result.size == order.size
  claim every at, cell in result { (cell is none) == misses(season, order[at], run) }
  claim every at, cell in result {
    every left: Calendar {
      if cell is some(fish) and is_left(left, order, at + 1) {
        fish == spawners(run, run.arrivals(:cautious), left) / one_fish
      }
    }
  }

  totals = spawners_after(season, run, order, 0)
  List.filled_by(order.size, at => {
    if affects(season, order[at], run) { whole_fish(totals[at + 1]) } else { none }
  })
}

// The cautious forecast has none of the run passing on the opening's day, or its gear takes none.
pub spec fn misses(season: Season, opening: Opening, run: Run) -> Bool {
  priority = season.priorities.get(opening.rank) else return true
  passing = run.cautious.get(opening.day - priority.days_from_mouth - run.first_day) else 0
  passing == 0
    or every hazard in run.route { not is_gear_of(hazard, opening.rank) or hazard.share == 0 }
}

fn affects(season: Season, opening: Opening, run: Run) -> Bool {
  proved require run.fits(season.priorities)
  claim result == not misses(season, opening, run)

  run.arriving_on(season.arrival_day(opening), :cautious) > 0
    and run.route.any(
      hazard => hazard.cause is :fishery(rank, _) and rank == opening.rank and hazard.share > 0
    )
}

// Keeping any of the openings that miss a run costs it no spawners, however far below the cautious
// forecast it comes in on each day.
pub proof fn openings_that_miss_a_run_can_stay(
  season: Season,
  run: Run,
  arrivals: [Amount],
  calendar: Calendar,
  kept: Calendar,
) {
  require run.fits(season.priorities), arrivals.size <= run.cautious.size
  require every day, school in arrivals { school <= run.cautious[day] * one_fish }
  require every opening: Opening {
    kept.has(opening) == calendar.has(opening) or misses(season, opening, run)
  }

  claim spawners(run, arrivals, kept) == spawners(run, arrivals, calendar)

  if arrivals.size > 0 {
    last = arrivals.size - 1
    day = run.first_day + last
    openings_that_miss_a_run_can_stay(season, run, arrivals[..last], calendar, kept)
    if arrivals[last] == 0 {
      river.none_survive_of_none(run.route, run.fished, day, calendar)
    } else {
      river.as_many_survive(run.route, run.fished, day, arrivals[last], calendar, kept)
    }
  }
}
