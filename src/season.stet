// A season as the planner sees it. Reaches, runs and priorities are named by their places in its
// lists, and days by their day numbers.
import ./amounts { Amount, Fish, Share, amount_of, one_fish }

pub type Season {
  pub readonly reaches: List<Text>,  // from the mouth upstream
  pub readonly runs: List<Run>,
  pub readonly priorities: List<Priority>,  // the highest first, so a priority's place is its rank
  pub readonly today: Int?,  // the first day that's still ahead, if the season is under way
}
  claim every run in @runs { run.fits(@priorities) }

pub fn Season.new(
  take reaches: List<Text>,
  take runs: List<Run>,
  take priorities: List<Priority>,
  today: Int?,
) -> Season {
  proved require every run in runs { run.fits(priorities) }

  Season { reaches, runs, priorities, today }
}

pub type Forecast = cautious | expected

pub data Run {
  name: Text,
  goal: Fish,
  first_day: Int,  // the day on which the first of the daily counts arrives at the mouth
  cautious: List<Fish>,
  expected: List<Fish>,
  counted_days: Size,    // on this many of its first days, both forecasts hold what was counted
  forecast_so_far: Int,  // the cautious forecast that those counts replaced, in all
  route: List<Hazard>,   // in the order in which the fish meet them
  fished: Fished,
}

// Every day that's been fished already, with what it took of one run.
pub type Fished = Map<Opening, Haul>
pub type Haul = reported(Fish) | at_rate

// Something that takes a share of the fish that pass it.
pub data Hazard { cause: Cause, share: Share }

pub type Cause = river | fishery(rank: Size, days_from_mouth: Int)

pub data Priority {
  name: Text,
  reach: Size,
  days_from_mouth: Int,
  gear: Text,
  run: Size,
  wanted: Fish?,  // none means as many as can be spared
  first_day: Int,
  last_day: Int,
  announced: List<Int>,  // in any order, and perhaps before today
}

// One priority's gear, in the water at its reach for one day.
pub data Opening { rank: Size, day: Int }

// The openings that are proposed. The days already fished apply whatever it holds.
pub type Calendar = Set<Opening>

// The run's forecasts cover the same days, and its route agrees with each priority about how far
// upstream that one fishes. So an opening meets only the school of its `arrival_day`.
pub spec fn Run.fits(self, priorities: [Priority]) -> Bool {
  @cautious.size == @expected.size and every hazard in @route {
    if hazard.cause is :fishery(rank, days) { priorities.get(rank)?.days_from_mouth == days }
  }
}

// Returns the fish that arrive at the mouth on each day, from `first_day` on.
pub fn Run.arrivals(self, forecast: Forecast) -> List<Amount> {
  spec counts = if forecast is :cautious { @cautious } else { @expected }
  claim result.size == counts.size and every day, fish in counts { result[day] == fish * one_fish }

  match forecast {
    :cautious => @cautious.map(fish => amount_of(fish))
    :expected => @expected.map(fish => amount_of(fish))
  }
}

// No fish arrive before or after the days of the forecast.
pub fn Run.arriving_on(self, day: Int, forecast: Forecast) -> Fish {
  index = day - @first_day
  if not 0 <= index < @expected.size { return 0 }
  match forecast {
    :cautious => @cautious[index]
    :expected => @expected[index]
  }
}

// Returns the day on which the fish that an opening meets arrived at the mouth.
pub fn Season.arrival_day(self, opening: Opening) -> Int {
  opening.day - @priorities[opening.rank].days_from_mouth
}

pub fn Season.is_announced(self, opening: Opening) -> Bool {
  @priorities.get(opening.rank) is some(priority) and priority.announced.has(opening.day)
}

// Returns the announced days from today on, by priority and then by date.
pub fn Season.announced_ahead(self) -> List<Opening> {
  claim every opening: Opening {
    result.has(opening)
      == (@is_announced(opening) and not (@today is some(today) and opening.day < today))
  }

  var openings = List<Opening>()
  for rank, priority in @priorities {
    invariant every opening: Opening {
      openings.has(opening) == (opening.rank < rank and @is_announced(opening))
    }

    days = priority.announced.sorted()
    spec higher = openings
    for at, day in days {
      invariant every opening: Opening {
        openings.has(opening)
          == (higher.has(opening) or (opening.rank == rank and days[..at].has(opening.day)))
      }

      openings.push(Opening { rank, day })
    }
  }

  today = @today else return openings
  openings.filter(opening => opening.day >= today)
}

pub fn Season.is_over_for(self, rank: Size) -> Bool {
  @today is some(today) and @priorities[rank].last_day < today
}

pub fn Season.days_fished(self, rank: Size) -> Int {
  @runs[@priorities[rank].run].fished.count((opening, _) => opening.rank == rank)
}
