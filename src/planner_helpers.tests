// Helpers that the planner's tests share.
import ./model { World, million }
import ./planner { Obstacle, propose }
import ./samples { opening, with_opening }
import ./season { Calendar, Opening }
import ./season_file

pub fn calendar_for(source: Str) -> Calendar { propose(season_file.parse(source)).calendar }

pub fn days_above(rank: Int, calendar: Calendar) -> Calendar {
  calendar.filter(opening => opening.rank < rank)
}

pub fn days_down_to(rank: Int, calendar: Calendar) -> Calendar {
  calendar.filter(opening => opening.rank <= rank)
}

// Returns the higher priorities' days and this one's announced ones, with none of the lower ones'.
pub fn fixed_for(world: World, rank: Size, calendar: Calendar) -> Calendar {
  announced = days_down_to(rank, calendar).intersection(world.announced())
  days_above(rank, calendar).union(announced)
}

// Returns the higher priorities' calendar with each choice of this one's days. Its run passes on at
// most five days, so there are 32.
pub fn every_choice(world: World, rank: Size, higher: Calendar) -> List<Calendar> {
  first_day = world.first_day_with_fish(rank)
  List.filled_by(32, days => {
    chosen = [0, 1, 2, 3, 4].filter(i => ((days >> i) & 1) == 1)
    Set.of(higher.keys() + chosen.map(i => opening(rank, first_day + i)))
  })
}

// Returns everything that stands in the way of one more opening, by the model.
pub fn obstacles_to(world: World, added: Opening, calendar: Calendar) -> Set<Obstacle> {
  opened = with_opening(calendar, added)
  var found = Set<Obstacle>()
  for is_cautious in [true, false] {
    for index, run in world.runs {
      outcome = world.swim(index, is_cautious, opened)
      if world.swim(index, true, Calendar()).spawning < run.goal * million {
        if outcome.caught_ahead.sum() > 0 { _ = found.add(:protects(:whole_run(index))) }
      } else if outcome.spawning < run.goal * million {
        _ = found.add(:protects(:goal(index)))
      }
    }

    for rank, higher in world.priorities[..added.rank] {
      caught = world.catch_of(rank, is_cautious, opened)
      is_met = higher.wanted is some(wanted) and caught >= wanted * million
      if not is_met and caught < world.catch_of(rank, is_cautious, calendar) {
        _ = found.add(:protects(:need(rank)))
      }
    }

    for rank, other in world.priorities {
      has_the_gear = other.gear == world.priorities[added.rank].gear
        and world.reach_of(rank) == world.reach_of(added.rank)
        and calendar.has(Opening { rank, day: added.day })
      if has_the_gear { _ = found.add(:gear_in_use(rank)) }
    }
  }

  found
}
