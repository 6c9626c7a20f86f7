import ./model { Day, Draw, ZeroToFour }
import ./planner
import ./samples {
  announcing, chinook_that_may_recover, doomed_chinook, opening, small_season, under_way,
  with_opening,
}
import ./season { Opening }
import ./season_file

fn allows(openings: [Opening], source: Str = small_season) -> Bool {
  check_is_sound(season_file.parse(source), Set.of(openings))
}

test "a run may be fished down to its goal, and no further" {
  // The mouth's gillnets on June 2 leave 117 of the 135 Chinook that would spawn.
  expect allows([opening(1, 2)], small_season.replace(`"goal": 120`, `"goal": 117`))
  expect not allows([opening(1, 2)], small_season.replace(`"goal": 120`, `"goal": 118`))
}

test "a run that misses its goal unfished can't be touched, under either forecast" {
  weak = small_season.replace(`"goal": 120`, `"goal": 999`)
  expect allows([opening(0, 4), opening(1, 4)], weak)
  expect not allows([opening(1, 3)], weak)
  expect not allows([opening(1, 3)], weak.replace("[100, 40, 10]", "[100, 40, 0]"))
}

test "a run below its goal can't be caught even where that costs it no spawners" {
  expect not allows([opening(1, 3)], doomed_chinook())
  expect not allows([opening(1, 3)], chinook_that_may_recover())
  expect allows([opening(1, 4)], doomed_chinook())
  expect allows([opening(1, 4)], chinook_that_may_recover())
}

test "a lower priority downstream may take only what a higher one upstream doesn't need" {
  // The market would halve the ceremony's 180 fish.
  both = [opening(0, 5), opening(1, 3)]
  expect allows(both, small_season.replace(`"wanted": 150`, `"wanted": 90`))
  expect not allows(both, small_season.replace(`"wanted": 150`, `"wanted": 91`))
  expect not allows(both, small_season.replace(`"wanted": 150,`, ""))
  expect allows([opening(0, 4), opening(1, 3)])
}

test "an opening has to be within its dates" {
  expect allows([opening(1, 9)]) and not allows([opening(1, 10)])
  expect not allows([opening(1, 4)], small_season.replace(`m": "2027-06-01`, `m": "2027-06-05`))
}

test "an opening can't be before today" {
  expect allows([opening(1, 4)], under_way(4)) and not allows([opening(1, 4)], under_way(5))
}

test "two priorities may share a reach's day only with different gear" {
  both = [opening(0, 4), opening(1, 4)]
  one_reach =
    small_season.replace(`"reach": "Mouth"`, `"reach": "Falls"`).replace(`"goal": 120`, `"goal": 0`)
  expect allows(both, one_reach)
  expect not allows(both, one_reach.replace(`"gear": "gillnet"`, `"gear": "dip net"`))
}

test "a priority needs other days only if its announced ones fall short in that calendar" {
  // The ceremony's June 4 gives it 180 fish, or 90 after the market's June 2.
  season = season_file.parse(announcing(small_season, "Ceremony", [4, 9]))
  expect check_needs_its_other_days(season, 0, Set.of([opening(0, 4), opening(0, 9)]))
  expect not check_needs_its_other_days(season, 0, Set.of([opening(0, 4), opening(0, 5)]))
  expect check_needs_its_other_days(season, 0, Set.of([
    opening(0, 4),
    opening(0, 5),
    opening(1, 2),
  ]))
}

test "the rules agree with the model's" (draw: Draw, openings: List<(ZeroToFour, Day)>) {
  world = draw.world()
  season = world.to_season()
  for count in 0..=min(openings.size, 6) {
    calendar = world.any_calendar(openings[..count])
    expect check_is_sound(season, calendar) == world.is_sound(calendar)
  }
}

// Most generated calendars fail on their dates, so this tries those that only just pass or fail.
test "the rules agree with the model's when a proposal gets one more opening" (
  draw: Draw,
  day: Day,
) {
  world = draw.world()
  season = world.to_season()
  proposed = planner.propose(season).calendar
  for rank in 0..season.priorities.size {
    for nearby in max(day - 2, 1)..=day + 2 {
      calendar = with_opening(proposed, opening(rank, nearby))
      expect check_is_sound(season, calendar) == world.is_sound(calendar)
    }
  }
}
