import ./model { Day, Draw, ZeroToFour, million }
import ./samples { opening, small_season, under_way }
import ./season { Opening }
import ./season_file

fn cautious_ledger(source: Str, run: Size, openings: [Opening]) -> Ledger {
  season = season_file.parse(source)
  ledger(season, season.runs[run], :cautious, Set.of(openings))
}

test "with no fishing, only the river takes fish" {
  expect cautious_ledger(small_season, 0, [])
    == Ledger { arriving: 3000, caught: [0, 0], lost: 300, spawning: 2700 }
}

test "an upstream opening meets the survivors of the school that arrived two days before" {
  // Of June 2's 1,000, the mouth takes 500, the river 50 and the falls a fifth of the other 450.
  expect cautious_ledger(small_season, 0, [opening(1, 2), opening(0, 4)])
    == Ledger { arriving: 3000, caught: [90, 500], lost: 250, spawning: 2160 }
}

test "a fished day takes what's reported or else its rate, and the survivors swim on" {
  // Of June 2's 1,000 Sockeye, the mouth takes 100, the river 90 and the falls a fifth of 810.
  source = under_way(3, `{"priority": "Market", "date": "2027-06-02", "caught": {"Sockeye": 100}}`)
  expect cautious_ledger(source, 0, [opening(0, 4)])
    == Ledger { arriving: 3000, caught: [162, 100], lost: 290, spawning: 2448 }
  expect cautious_ledger(source, 1, []).caught == [0, 20]
}

test "an opening before the fish come or after they've passed catches nothing" {
  expect cautious_ledger(small_season, 0, [opening(0, 2), opening(0, 7), opening(1, 5)]).caught
    == [0, 0]
}

test "small daily catches add up, and the parts of a fish that are left over count as lost" {
  // The falls take 0.63 of each day's 6.3 fish.
  source = small_season.replace("[100, 40, 10]", "[7, 7, 7]").replace(`k": 0}`, `k": 0.1}`)
  expect cautious_ledger(source, 1, [opening(0, 3), opening(0, 4), opening(0, 5)])
    == Ledger { arriving: 21, caught: [1, 0], lost: 3, spawning: 17 }
}

test "the ledger agrees with a day-by-day model" (draw: Draw, openings: List<(ZeroToFour, Day)>) {
  world = draw.world()
  season = world.to_season()
  calendar = world.any_calendar(openings)
  for index, run in season.runs {
    for forecast in Forecast.all {
      actual = ledger(season, run, forecast, calendar)
      exact = world.swim(index, forecast is :cautious, calendar)
      expect actual.arriving * million == exact.arriving
      expect actual.caught == exact.caught.map(amount => amount / million)
      expect actual.spawning == exact.spawning / million

      // The catches and the spawners are each rounded down by less than a fish.
      expect exact.lost <= actual.lost * million < exact.lost + (exact.caught.size + 1) * million
    }
  }
}
