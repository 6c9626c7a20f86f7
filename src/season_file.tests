import ./model { Draw, million }
import ./samples { announcing, june, small_season, under_way, with_counts }

// Returns what's said of the small season after one piece of its text is changed.
fn complaint(before: Str, after: Str) -> Text {
  expect small_season.contains(before)
  verdict(small_season.replace(before, after))
}

fn verdict(source: Str) -> Text {
  _ = parse(source) catch e { return e.message }
  "accepted"
}

test "a route meets each reach's loss and then its fishing, from the mouth upstream" {
  expect parse(small_season).runs[0].route == [
    Hazard { cause: :river, share: 0 },
    Hazard { cause: :fishery(1, 0), share: 0.5 },
    Hazard { cause: :river, share: 0.1 },
    Hazard { cause: :fishery(0, 2), share: 0.2 },
    Hazard { cause: :river, share: 0 },
  ]
}

test "a run that turns off meets nothing above its last reach" {
  source =
    small_season.replace(`"goal": 120`, `"goal": 1, "last_reach": "Mouth", "final_loss": 0.3`)
  expect parse(source).runs[1].route == [
    Hazard { cause: :river, share: 0 },
    Hazard { cause: :fishery(1, 0), share: 0.5 },
    Hazard { cause: :river, share: 0.3 },
  ]
}

test "names have to be distinct, readable and known" {
  expect complaint(`"Market"`, `"ceremony "`) == "priority 'ceremony ' is listed twice"
  expect complaint(`"Market"`, `" "`) == "a priority has a blank name"
  expect complaint(`"Market"`, `"a\nb"`) == "the name of a priority has a control character"
  expect complaint(`"reach": "Mouth"`, `"reach": "Bay"`)
    == "priority 'Market': there is no reach named 'Bay'"
  expect complaint(`"gear": "gillnet"`, `"gear": "weir"`)
    == "priority 'Market': there is no gear named 'weir'"
  expect complaint(`"run": "Sockeye"`, `"run": "Coho"`)
    == "priority 'Ceremony': there is no run named 'Coho'"
  expect complaint(`"goal": 120`, `"goal": 120, "last_reach": "Bay"`)
    == "run 'Chinook': there is no reach named 'Bay'"
}

test "each gear needs one rate for each run" {
  expect complaint(`, "Chinook": 0.5`, "")
    == "gear 'gillnet': there is no catch rate for 'Chinook' (write 0 if it takes none)"
  expect complaint(`"Chinook": 0.5`, `"Chinok": 0.5`)
    == "gear 'gillnet': there is no run named 'Chinok'"
  expect complaint(`"Chinook": 0.5`, `"Chinook": 0.5, "Chinook": 0`).contains("appears twice")
}

test "the two forecasts have to fit each other" {
  expect complaint("[100, 40, 10]", "[100, 40]")
    == "run 'Chinook': expected and cautious must have the same number of days"
  expect complaint("[100, 40, 10]", "[100, 40, 21]")
    == "run 'Chinook': the cautious forecast is above the expected one on 2027-06-03"
  expect complaint("[200, 100, 20]", "[1000000000000, 100, 20]")
    == "run 'Chinook': more than a trillion fish"
}

test "a priority has to be possible" {
  expect complaint("2027-06-09", "2027-05-31")
    == "priority 'Market': its dates end before they begin"
  expect complaint(`"goal": 1000`, `"goal": 1000, "last_reach": "Mouth"`)
    == "priority 'Ceremony': 'Sockeye' leaves the river below 'Falls'"
}

test "a bad value or a misspelled field is refused, with its place" {
  expect complaint(`"loss": 0.1`, `"loss": 10`).contains("reaches[1].loss")
  expect complaint(`"loss": 0.1`, `"loss": 0.0000001`).contains("reaches[1].loss")
  expect complaint(`"travel_days": 2`, `"travel_days": -2`).contains("reaches[1].travel_days")
  expect complaint("[100, 40, 10]", "[100, 40.5, 10]").contains("runs[1].cautious[1]")
  expect complaint("2027-06-09", "2027-06-31").contains("priorities[1].to")
  expect complaint(`"wanted"`, `"want"`).contains("Did you mean wanted?")
}

test "an empty river is refused" {
  expect parse(`{"reaches": [], "runs": [], "gear": [], "priorities": []}`) fails Invalid {
    message: "there are no reaches",
  }
}

const market_day = `{"priority": "Market", "date": "2027-06-02", "caught": {"Sockeye": 100}}`

test "a fished day has to be before today" {
  expect verdict(under_way(3, market_day)) == "accepted"
  expect verdict(under_way(2, market_day))
    == "the day fished by 'Market' on 2027-06-02: it isn't before today, 2027-06-02"
  expect complaint(`"reaches"`, `"fished": [` + market_day + `], "reaches"`)
    == "the day fished by 'Market' on 2027-06-02: the season has no today"
  expect complaint(`"reaches"`, `"fished": [], "reaches"`) == "accepted"
}

test "a fished day has known names, and is listed once" {
  expect verdict(under_way(3, market_day.replace("Market", "market")))
    == "the day fished by 'market' on 2027-06-02: there is no priority named 'market'"
  expect verdict(under_way(3, market_day.replace("Sockeye", "Coho")))
    == "the day fished by 'Market' on 2027-06-02: there is no run named 'Coho'"
  expect verdict(under_way(3, market_day + `, {"priority": "Market", "date": "2027-06-02"}`))
    == "the day fished by 'Market' on 2027-06-02 is listed twice"
}

test "a fished day may be outside its priority's dates, or share its gear" {
  source = under_way(3, market_day + ", " + market_day.replace("Market", "Ceremony"))
    .replace(`"Falls", "gear": "dip net"`, `"Mouth", "gear": "gillnet"`)
    .replace(`"from": "2027-06-01"`, `"from": "2027-06-05"`)
  expect verdict(source) == "accepted"
}

// The ceremony's June 4 meets the same 1,000 Sockeye as the market's June 2, less the river's
// tenth.
fn verdict_on_catches(ceremony: Int, market: Int) -> Text {
  upstream = `{"priority": "Ceremony", "date": "2027-06-04", "caught": {"Sockeye": N}}, `
  verdict(under_way(5, upstream.replace("N", "{ceremony}") + market_day.replace("100", "{market}")))
}

test "a reported catch can't be above the cautious fish that pass" {
  expect verdict_on_catches(810, 100) == "accepted" and verdict_on_catches(0, 1000) == "accepted"
  expect verdict_on_catches(811, 100)
    == "the day fished by 'Ceremony' on 2027-06-04: it caught 811 of 'Sockeye', but only 810 passed "
      + "that gear under the cautious forecast. Check the catch, and the fish that reached the "
      + "mouth on 2027-06-02"

  // 809.1 pass, and part of a fish can't be caught.
  expect verdict_on_catches(810, 101).contains("only 809 passed")
}

test "a catch that's too large isn't blamed on one further up" {
  expect verdict_on_catches(1, 1001).starts_with("the day fished by 'Market' on 2027-06-02")
}

test "nothing can be caught where or when a run doesn't pass" {
  source = under_way(9, `{"priority": "Ceremony", "date": "2027-06-04", "caught": {"Chinook": 1}}`)
  expect verdict(source) == "accepted"
  expect verdict(source.replace("2027-06-04", "2027-06-06")).ends_with("mouth on 2027-06-04")
  expect verdict(source.replace(`"goal": 120`, `"goal": 120, "last_reach": "Mouth"`))
    .contains("only 0 passed")
  expect verdict(source.replace(`"travel_days": 2`, `"travel_days": 4294967295`))
    .ends_with("mouth 4,294,967,295 days before")
}

test "a season is refused just if the model can't make a reported catch" (draw: Draw) {
  world = draw.as_reported()
  for at, entry in world.fished {
    for run in 0..world.runs.size {
      reported = entry.caught[run] else continue
      if world.swim(run, true, Calendar()).hauls[at] == reported * million { continue }
      _ = world.to_file().to_season() catch e {
        expect e.message.contains("'priority {entry.rank}' on {june(entry.day)}: it caught")
        return
      }

      panic("an impossible catch was accepted")
    }
  }

  _ = world.to_season()
}

test "counts replace both forecasts, whether higher or lower" {
  run = parse(with_counts(under_way(4), [1500, 7])).runs[0]
  expect run.cautious == [1500, 7, 1000, 500] and run.expected == [1500, 7, 2000, 1000]
}

test "counts have to be before today, and within the forecast" {
  expect verdict(with_counts(under_way(5), [1, 2, 3, 4])) == "accepted"
  expect verdict(with_counts(under_way(4), [1, 2, 3, 4]))
    == "run 'Sockeye': it has counts from 2027-06-01 to 2027-06-04, "
      + "but they must end before today, 2027-06-04"
  expect verdict(with_counts(under_way(9), [1, 2, 3, 4, 5]))
    == "run 'Sockeye': it has 5 counts from 2027-06-01, but its forecast has 4 days"
  expect verdict(with_counts(small_season, [1, 2]))
    == "run 'Sockeye': it has counts from 2027-06-01 to 2027-06-02, but the season has no today"
  expect verdict(with_counts(small_season, [])) == "accepted"
  expect verdict(with_counts(under_way(5), [1_000_000_000_000]))
    == "run 'Sockeye': more than a trillion fish"
}

test "a reported catch is judged by the count" {
  expect verdict(with_counts(under_way(3, market_day), [0, 99])).contains("only 99 passed")
  expect verdict(with_counts(under_way(3, market_day.replace("100", "3000")), [0, 3000]))
    == "accepted"
}

test "an announced day is listed once and within its dates, even if it's past" {
  source = each("{small_season}", under_way(20))
  expect verdict(announcing(source, "Market", [9, 1])) == "accepted"
  expect verdict(announcing(source, "Market", [3, 1, 3]))
    == "priority 'Market': the announced day 2027-06-03 is listed twice"
  expect verdict(announcing(source, "Market", [10]))
    == "priority 'Market': the announced day 2027-06-10 is outside its dates, "
      + "2027-06-01 to 2027-06-09"
  expect verdict(announcing(source.replace(`m": "2027-06-01`, `m": "2027-06-02`), "Market", [1]))
    .contains("2027-06-01 is outside its dates")
}
