// Seasons that the tests share.
import time { Date }
import ./season { Calendar, Opening }

// The sums for this one can be done by hand. Chinook are weak, and come early.
pub const small_season = """
  \{
    "reaches": [
      \{"name": "Mouth", "travel_days": 0},
      \{"name": "Falls", "travel_days": 2, "loss": 0.1}
    ],
    "runs": [
      \{"name": "Sockeye", "goal": 1000, "first_day": "2027-06-01",
        "expected": [1000, 2000, 2000, 1000], "cautious": [500, 1000, 1000, 500]},
      \{"name": "Chinook", "goal": 120, "first_day": "2027-06-01",
        "expected": [200, 100, 20], "cautious": [100, 40, 10]}
    ],
    "gear": [
      \{"name": "dip net", "catch_rates": \{"Sockeye": 0.2, "Chinook": 0}},
      \{"name": "gillnet", "catch_rates": \{"Sockeye": 0.5, "Chinook": 0.5}}
    ],
    "priorities": [
      \{"name": "Ceremony", "reach": "Falls", "gear": "dip net", "run": "Sockeye",
        "wanted": 150, "from": "2027-06-01", "to": "2027-06-10"},
      \{"name": "Market", "reach": "Mouth", "gear": "gillnet", "run": "Sockeye",
        "from": "2027-06-01", "to": "2027-06-09"}
    ]
  }
  """

// Two priorities share one net. Its large days, June 1 and 3, are the ones with Chinook.
pub const one_net = """
  \{
    "reaches": [\{"name": "Mouth", "travel_days": 0}],
    "runs": [
      \{"name": "Sockeye", "goal": 2700, "first_day": "2027-06-01",
        "expected": [1000, 500, 1000, 500], "cautious": [1000, 500, 1000, 500]},
      \{"name": "Chinook", "goal": 990, "first_day": "2027-06-01",
        "expected": [2, 0, 1, 0, 997], "cautious": [2, 0, 1, 0, 997]}
    ],
    "gear": [\{"name": "net", "catch_rates": \{"Sockeye": 0.1, "Chinook": 0.1}}],
    "priorities": [
      \{"name": "Elders", "reach": "Mouth", "gear": "net", "run": "Sockeye",
        "wanted": 150, "from": "2027-06-01", "to": "2027-06-03"},
      \{"name": "Market", "reach": "Mouth", "gear": "net", "run": "Sockeye",
        "wanted": 100, "from": "2027-06-02", "to": "2027-06-04"}
    ]
  }
  """

// No Chinook would spawn, so catching them costs no spawners.
pub fn doomed_chinook() -> Text {
  small_season.replace(`"goal": 120`, `"goal": 120, "final_loss": 1`)
}

// The Chinook miss their goal under the cautious forecast, and have fish to spare under the
// expected one. June 2 and 3 have Chinook only under the expected one.
pub fn chinook_that_may_recover() -> Text { small_season.replace("[100, 40, 10]", "[100, 0, 0]") }

// The small season, on a day in June and with the given entries for its fished days.
pub fn under_way(today: Int, fished: Str = "") -> Text {
  fields = "\"today\": \"{june(today)}\", \"fished\": [{fished}], "
  small_season.replace(`"reaches"`, fields + `"reaches"`)
}

// Gives the small season's runs other goals.
pub fn with_goals(source: Str, sockeye: Int, chinook: Int) -> Text {
  source
    .replace(`"Sockeye", "goal": 1000`, "\"Sockeye\", \"goal\": {sockeye}")
    .replace(`"Chinook", "goal": 120`, "\"Chinook\", \"goal\": {chinook}")
}

// Gives the small season's Sockeye their counts.
pub fn with_counts(source: Str, counts: [Int]) -> Text {
  source.replace(`"goal": 1000`, "\"goal\": 1000, \"counted\": {counts}")
}

// Gives the named priority its announced days in June.
pub fn announcing(source: Str, priority: Str, days: [Int]) -> Text {
  name = "\"name\": \"{priority}\""
  dates = days.map(day => "\"{june(day)}\"").join(", ")
  source.replace(name, "{name}, \"announced\": [{dates}]")
}

// Every test numbers its days this way, so June 1 is day 1.
pub fn june(day: Int) -> Date { Date.of(2027, 6, day) else panic("June has that day") }

const may_31 = june(1).day_number() - 1

pub fn opening(rank: Size, day: Int) -> Opening { Opening { rank, day: may_31 + day } }

pub fn day_in_june(open: Opening) -> Int { open.day - may_31 }

pub fn with_opening(calendar: Calendar, added: Opening) -> Calendar {
  Set.of(calendar.keys() + [added])
}
