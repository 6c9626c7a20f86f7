{
  "today": "2027-06-25",
  "reaches": [
    {"name": "Estuary", "travel_days": 0},
    {"name": "Canyon", "travel_days": 2, "loss": 0.02},
    {"name": "Falls", "travel_days": 3, "loss": 0.04}
  ],
  "runs": [
    {
      "name": "Sockeye", "goal": 14000, "final_loss": 0.03, "first_day": "2027-06-14",
      "expected": [276, 440, 670, 971, 1338, 1756, 2192, 2606, 2949, 3175, 3255,
                   3175, 2949, 2606, 2192, 1756, 1338, 971, 670, 440, 276],
      "cautious": [207, 330, 502, 728, 1003, 1317, 1644, 1954, 2211, 2381, 2441,
                   2381, 2211, 1954, 1644, 1317, 1003, 728, 502, 330, 207],
      "counted": [190, 310, 470, 700, 950, 1240, 1580, 1870, 2100, 2260, 2300]
    },
    {
      "name": "Summer Chinook", "goal": 2200, "last_reach": "Canyon", "first_day": "2027-06-16",
      "expected": [37, 56, 82, 115, 156, 202, 252, 301, 347, 383, 407,
                   415, 407, 383, 347, 301, 252, 202, 156, 115, 82],
      "cautious": [29, 44, 65, 92, 124, 161, 201, 240, 277, 306, 325,
                   332, 325, 306, 277, 240, 201, 161, 124, 92, 65]
    },
    {
      "name": "Spring Chinook", "goal": 275, "first_day": "2027-06-10",
      "expected": [13, 18, 23, 29, 35, 39, 42, 43, 42, 39, 35,
                   29, 23, 18, 13, 9, 6, 4],
      "cautious": [9, 12, 16, 20, 24, 27, 29, 30, 29, 27, 24,
                   20, 16, 12, 9, 6, 4, 2],
      "counted": [10, 12, 18, 21, 24, 29, 28, 31, 30, 26, 25, 19, 17, 12, 10]
    }
  ],
  "gear": [
    {"name": "dip net", "catch_rates": {"Sockeye": 0.08, "Summer Chinook": 0.03, "Spring Chinook": 0.02}},
    {"name": "set net", "catch_rates": {"Sockeye": 0.1, "Summer Chinook": 0.25, "Spring Chinook": 0.2}},
    {"name": "drift net", "catch_rates": {"Sockeye": 0.4, "Summer Chinook": 0.3, "Spring Chinook": 0.3}}
  ],
  "priorities": [
    {"name": "Ceremony", "reach": "Falls", "gear": "dip net", "run": "Sockeye", "wanted": 250,
     "from": "2027-06-19", "to": "2027-06-27"},
    {"name": "Elders", "reach": "Canyon", "gear": "set net", "run": "Summer Chinook", "wanted": 250,
     "from": "2027-06-15", "to": "2027-07-10"},
    {"name": "Market", "reach": "Estuary", "gear": "drift net", "run": "Sockeye", "wanted": 6000,
     "from": "2027-06-14", "to": "2027-07-04"}
  ],
  "fished": [
    {"priority": "Market", "date": "2027-06-23", "caught": {"Sockeye": 1010, "Spring Chinook": 4}},
    {"priority": "Market", "date": "2027-06-24", "caught": {"Sockeye": 880}},
    {"priority": "Ceremony", "date": "2027-06-24"}
  ]
}
