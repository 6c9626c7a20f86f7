# Reviews
The first review's four bugs have since been mended, and its first question is settled. The second
review's first gap now has a warning.

## 2027-01-08, at 513668b
**Tried,** with the built program and a separate model of the river:
- 120,000 small drawn seasons, most with announced days and some under way. None panicked or broke a
  goal. In half of them I also tried every calendar that could have kept a closed day, where there were
  at most 1,024, and announced the whole plan, which never changed it.
- Seasons of 30 to 365 days, planned again with their first weeks announced, or with the whole plan
  announced and lower forecasts.
- Bad, repeated and far-off dates, repeated fields, odd names, rates of 0 and 1, a file cut short or
  doubled, a link, a full disk, and a plan piped back in. All were handled well.

### Bugs, worst first
Each input is this season, with the changes given. Dates are in June 2027, `expected` equals
`cautious`, and priorities are listed from the highest down. They fish for Sockeye at the Mouth with
the net, unless it says otherwise.

    {"reaches": [{"name": "Mouth", "travel_days": 0}],
     "runs": [{"name": "Sockeye", "goal": 1000, "first_day": "2027-06-10",
               "expected": [1000, 1000, 1000], "cautious": [1000, 1000, 1000]}],
     "gear": [{"name": "net", "catch_rates": {"Sockeye": 0.1}}],
     "priorities": [
       {"name": "Ceremony", "reach": "Mouth", "gear": "net", "run": "Sockeye", "wanted": 100,
        "from": "2027-06-10", "to": "2027-06-11"},
       {"name": "Elders", "reach": "Mouth", "gear": "net", "run": "Sockeye", "wanted": 150,
        "from": "2027-06-11", "to": "2027-06-11"},
       {"name": "Market", "reach": "Mouth", "gear": "net", "run": "Sockeye", "wanted": 100,
        "from": "2027-06-10", "to": "2027-06-10", "announced": ["2027-06-10"]}]}

**1. An announced day is closed though nobody gains by it.** The ticket and rule 10 of NOTES.md say
that one is never traded away because another day would be better. README.md says that one gives way
only for fish that a higher priority "can't get on other days".
- Input: forecast `[300, 800]`, goal 700. Ceremony wants 25 on the 10th to 11th. Elders want 100 on the
  10th. Market wants 25 on the 10th to 11th, and has announced the 10th.
  - Right: Market keeps the 10th and Ceremony is met on the 11th, as happens if Elders are left out of
    the file. Closing it would be fair only if Elders got the day.
  - Got: Market's 10th "is closed while Ceremony fishes the same gear there". Ceremony gets the 10th,
    Market the 11th, and Elders nothing.
- Input, with no news: forecast `[1000, 500]`, goal 500, and gear net 0.5, seine 0.5 and dip 0.1. On the
  10th to 11th, Ceremony (net) wants 30, Elders (seine) have no `wanted`, and Market (dip) wants 225.
  With nothing announced, the plan opens the 10th for Elders and Market, and the 11th for all three.
  Now announce the 10th for those two.
  - Right: both days stay. That first plan meets Ceremony and the goal, and gives Elders 625 and
    Market 62.
  - Got: Market's 10th "is closed for the Sockeye spawning goal". Ceremony moves to the 10th, Elders
    fall to 500, and Market to 0.
- It isn't only tiny seasons. I announced the first weeks of the program's own plan for 400 drawn
  seasons of 30 or 60 days, a week more each time, with no news. Days were closed in 40. In 17, a day
  was closed although no higher priority got more of what it wants than in the first plan.

**2. A lower priority's announced day takes all of a higher one's catch, with no warning.**
- Input: the season above, as it stands.
- Right: Ceremony on the 10th and Elders on the 11th, as without the announcement, and a warning that
  Market's day is closed. SPEC.md says that the council's priorities hold, and README.md that an
  announced day is closed "if it would cost a higher priority fish that it needs and can't get on
  other days".
- Got: Market keeps the 10th and Ceremony takes the 11th, so Elders fall from 100 fish to 0. The only
  reason given is "1 day closed while Ceremony fishes the same gear there".

**3. A higher priority moves onto the fish of an announced day, so one that was met gets more days.**
- Input: add a reach Falls with `travel_days` 0, and drop Market. On the 10th to 12th, Ceremony wants
  100, and Elders want 100 at Falls and have announced the 11th.
- Right: Ceremony on the 10th and Elders on the 11th, with 100 each. That's the program's own plan
  with nothing announced. The ticket says that other days are chosen around announced ones, and that
  a priority that they meet gets no others. NOTES.md allows more days if a higher priority takes the
  fish first, but also says that the earliest of equal days is opened, and Ceremony has two as good.
- Got: Ceremony moves to the 11th, which cuts Elders' day to 90. Elders get the 10th too, and take 190.

**4. The warning for a closed day can name an opening that doesn't exist.**
- Input: forecast `[300, 0, 500, 300, 1000]`, goal 1280, the net at 0.5, and no Market. On the 10th to
  14th, Ceremony wants 410 and has announced the 13th, and Elders want 100 and have announced the 12th.
- Right: a reason that's true of the printed plan, such as the Sockeye goal. Staff pass it on to
  families.
- Got: "2027-06-12 was announced for Elders, but is closed while Ceremony fishes the same gear there."
  The calendar has Ceremony on the 13th and 14th, and nobody on the 12th.

### For the owner to decide
README.md or NOTES.md names each of these, and each could hurt.
- **A higher priority with no `wanted` can close every announced day below it.** With two days of
  fish, a goal of 0 and one net, such a Ceremony closed both of Market's. The ticket names no exception.
  This is the open question in NOTES.md.
- **A past announced day that isn't in `fished` counts as not fished, with no warning.** The ticket
  asks for that, but a forgotten entry spends the same spare fish twice. With `[1000, 1000]`, a goal of
  1,900, the 10th announced and `today` the 11th, it opens the 11th. If the 10th was fished, 1,800 spawn.
- **A `first_day` that's a little wrong goes unnoticed.** With the example's Spring Chinook on 06-01
  for 06-10, there's no warning at all, and that calendar leaves the real run just under its goal.
- **Bad news is slow to plan in a large season.** test/large.py's ordinary year, with its whole plan
  announced, took 1 s. With the strong runs' cautious forecasts 5% lower it took 88 s, with four plans
  running at once. Seasons of 90 to 150 days took up to 20 s, against 0.1 s with nothing announced.

## 2027-01-08, at 805061a
The review above is mostly of announced days, so this one is of seasons without them. **It found no
new bug.** The code hasn't changed, so the four above still stand.

**Tried,** with the built program:
- 60,000 small drawn seasons, half of them under way, against a separate model of the river. No plan
  broke a goal or a priority, and no short priority had a better set of days beside the higher ones'.
- 1,000 seasons of 30 to 90 days, each followed as planned and planned again on up to six later dates.
- 1,000 seasons with counts and reported catches, with their tables and warnings checked by
  test/large.py's model. All agreed.
- 20,000 seasons with up to a trillion fish, and shares of 0.000001 and 0.999999. None panicked.
- 35 searches that were cut short. A random search of mine beat five of them, by 6% at most.
- 108 large seasons, up to a year with 12 runs, 20 reaches and 100 priorities. The slowest took 11 s.
- A byte order mark, CRLF, UTF-16, exponents, nulls, a misspelled field and a run given twice in
  `caught`. Each was accepted or refused sensibly.

### For the owner to decide, worst first
README.md or NOTES.md allows each of these, but each could hurt. The inputs are changes to the first
review's season, written the same way, with only the priorities named and nothing announced.

**1. Counting an early run adds fish that don't exist, and its goal is missed with no warning.**
Counts replace the past days and the rest of the forecast stays, so the early fish are there twice.
Only low counts are warned of. Rule 7 of NOTES.md promises that a run with no warning meets its goal
"even up to three days early or late". That holds only for its uncounted days.
- Input: forecast `[0, 1000, 1000, 1000]`, goal 2900, and Ceremony wants 1000 on the 10th to 13th. The
  same 3,000 fish come a day early, so `today` is the 11th and `counted` is `[1000]`.
- Got: the 11th to 13th are all opened, with 4,000 arriving and no warning. If they're fished, 2,800
  spawn. Without the count it opens one day, which keeps the goal.
- Likewise in examples/season.json, with no `wanted` for Market and `today` the 14th. Start Spring
  Chinook's forecasts on the 8th with two days of 0, and count `[9, 12, 16, 20, 24, 27]`, which is the
  cautious run two days early. The plan shows 283 spawners and no warning. It leaves 246 of a goal of 275.
- Should high counts be warned of, where the goal would be missed if the run is only early?

**2. Planning again with no news can take all of a priority's catch.** README.md says that it doesn't
try every calendar, but here it misses its own of the day before.
- Input: forecast `[400, 900, 900, 1000]`. Ceremony wants 130 on the 10th to 13th, Elders 90 on the 10th
  to 11th, and Market 90 on the 12th. All are met, with Ceremony on the 10th and 13th. Now set `today`
  to the 11th, and enter Ceremony's 10th as fished.
- Got: Ceremony takes the 12th, the 13th goes unused, and Market falls from 90 fish to 0. Announcing
  the first plan's days prevents it.
- Of the 1,000 longer seasons, 150 met everyone at first. Four of those later left somebody short, by up
  to 981 fish, though the first plan's remaining days still met them all.
- A first plan can miss an easy calendar too. With 100 wanted by each, Ceremony on the 10th to 12th,
  Elders on the 10th to 11th and Market on the 10th, Market gets nothing and the 12th goes unused.
- Should it search harder for a calendar that meets everyone?

**3. A fished day with the wrong year takes no fish, so they're spent twice.** It would be refused with
a catch above 0, but with no `caught` it passes.
- Input: forecast `[1000, 1000]`, goal 1900, and Ceremony wants 200 on the 10th to 11th. `today` is the
  11th, and Ceremony's fished 10th is entered as 2026-06-10.
- Got: the 11th is opened with no warning, so 1,800 really spawn. With the right year it stays closed.
- Should a fished day that meets no run's forecast be warned of, as a wrong `first_day` is?

**4. Moving days for two priorities can put a third on the weak run, though it's in nobody's way.**
NOTES.md says that a move is tried again "with none of them avoiding it". It was rare in drawn seasons.
- Input: forecast `[1000, 500, 500, 200, 1000, 500, 500]`. Add Chinook from the 10th, with
  `[100, 0, 0, 10, 0, 10, 10]`, a goal of 60 and a rate of 0.1. Ceremony wants 100 on the 10th to 12th,
  Elders 150 on the 13th to 16th, and Market 50 on the 14th to 15th.
- Got: Ceremony fishes the 10th, and 12 Chinook are caught in all. With Ceremony on the 11th and 12th,
  and the others' days the same, all are still met and 2 are caught.
- Should a priority keep avoiding the weak run where that costs the others nothing?

**5. A run that's one day off can leave a higher priority short while Market fishes.** README.md says
that the warning on timing doesn't check catches.
- Input: examples/season.json's plan, with the cautious Summer Chinook a day early.
- Got: no warning of it, and Elders catch 214 of their 250. With Market closed they'd catch 257.
- Should that warning cover the priorities, as the low-run advice does?
