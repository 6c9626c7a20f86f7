# Notes

## Open questions
None.

## Rules that must always hold
1. Every fish is accounted for. For each run, the whole fish arriving equal those caught, lost or
   reaching the spawning grounds.
2. Counting what's been fished, no proposed opening takes a run below its spawning goal under the
   cautious forecast, or takes any fish from a run that's below it already, under either forecast.
3. A lower priority's proposed openings never take a fish that a higher one still needs, even if it
   fishes downstream and meets the fish first. What it has already caught is gone.
4. Nobody is sent fishing outside their dates, and the same gear isn't counted twice in one reach on
   one day.
5. When runs come in low, the lowest priority gives up its days first, and withdrawing an opening
   never leaves fewer spawners.
6. Withdrawing what a priority's low-run cell says gives it its target, no fewer would, and only
   lower priorities lose days. Its target is the whole fish that it would catch with every lower
   opening withdrawn, or its `wanted` if that's less.
7. A run with no warning meets its goal under the cautious forecast, even if its uncounted days come
   up to three days early or late.
8. Avoiding the weak run never leaves that priority, or a higher one, with less of what it wants.
9. The plan never changes the past. Nothing before `today` is opened or withdrawn, and each run's
   account includes every reported catch exactly, under both forecasts.
10. An announced day from `today` on is never traded away just because another day would be better.
    It's closed only for rules 2 to 4 and 13, and never without a warning. Those come first, even for
    a higher priority with no `wanted`.
11. A priority that its fished and announced days already meet gets no other days.
12. A run with no warning meets its goal under the cautious forecast, even once its excess count is
    taken off its last days.
13. A priority gets at least as many whole cautious fish, up to its `wanted`, as if those below it had
    announced nothing.
14. The reason given for closing an announced day is true of the plan that's printed.
15. If the plan with nothing announced opens every announced day from `today` on, announcing them
    leaves its calendar as it is.

## Other rules
- "Unfished" means with the days already fished, and no others.
- Where two priorities fish one reach on one day, the higher one's gear meets the fish first.
- A priority's days are chosen one at a time, by a score that favors both few days and little use of
  what the runs and the other priorities can spare. Neither is always the least possible. Among
  equal days the earliest is opened.
- If those days catch any of the weak run, even part of a fish under one forecast, the priority
  chooses again among the days that catch none. It takes those if they give it all its `wanted`,
  however many that takes, and even if that leaves a lower priority short. Its fished and announced
  days aren't judged.
- When days are moved so that all are met, each priority still avoids the weak run if it can. If that
  leaves one short, the move is tried again with none of them avoiding it.
- The weak run is the one whose whole cautious spawners, unfished, are the smallest share of its
  goal. Goals of 0 play no part, and among equals it's the first listed.
- A day on which a priority would catch none of its run under the cautious forecast isn't opened,
  unless it's announced. One on which it would catch less than a fish may be, and can show as "(0)".
- A run that misses its goal unfished under the cautious forecast is left alone, even by the first
  priority. A council that allows a small ceremonial take has to enter a lower goal.
- A priority is met only if the cautious forecast meets it.
- No two priorities are equal. The order of the list decides.
- A higher priority's days are moved only if the lower one and all above it then get all that they
  want. They aren't moved for a partial gain, or for a priority with no `wanted`. A priority whose
  `to` is before `today` needn't be met.
- Where announced days can't all be opened, the higher priority's are kept first, and then the
  earlier. A later one that still fits is kept. That goes for two that announce the same gear, too.
- A lower priority's announced day gives way only if no days are found around it that leave each
  higher one its announced days and as many whole fish as it had, up to its `wanted`. One that's short
  must also get all that it could beside the new days of those above it, none of it lessened by a lower
  one. So if making room frees a day that it can use, it takes that day, and the announced one closes.
- The plan with nothing announced stands for the priorities above the first that announces a day which
  it doesn't open, until that one or a lower one needs room. That comes before avoiding the weak run
  and sparing an announced day's fish.
- To keep an announced day open, a higher priority may be put on the weak run, but not just to spare
  that day's fish.
- Days aren't moved to meet a priority if a closed announced day would then be left with no reason.
- Whether its announced days meet a priority goes by what they catch in the finished plan. So it may
  get other days if a higher priority, or another's announced day, takes some of their fish first.
  Days aren't moved at the cost of one that its fished and announced days meet.
- Fish are whole only as printed, and are followed upstream in millionths. Each priority's catch is
  rounded down, so five that each take 0.9 of a fish show as 0 caught and 5 lost.
- The goals and the higher priorities' catches are protected under the expected forecast too.
- Only a priority's catch of its own run counts toward what it wants, and only that is protected.
- A priority with no `wanted` needs all that it catches, so no lower one may reduce it.
- In ordering the withdrawals, the run nearest its goal is the one with the fewest cautious spawners
  as a share of it, and a run with a goal of 0 plays no part. Where days save the same of that run,
  within 0.01%, the next nearest decides. Among equal days the latest is withdrawn first.
- A dash among the withdrawals is about the cautious forecast. That opening may still catch some of
  the run in an expected year. It goes by the fish at the mouth, so an opening doesn't get one merely
  because a fished day below it took them all.
- A closed day with fish to catch under the cautious forecast is counted under each reason that
  closes it. Days before `today` aren't counted.
- The calendar carries parts of a fish on to a priority's next day, starting with its fished days, so
  that all its days add up to its expected catch.
- An empty `fished` or `counted` needs no `today`. Counts may stop short of yesterday, and the
  forecasts stand for the days after them. The forecasts as written are checked even on counted days.
- A reported catch may be of a run for which the gear's rate is 0. One of 0 is always accepted. Of
  several that are too large, the message names the one that the fish met first.
- Names can't be blank, hold control characters, or differ only in case. A reference to a name has
  to match it exactly.
- A priority is refused if its run leaves the river below its reach.
- A run's `first_day` is warned of if there are priorities in the reaches that it swims, but none
  has within its dates a day of the forecast, moved on by the travel days. Days with a count of 0
  count, as do days before `today` and gear with a rate of 0. A forecast with no days meets
  nobody's dates.
- A run's timing is warned of if it would miss its goal 1, 2 or 3 days early or late, unless it
  misses it unfished. The warning names the move with the fewest whole spawners, among equals the
  smallest, and then the early one. Only uncounted days move, and they join any counted fish that
  they land on.
- In the low-run tables and the warnings on timing and high counts, a reported catch stays on its
  date, and takes at most the fish that pass.
- A warning on a high count names the whole excess, even if the uncounted days have fewer fish.
- Warnings of runs below their goals unfished come first, then those on dates, then those on timing,
  then those on counts, each kind in the runs' order. The last three kinds change no opening.
  After them comes one for each announced day that's closed, by priority and date, with one reason.
  That reason is never a lower priority's day, or one of its own that wasn't announced.
- A season that leaves a priority short, or has any warning, still exits with 0.
