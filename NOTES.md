# Notes

## Rules that must always hold
1. Every fish is accounted for. For each run, the whole fish arriving equal those caught, lost or
   reaching the spawning grounds.
2. Counting what's been fished, no opening takes a run below its spawning goal under the cautious
   forecast, or takes any fish from a run that's below it already, under either forecast.
3. A lower priority's openings never take a fish that a higher one still needs, even if it fishes
   downstream and meets the fish first. What it has already caught is gone.
4. Nobody is sent fishing outside their dates, and the same gear isn't counted twice in one reach on
   one day.
5. The plan never changes the past. Nothing before `today` is opened or withdrawn, and each run's
   account includes every reported catch exactly, under both forecasts.
6. When runs come in low, the lowest priority gives up its days first, and withdrawing an opening never
   leaves fewer spawners. A priority's low-run cell closes only lower priorities' days, and the fewest
   that give it its `wanted`, or else the whole fish that it would catch with no lower opening.
7. A run with no warning meets its goal under the cautious forecast, even if its uncounted days come up
   to three days early or late, or else if its excess count is taken off its last days.
8. Avoiding the weak run never leaves that priority, or a higher one, with less of what it wants.
9. An announced day from `today` on is never traded for a better one. It's closed only for rules 2 to 4
   and 10, which come first even for a higher priority with no `wanted`. It then gets a warning, whose
   reason is true of the printed plan.
10. A priority gets at least as many whole cautious fish, up to its `wanted`, as if those below it had
    announced nothing. If the plan with nothing announced opens every announced day from `today` on,
    announcing them leaves its calendar as it is.
11. A priority that its fished and announced days meet in the finished plan gets no other days.

## Other rules
### The season file
- Names can't be blank, hold control characters, or differ only in case. A reference to a name has to
  match it exactly.
- A priority is refused if its run leaves the river below its reach.
- An empty `fished` or `counted` needs no `today`, and counts may stop short of yesterday. The forecasts
  as written are checked even on counted days.
- A reported catch may be of a run for which the gear's rate is 0. One of 0 is always accepted. Of
  several that are too large, the message names the one that the fish met first.

### Following the fish
- Where two priorities fish one reach on one day, the higher one's gear meets the fish first.
- Fish are followed upstream in millionths. Each priority's catch is rounded down by itself, so five
  that each take 0.9 of a fish show as 0 caught and 5 lost.
- In the low-run tables and the warnings on timing and high counts, a reported catch stays on its date,
  and takes at most the fish that pass.

### Choosing days
- Only a priority's catch of its own run is protected. One with no `wanted` needs all of that catch.
- A priority's days are chosen one at a time, by a score that favors both few days and little use of
  what the runs and the other priorities can spare. Neither is always the least possible. Among equal
  days the earliest is opened.
- A day on which a priority would catch none of its run under the cautious forecast isn't opened, unless
  it's announced. One on which it would catch less than a fish may be, and can show as "(0)".
- A run with a goal of 0 is never the weak run, and among equals it's the first listed. Even part of a
  fish counts as catching it, but a priority's fished days aren't judged.
- Higher priorities' days aren't moved for a partial gain, or for a priority with no `wanted`, though
  one whose `to` is before `today` needn't be met. Nor are they moved at the cost of a priority that its
  fished and announced days meet, or if a closed announced day would be left with no reason.

### Announced days
- The plan with nothing announced stands for the priorities above the first that announces a day which
  it doesn't open, until that one or a lower one needs room. That comes before avoiding the weak run and
  sparing an announced day's fish.
- An announced day gives way only if no days are found around it, even on the weak run, that leave each
  higher priority its announced days and as many whole fish as it had, up to its `wanted`. One that's
  short must also get all that it could beside the new days of those above it, none of it lessened by a
  lower one. So if making room frees a day that it can use, it takes that day, and the announced one
  closes. A later announced day that still fits is kept.

### What's printed
- Warnings of runs below their goals unfished come first, then those on dates, then those on timing,
  then those on counts, each kind in the runs' order. A run below its goal unfished gets none on timing
  or a high count. Last comes one for each closed announced day, by priority and date. Its one reason is
  never a lower priority's day, or one of its own that wasn't announced.
- The warning on dates is for a run that has priorities in the reaches that it swims, when none has
  within its dates a day of the forecast, moved on by the travel days. Days with no fish count, as do
  days before `today` and gear with a rate of 0. A forecast with no days meets nobody's dates.
- The warning on timing names the move with the fewest whole spawners, among equals the smallest, and
  then the early one. The days that move join any counted fish that they land on.
- The warning on a high count names the whole excess, even if the uncounted days have fewer fish.
- The calendar carries parts of a fish on to a priority's next day, starting with its fished days, so
  that all its days add up to its expected catch.
- A short priority's closed day from `today` on is counted under each reason that closes it, if it has
  fish to catch under the cautious forecast.
- In ordering the withdrawals, the run nearest its goal is the one with the fewest cautious spawners as
  a share of it, and a run with a goal of 0 plays no part. Where days save the same of that run, within
  0.01%, the next nearest decides. Among equal days the latest is withdrawn first.
- An opening with a dash among the withdrawals may still catch some of that run in an expected year.
