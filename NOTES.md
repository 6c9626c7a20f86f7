# Notes

## Open questions
- **Should the goals allow for a run that comes early or late?** For now they don't, and nothing
  warns of it. If the example's Spring Chinook come three days late, 268 spawn against a goal of 275.
  The alternative is to keep each goal over a few days either way, which would close more days.
- **Should the advice for a low run protect the higher priorities too?** For now it protects only the
  goal. It can say to withdraw "none" while a market downstream leaves a ceremony short. The
  alternative is a row for each priority.
- **Should a run that no priority's dates overlap be refused, or warned of?** For now it's neither.
  A wrong year in the weak run's `first_day` gives a plan that fishes straight through the real run,
  and shows none of it caught.
- **Should a priority avoid the weak run whenever it can, however many days that takes?** For now few
  days count too. It may take one day that catches ten of the weak run, within its goal, over two
  days that catch none.
- **Should a day be opened for less than a fish?** For now it is, if the priority wants more. The
  calendar shows "(0)", and that day may take many fish of another run from the lower priorities.
- **Should any fishing go ahead on a run that misses its goal even unfished?** For now, none does:
  no opening may take any of that run, even for the first priority. The cautious forecast decides
  whether it misses, and its fish are then left alone under both, even if the expected one has some
  to spare. Fishing that avoids it is still proposed. A council that allows a small ceremonial take
  has to enter a lower goal.
- **Which forecast must meet a priority?** For now the cautious one, so that a lower priority never
  fishes on the hope of a good year. In an expected year the catch is larger than was asked for.
- **Can two priorities be equal?** For now they can't. The order of the list decides.
- **May a higher priority be asked to fish other days, or more of them, for a lower one's sake?** For
  now only if the lower one and all above it then get all that they want. It isn't moved for a
  partial gain, or for a priority that wants as many as can be spared. So one that could be given
  200 of its 201 fish may get none.
- **Must fish be whole on every day?** For now they're whole in all that's printed, and are followed
  upstream in millionths. Rounding each day would make a 3% catch from seven fish either nothing or
  14%, and the weak run is the one with such days. Each priority's catch is rounded down, so five
  that each take 0.9 of the weak run show as 0 caught and 5 lost. Its spawners aren't overstated.

## Rules that must always hold
1. Every fish is accounted for. For each run, the whole fish arriving equal those caught, lost or
   reaching the spawning grounds.
2. No opening takes a run below its spawning goal under the cautious forecast, or takes any fish
   from a run that's below it already, under either forecast.
3. A lower priority never takes a fish that a higher one needs, even if it fishes downstream and
   meets the fish first.
4. Nobody is sent fishing outside their dates, and the same gear isn't counted twice in one reach on
   one day.
5. When runs come in low, the lowest priority gives up its days first, and withdrawing an opening
   never leaves fewer spawners.

## Other rules
- Where two priorities fish one reach on one day, the higher one's gear meets the fish first.
- A priority's days are chosen one at a time, by a score that favors both few days and little use of
  what the runs and the other priorities can spare. Neither is always the least possible. Among
  equal days the earliest is opened.
- A day on which a priority would catch none of its run under the cautious forecast isn't opened.
- The goals and the higher priorities' catches are protected under the expected forecast too.
- Only a priority's catch of its own run counts toward what it wants, and only that is protected.
- A priority with no `wanted` needs all that it catches, so no lower one may reduce it.
- In ordering the withdrawals, the run nearest its goal is the one with the fewest cautious spawners
  as a share of it, and a run with a goal of 0 plays no part. Where days save the same of that run,
  within 0.01%, the next nearest decides. Among equal days the latest is withdrawn first.
- A dash among the withdrawals is about the cautious forecast. That opening may still catch some of
  the run in an expected year.
- A closed day with fish to catch under the cautious forecast is counted under each reason that
  closes it.
- Names can't be blank, hold control characters, or differ only in case. A reference to a name has
  to match it exactly.
- A priority is refused if its run leaves the river below its reach.
- A season that leaves a priority short, or a run below its goal unfished, still exits with 0.
