# Notes

## Open questions
- **Should any fishing go ahead on a run that misses its goal even unfished?** For now, none does:
  no opening may take any of that run, even for the first priority. Fishing that avoids it is still
  proposed. A council that allows a small ceremonial take has to enter a lower goal.
- **Which forecast must meet a priority?** For now the cautious one, so that a lower priority never
  fishes on the hope of a good year. In an expected year the catch is larger than was asked for.
- **Can two priorities be equal?** For now they can't. The order of the list decides.
- **Must fish be whole on every day?** For now they're whole in all that's printed, and are followed
  upstream in millionths. Rounding each day would make a 3% catch from seven fish either nothing or
  14%, and the weak run is the one with such days.

## Rules that must always hold
1. Every fish is accounted for. For each run, the whole fish arriving equal those caught, lost or
   reaching the spawning grounds.
2. No opening takes a run below its spawning goal under the cautious forecast, or takes any fish
   from a run that's below it already.
3. A lower priority never takes a fish that a higher one needs, even if it fishes downstream and
   meets the fish first.
4. Nobody is sent fishing outside their dates, and the same gear isn't counted twice in one reach on
   one day.
5. When runs come in low, the lowest priority gives up its days first, and withdrawing an opening
   never leaves fewer spawners.

## Other rules
