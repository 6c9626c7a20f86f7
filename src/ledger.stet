// A run's account for the season, in whole fish.
import ./amounts { one_fish, whole_fish }
import ./river
import ./season { Calendar, Forecast, Run, Season }

pub data Ledger {
  arriving: Int,
  caught: List<Int>,  // by rank
  lost: Int,
  spawning: Int,
}

pub fn ledger(season: Season, run: Run, forecast: Forecast, calendar: Calendar) -> Ledger {
  claim result.arriving == match forecast {
    :cautious => run.cautious.sum()
    :expected => run.expected.sum()
  }

  claim result.arriving == result.caught.sum() + result.lost + result.spawning
  claim result.spawning == river.spawners(run, run.arrivals(forecast), calendar) / one_fish
  claim result.caught.size == season.priorities.size and every rank, fish in result.caught {
    fish == river.run_catch(run, run.arrivals(forecast), calendar, rank) / one_fish
  }

  claim result.lost >= 0 and result.spawning >= 0 and every fish in result.caught { fish >= 0 }

  in_whole_fish(river.follow_run(season, run, run.arrivals(forecast), calendar))
}

// Catches and spawners are rounded down, so that neither is promised a fish that isn't all there.
// The parts that are left over add up to whole fish, which count as lost.
fn in_whole_fish(fates: river.Fates) -> Ledger {
  proved require fates.arriving % one_fish == 0
  claim result.arriving * one_fish == fates.arriving
  claim result.arriving == result.caught.sum() + result.lost + result.spawning
  claim result.spawning == whole_fish(fates.spawning)
  claim result.caught == fates.caught.map(amount => whole_fish(amount))

  var caught = List<Int>(), lost = fates.lost + fates.spawning % one_fish
  for rank, amount in fates.caught {
    invariant caught.sum() * one_fish + lost
      == fates.caught[..rank].sum() + fates.lost + fates.spawning % one_fish

    caught.push(whole_fish(amount))
    lost += amount % one_fish
  }

  Ledger {
    arriving: whole_fish(fates.arriving),
    caught,
    lost: whole_fish(lost),
    spawning: whole_fish(fates.spawning),
  }
}
