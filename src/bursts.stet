// What came of each burst: whether a judge saw it, and whether it was warned.
import ./race { Footfall, Race, is_seen_running }
import ./track { Judge }
import ./watchers { Exposure, exposure }

// A burst that was in sight but isn't warned was seen by a judge who had already given a warning.
pub data Burst { footfall: Footfall, exposure: Exposure, is_warned: Bool }

// The footfall at this position in the record, if it was a burst.
pub fn burst(race: Race, index: Size) -> Burst? {
  require index < race.footfalls.size
  claim never panics
  claim (result is not none) == race.footfalls[index].stride.is_burst()
  claim if result is some(found) { is_true_account(found, race, index) }

  footfall = race.footfalls[index]
  if not footfall.stride.is_burst() { return none }
  Burst {
    footfall,
    exposure: exposure(race.field, footfall.at, footfall.time),
    is_warned: race.warnings.any(warning => warning.footfall == index),
  }
}

// Whether this tells of the burst at `index` in the record just as the judges dealt with it.
pub spec fn is_true_account(found: Burst, race: Race, index: Int) -> Bool {
  race.footfalls.get(index) == some(found.footfall)
    and found.footfall.stride.is_burst()
    and found.exposure == exposure(race.field, found.footfall.at, found.footfall.time)
    and every judge: Judge {
      (found.exposure == :in_sight(judge)) == is_seen_running(race.field, found.footfall, judge)
        and (found.exposure == :in_sight(judge) and found.is_warned)
          == any warning in race.warnings { warning.judge == judge and warning.footfall == index }
        and if found.exposure == :in_sight(judge) and not found.is_warned {
          any warning in race.warnings { warning.judge == judge and warning.footfall < index }
        }
    }
    and (found.exposure is :in_sight(_) or not found.is_warned)
}

// The latest burst after this time that was warned, or else just the latest.
pub fn newsworthy_burst(race: Race, since: Duration) -> Burst? {
  if race.warnings.last() is some(warning) and race.footfalls[warning.footfall].time > since {
    return burst(race, warning.footfall)
  }

  latest = try race.footfalls.find_last_where(footfall => footfall.stride.is_burst())
  if race.footfalls[latest].time > since { burst(race, latest) } else { none }
}

pub fn Burst.verdict(self) -> Text {
  match @exposure {
    :blind_spot => "nobody was looking"
    :screened(_, rival) => "hidden by {rival.title}"
    :in_sight(judge) if @is_warned => "WARNED by judge {judge.number}"
    :in_sight(judge) => "seen again by judge {judge.number}"
  }
}

// Of two bursts in a word, the report tells of the graver.
pub fn Burst.gravity(self) -> Int {
  match @exposure {
    :blind_spot => 0
    :screened(_, _) => 1
    :in_sight(_) => if @is_warned { 3 } else { 2 }
  }
}
