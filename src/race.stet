// One race and its rules. There's no clock here: the caller gives each time, counted from the gun.
import ./league { League }
import ./rhythm { StoppedTime, Stride }
import ./rivals { Field, Pace }
import ./sight
import ./track { Judge }

// One keystroke. `at` is how many steps the walker had taken, and so which character was due.
pub data Footfall { key: Char, time: Duration, at: Size, stride: Stride }

// `footfall` is the position in the race's record of the burst that the judge saw.
pub data Warning { judge: Judge, footfall: Size }

pub type Status = walking | finished | disqualified

pub const warnings_to_disqualify = 3

pub type Race {
  pub readonly passage: List<Char>,
  pub readonly field: Field,
  pub readonly league: League,
  pub readonly steps: Size = 0,
  pub readonly footfalls: List<Footfall> = [],
  pub readonly warnings: List<Warning> = [],
  pub readonly was_stopped: Bool = false,  // whether Tab or Ctrl-Z has stopped its clock
}
  claim @steps <= @passage.size and @field.distance == @passage.size
  // There's one step for each right key in the record, and no other way to move.
  claim @steps == @footfalls.count(footfall => @passage.get(footfall.at) == some(footfall.key))
  // Nothing changes a race that's over.
  claim every method {
    if (old self).status() != :walking { identical(self, old self) }
  }
  // A stop is never forgotten.
  claim every method {
    if old @was_stopped { @was_stopped }
  }
  // Each key was struck at a character of the passage, and the record never goes back in it.
  claim every i, footfall in @footfalls {
    footfall.at < @passage.size
      and footfall.at <= @steps
      and every j in 0..i { @footfalls[j].at <= footfall.at }
  }
  claim every footfall in @footfalls { footfall.time >= 0s }
  // Every warning has a recorded burst behind it, of which that judge had a clear view.
  claim every warning in @warnings {
    warning.footfall < @footfalls.size
      and is_seen_running(@field, @footfalls[warning.footfall], warning.judge)
  }
  // A judge warns at the first burst that they see.
  claim every i, footfall in @footfalls {
    every judge: Judge {
      if is_seen_running(@field, footfall, judge) {
        any warning in @warnings { warning.judge == judge and warning.footfall <= i }
      }
    }
  }
  // No two warnings are from the same judge.
  claim every i in 0..@warnings.size {
    every j in 0..i { @warnings[i].judge != @warnings[j].judge }
  }
  // Each footfall is timed from the one before, and is a burst just when it outruns the last nine,
  // even with its stopped time counted.
  claim every i, footfall in @footfalls {
    footfall.stride.gap == gap_before(@footfalls, i)
      and footfall.stride.league == @league
      and footfall.stride.is_burst()
        == rhythm.outruns(real_gap_before(@footfalls, i), gaps_before(@footfalls, i), @league)
  }

// The time from the footfall before this one, or from the gun.
pub spec fn gap_before(footfalls: [Footfall], index: Int) -> Duration {
  (footfalls.get(index)?.time else 0s) - (footfalls.get(index - 1)?.time else 0s)
}

// The same, with any time for which Tab or Ctrl-Z had stopped the clock.
pub spec fn real_gap_before(footfalls: [Footfall], index: Int) -> Duration {
  gap_before(footfalls, index) + (footfalls.get(index)?.stride.stopped else 0s)
}

// The last nine gaps between the footfalls that lead up to this one.
pub spec fn gaps_before(footfalls: [Footfall], index: Int) -> [Duration] {
  range_list(max(index - 9, 1), index).map(earlier => gap_before(footfalls, earlier))
}

pub fn Race.new(passage: Str, pace: Pace, league: League) -> Race {
  claim result.passage == passage.char_list() and result.field.pace == pace
  claim result.league == league and result.footfalls.is_empty() and not result.was_stopped

  characters = passage.char_list()
  Race { field: Field { pace, distance: characters.size }, passage: characters, league }
}

// A third warning on the very last key still disqualifies.
pub fn Race.status(self) -> Status {
  claim (result == :disqualified) == (@warnings.size >= 3)
  claim (result == :finished) == (@warnings.size < 3 and @steps == @passage.size)

  if @warnings.size >= warnings_to_disqualify { return :disqualified }
  if @steps == @passage.size { :finished } else { :walking }
}

pub fn Race.is_warned_by(self, judge: Judge) -> Bool { has_warned(judge, @warnings) }

fn has_warned(judge: Judge, warnings: [Warning]) -> Bool {
  warnings.any(warning => warning.judge == judge)
}

// Whether the latest key was a wrong one.
pub fn Race.has_stumbled(self) -> Bool { @footfalls.last()?.at == some(@steps) }

// The time of the latest footfall, or of the gun if there's been none.
pub fn Race.last_time(self) -> Duration { @footfalls.last()?.time else 0s }

// A footfall is judged where the walker stood as the key was struck, which is what the screen
// showed.
pub fn is_seen_running(field: Field, footfall: Footfall, judge: Judge) -> Bool {
  spec scene = field.scene(footfall.at, footfall.time)
  claim result
    == (footfall.stride.is_burst()
      and judge.viewpoint().faces(scene.walker)
      and every rival in scene.rivals {
        not sight.blocks(rival, judge.viewpoint().eye, scene.walker)
      })

  footfall.stride.is_burst() and judge.sight_of(field.scene(footfall.at, footfall.time)) == :clear
}

// The first footfall's gap is the wait after the gun, which is no part of the rhythm.
fn Race.recent_gaps(self) -> List<Duration> {
  claim result == gaps_before(@footfalls, @footfalls.size)

  if @footfalls.is_empty() { return [] }
  @footfalls[1..].last_items(rhythm.window).map(footfall => footfall.stride.gap)
}

// Records a keystroke and has it judged. A wrong key is a footfall too, but on the spot.
pub fn Race.strike(edit self, key: Char, time: Duration, stopped: StoppedTime = 0s) {
  spec counts = time >= 0s and (old self).status() == :walking

  claim never panics

  // Nothing counts before the gun or after the end.
  claim if not counts { identical(self, old self) }

  // Only the right character moves the walker, and it always does.
  claim @passage == old @passage and @field == old @field and @league == old @league
  claim @steps == old @steps + if counts and key == @passage[old @steps] { 1 } else { 0 }

  // The keystroke is recorded as it happened, and no judge who sees it run lets it pass.
  claim if counts {
    @footfalls.last() is some(footfall)
      and @footfalls == old @footfalls + [footfall]
      and footfall.key == key
      and footfall.time == time
      and footfall.at == old @steps
      and footfall.stride.gap == time - (old self).last_time()
      and footfall.stride.stopped == stopped
      and footfall.stride.is_burst() == rhythm.outruns(
        footfall.stride.gap + stopped,
        gaps_before(old @footfalls, old @footfalls.size),
        @league,
      )
      and every judge in Judge.all {
        if is_seen_running(@field, footfall, judge) {
          any warning in @warnings { warning.judge == judge }
        }
      }
  }

  // A warning is never withdrawn, and a stop is never forgotten.
  claim (old @warnings).is_prefix_of(@warnings) and @was_stopped == old @was_stopped

  if time < 0s or @status() != :walking { return }

  stride = rhythm.measure(time - @last_time(), @recent_gaps(), @league, stopped)
  footfall = Footfall { key, time, at: @steps, stride }
  @footfalls.push(footfall)
  if key == @passage[@steps] { @steps += 1 }

  for judge in Judge.all {
    if is_seen_running(@field, footfall, judge) and not has_warned(judge, @warnings) {
      @warnings.push(Warning { judge, footfall: @footfalls.size - 1 })
    }
  }
}

// Notes that the player stopped the clock. That matters only between the gun and the last key.
pub fn Race.note_stop(edit self, time: Duration) {
  claim @was_stopped == (old @was_stopped or (time >= 0s and (old self).status() == :walking))
  claim identical(self, Race { ..old self, was_stopped: @was_stopped })

  if time >= 0s and @status() == :walking { @was_stopped = true }
}

// The race that the same keys would have made in this league, against the same rivals.
pub fn Race.rejudged(self, league: League) -> Race {
  claim result.league == league and result.passage == @passage and result.field == @field
  claim has_first_keys(result.footfalls, @footfalls)

  // No key is left out while that race is still on.
  claim result.footfalls.size == @footfalls.size or result.status() != :walking

  var again = Race { passage: @passage, field: @field, league }
  for index, footfall in @footfalls {
    invariant again.footfalls.size == index or again.status() != :walking

    again.strike(footfall.key, footfall.time, footfall.stride.stopped)
  }

  again
}

// Whether `part` has the keys that `whole` begins with, at the same times and after the same stops.
spec fn has_first_keys(part: [Footfall], whole: [Footfall]) -> Bool {
  part.size <= whole.size and every i, footfall in part {
    footfall.key == whole[i].key
      and footfall.time == whole[i].time
      and footfall.stride.stopped == whole[i].stride.stopped
  }
}

// If two races in a league have the same gaps between their keys, the same keys are bursts, however
// much later one of them began.
pub proof fn the_wait_changes_no_burst(prompt: Race, late: Race) {
  spec keys = min(prompt.footfalls.size, late.footfalls.size)

  require late.league == prompt.league
  require every i in 1..keys {
    gap_before(late.footfalls, i) == gap_before(prompt.footfalls, i)
      and late.footfalls[i].stride.stopped == prompt.footfalls[i].stride.stopped
  }

  claim every i in 0..keys {
    late.footfalls[i].stride.is_burst() == prompt.footfalls[i].stride.is_burst()
  }
}

// If two races have the same gaps between their keys, a key that's legal in the stricter league is
// legal in the easier.
pub proof fn easier_leagues_allow_more(strict: Race, easy: Race) {
  spec keys = min(strict.footfalls.size, easy.footfalls.size)

  require easy.league == :club or strict.league == :olympic or easy.league == strict.league
  require every i in 1..keys {
    gap_before(easy.footfalls, i) == gap_before(strict.footfalls, i)
      and easy.footfalls[i].stride.stopped == strict.footfalls[i].stride.stopped
      and gap_before(easy.footfalls, i) >= 0s
  }

  claim every i in 0..keys {
    if not strict.footfalls[i].stride.is_burst() { not easy.footfalls[i].stride.is_burst() }
  }
}

// A walker whose keys are from one to two beats apart never runs, and is never warned. They may
// start as late as they like, and have two slow gaps of any length in every nine. It doesn't matter
// how soon after a key they stop the clock.
pub proof fn steady_races_are_clean(race: Race, beat: Duration) {
  require beat >= 0s
  require every i in 1..race.footfalls.size {
    real_gap_before(race.footfalls, i) >= beat
      and gaps_before(race.footfalls, i).count(gap => gap > beat * 2) <= 2
  }

  claim every footfall in race.footfalls { not footfall.stride.is_burst() }
  claim race.warnings.is_empty() and race.status() != :disqualified
}

// The same from the keys' times alone, for a walker who starts when they like and has two slow
// gaps.
pub proof fn two_slow_gaps_are_legal(race: Race, beat: Duration, a: Int, b: Int) {
  require beat >= 0s
  require every i in 1..race.footfalls.size {
    race.footfalls[i].time - race.footfalls[i - 1].time + race.footfalls[i].stride.stopped >= beat
      and (i == a or i == b or race.footfalls[i].time - race.footfalls[i - 1].time <= beat * 2)
  }

  claim every footfall in race.footfalls { not footfall.stride.is_burst() }
  claim race.warnings.is_empty()

  prove every i in 1..race.footfalls.size {
    gaps_before(race.footfalls, i).count(gap => gap > beat * 2) <= 2
  } by {
    first = max(i - 9, 1)
    count_two(gaps_before(race.footfalls, i), beat * 2, a - first, b - first)
  }

  // So no nine gaps hold more than two slow ones, which makes the race a steady one.
  steady_races_are_clean(race, beat)
}

// If no gap is over a limit but those at `a` and `b`, then at most two are.
proof fn count_two(gaps: [Duration], limit: Duration, a: Int, b: Int) {
  require every at, gap in gaps { gap <= limit or at == a or at == b }
  claim gaps.count(gap => gap > limit) <= Int(a < gaps.size) + Int(b < gaps.size)

  if not gaps.is_empty() { count_two(gaps[..gaps.size - 1], limit, a, b) }
}
