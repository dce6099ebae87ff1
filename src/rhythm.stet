// Tells walking from running, by the gaps between keystrokes.
import ./league { League }

// How many of the latest gaps make up the recent rhythm.
pub const window = 9

// A rhythm takes this many gaps to establish. Until then, nothing counts as running.
const warm_up = 5

// How long the race clock was stopped between two keys, by Tab or Ctrl-Z.
pub type StoppedTime = Duration where it >= 0s

// One keystroke's timing: the gap since the one before by the race clock, the usual gap at that
// moment, and the league whose limit it's held to.
pub data Stride { gap: Duration, beat: Duration?, league: League, stopped: StoppedTime = 0s }

// Without the stopped time, a stop that came soon after one key would make the next look rushed.
pub fn Stride.is_burst(self) -> Bool {
  @beat is some(beat) and (@gap + @stopped) * @league.limit < beat
}

// The median gap. A mean would let one slow gap make all the ordinary keys after it look like a
// sprint. Of two middle gaps this takes the shorter, which favors the walker.
fn beat_of(recent: [Duration]) -> Duration? {
  if recent.size < warm_up { return none }
  recent.sorted()[(recent.size - 1) / 2]
}

// Measures a gap against the `recent` ones before it.
pub fn measure(
  gap: Duration,
  recent: [Duration],
  league: League,
  stopped: StoppedTime = 0s,
) -> Stride {
  claim result.gap == gap and result.league == league and result.stopped == stopped
  claim result.is_burst() == outruns(gap + stopped, recent, league)

  proof splits_at_median(recent.sorted(), (gap + stopped) * league.limit)
  Stride { gap, beat: beat_of(recent), league, stopped }
}

// The rule, with no median: most of the recent gaps were more than four, three or two times as long
// as this one.
pub spec fn outruns(gap: Duration, recent: [Duration], league: League) -> Bool {
  limit = match league {
    :club => gap * 4
    :county => gap * 3
    :olympic => gap * 2
  }

  recent.size >= 5 and recent.count(earlier => earlier > limit) * 2 > recent.size
}

// A walker who keeps near their pace isn't running, even after two slow gaps of any length.
pub proof fn slow_gaps_are_forgiven(gap: Duration, recent: [Duration], league: League) {
  require recent.count(earlier => earlier > gap * 2) <= 2
  require gap >= 0s or league == :olympic
  claim not measure(gap, recent, league).is_burst()
}

// In a sorted list, most gaps are over a limit exactly when the middle one is.
proof fn splits_at_median(gaps: [Duration], limit: Duration) {
  require gaps.is_sorted()
  claim if not gaps.is_empty() {
    (gaps[(gaps.size - 1) / 2] > limit) == (gaps.count(gap => gap > limit) * 2 > gaps.size)
  }

  if gaps.is_empty() { return }
  middle = (gaps.size - 1) / 2
  cut = if gaps[middle] > limit { middle } else { middle + 1 }
  prove gaps == gaps[..cut] + gaps[cut..]
  if gaps[middle] > limit {
    prove gaps[cut..].count(gap => gap > limit) == gaps.size - cut
  }
}
