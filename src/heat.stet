// A race as it's played: the race, its clock, and then its report. clocks.stet explains the clocks.
import ./clocks { Now, Stopwatch }
import ./race { Race }
import ./record { Comparison }
import ./rhythm { StoppedTime }

// How long the end of a race stays on the screen, before the report.
pub const report_delay = 1500ms

pub data Heat {
  race: Race,
  clock: Stopwatch,         // the race clock, which runs off the game clock
  last_key: Now,            // when the last character came, or else the heat began
  selected_word: Size = 0,  // a row of the report
  shows_photo: Bool = false,
  is_result_taken: Bool = false,
  comparison: Comparison? = none,  // with the record as it stood when the race ended
}

// The race clock. It's negative during the countdown, and stands still in a pause and at the end.
pub fn Heat.time(self, now: Now) -> Duration {
  if @race.status() == :walking { @clock.read(now.game) } else { @race.last_time() }
}

pub fn Heat.is_paused(self) -> Bool { @clock.is_stopped() }

// Whether it's between the gun and the end of the race, and not paused.
pub fn Heat.is_running(self, now: Now) -> Bool {
  @race.status() == :walking and not @is_paused() and @time(now) >= 0s
}

pub fn Heat.is_report_due(self, now: Now) -> Bool {
  @race.status() != :walking and @clock.read(now.game) >= @race.last_time() + report_delay
}

// Stops the clock, and so the rivals, until the next character.
pub fn Heat.pause(edit self, now: Now) {
  spec clock = old @clock

  claim if now.game >= clock.zero
      and (old @race).status() == :walking
      and clock.stopped_at is none {
    @race.was_stopped
      and @race.footfalls == (old @race).footfalls
      and @race.status() == :walking
      and identical(self, Heat {
        ..old self,
        race: @race,
        clock: Stopwatch { ..clock, stopped_at: now.game },
      })
      and every later: Now { @time(later) == (old self).time(now) }
  } else {
    identical(self, old self)
  }

  if not @is_running(now) { return }
  @race.note_stop(@time(now))
  @clock.stop(now.game)
}

// Ctrl-Z has stopped the game clock already, so all that's left is to cost the record.
pub fn Heat.note_suspension(edit self, now: Now) { @race.note_stop(@time(now)) }

// Any character ends a pause, and is struck where the clock stopped.
pub fn Heat.strike(edit self, key: Char, now: Now) {
  spec zero = (old @clock).zero
  spec pause_start = (old @clock).stopped_at else now.game
  spec before = old @last_key

  claim @clock == Stopwatch { zero: zero + (now.game - pause_start), stopped_at: none }
  claim @race.passage == (old @race).passage
    and @race.field == (old @race).field
    and @race.league == (old @race).league
    and @race.was_stopped == (old @race).was_stopped

  // Each key is one footfall, timed from the gun.
  claim if now.game < @clock.zero or (old @race).status() != :walking {
    identical(self, Heat { ..old self, clock: @clock, last_key: now })
  } else {
    @race.footfalls.last() is some(last)
      and @race.footfalls == (old @race).footfalls + [last]
      and last.key == key
      and last.time == now.game - @clock.zero
      and last.stride.stopped == now.game - pause_start + now.suspended_since(before)
  }

  // However the clock was stopped, a key is judged by all the time since the one before. This asks
  // only that the clocks start at zero, never go back and stay within what a Duration can hold.
  claim if (old @race).status() == :walking
      and 0s <= zero
      and zero + (old @race).last_time() <= pause_start <= now.game
      and 0s <= before.real - before.game <= now.real - now.game
      and now.real < forever {
    @last_footfall_in_real_time() == now.real
      and @race.footfalls.last() is some(last)
      and last.stride.gap + last.stride.stopped
        == now.real - (old self).last_footfall_in_real_time()
  }

  // A pause takes no time, however long it was: the clock goes on from where it stopped.
  claim if (old self).is_paused()
      and 0s <= zero <= pause_start
      and (old @race).status() == :walking {
    @race.footfalls.size == (old @race).footfalls.size + 1
      and @race.last_time() == (old self).time(now)
      and every later: Now {
        if later.game >= now.game and @race.status() == :walking {
          @time(later) == @race.last_time() + (later.game - now.game)
        }
      }
  }

  paused: StoppedTime = @clock.stopped_for(now.game)
  suspended: StoppedTime = now.suspended_since(@last_key)
  @clock.restart(now.game)
  @last_key = now
  @race.strike(key, @clock.read(now.game), stopped: paused + suspended)
}

// If there's been no footfall, it's the gun.
spec fn Heat.last_footfall_in_real_time(self) -> Duration {
  @clock.zero + @race.last_time() + (@last_key.real - @last_key.game)
}
