// The way from the lobby through a race to its report, and back. There's no clock here: `now` is
// always how long the program has been running, leaving out its time in the shell.
import ./book { Book }
import ./book_file { Choice }
import ./league { League }
import ./passages
import ./race { Race }
import ./record { Comparison }
import ./rhythm { StoppedTime }
import ./rivals { Pace, fastest_pace, slowest_pace }
import ./units

pub const countdown = 3s

// How long the end of a race stays on the screen, before the report.
pub const report_delay = 1500ms

// The next field's pace, as a percentage of the player's last speed. It leaves only the best rival
// faster than they were, and not by much.
const rematch_percent = 95

// `away` is all the time that Ctrl-Z has kept off the program's clock so far.
pub data Time { now: Duration, away: Duration = 0s }

pub data Heat {
  race: Race,
  gun: Duration,                // the start, by the program's clock. Each pause moves it on.
  paused_at: Duration? = none,  // when Tab stopped the race, if it's still stopped
  away: Duration = 0s,          // as it stood at the last key
  selected_word: Size = 0,      // a row of the report
  shows_photo: Bool = false,
  is_result_taken: Bool = false,
  comparison: Comparison? = none,  // with the record as it stood when the race ended
}

pub data App {
  league: League = :club,
  pace: Pace,
  passage: Size = 0,
  heat: Heat? = none,       // There's none in the lobby.
  book: Book = Book.new(),  // as this game last read or saved it
  can_save: Bool = true,    // whether the last save worked, or else the first looks likely to
  shows_book: Bool = false,
}

pub fn App.choose(edit self, choice: Choice) {
  (@league, @passage, @pace) = (choice.league, choice.passage, choice.pace)
}

pub fn App.change_league(edit self) { @league = @league.stricter() else :club }

pub fn App.change_pace(edit self, change: Int) {
  @pace = (@pace + change).clamp(slowest_pace, fastest_pace)
}

pub fn App.change_passage(edit self, change: Int) {
  @passage = (@passage + change).floor_mod(passages.all.size)
}

pub fn App.start(edit self, time: Time) {
  race = Race.new(passages.all[@passage].text, @pace, @league)
  @heat = Heat { race, gun: time.now + countdown, away: time.away }
}

// Goes back to the lobby. Rivals give cover only if they're near, so after a race that ran to its
// end, the next field is matched to the player's speed.
pub fn App.leave_heat(edit self) {
  heat = @heat.take() else return
  race = heat.race
  if race.status() == :walking { return }

  if units.words_per_minute(race.steps, race.last_time()) is some(speed) {
    @change_pace(speed * rematch_percent / 100 - @pace)
  }

  if race.status() == :finished { @change_passage(1) }
}

// What the lobby will offer after this heat.
pub fn App.next_choice(self) -> Choice {
  var lobby = copy self
  lobby.leave_heat()
  Choice { league: lobby.league, passage: lobby.passage, pace: lobby.pace }
}

// Returns a race that has ended, but only once, so that it goes in the book only once.
pub fn App.take_result(edit self) -> Race? {
  edit heat = @heat else return none
  if heat.race.status() == :walking or heat.is_result_taken { return none }
  heat.is_result_taken = true
  heat.race
}

pub fn App.set_comparison(edit self, comparison: Comparison?) {
  if edit @heat is some(heat) { heat.comparison = comparison }
}

// Any character ends a pause, and is struck where the clock stopped.
pub fn Heat.strike(edit self, key: Char, time: Time) {
  spec now = time.now

  claim @paused_at is none and @gun == old @gun + (now - (old @paused_at else now))
  claim @race.passage == (old @race).passage
    and @race.field == (old @race).field
    and @race.league == (old @race).league
    and @race.was_stopped == (old @race).was_stopped

  // Each key is one footfall, timed from the gun.
  claim if now < @gun or (old @race).status() != :walking {
    identical(self, Heat { ..old self, gun: @gun, paused_at: none, away: time.away })
  } else {
    @race.footfalls.last() is some(last)
      and @race.footfalls == (old @race).footfalls + [last]
      and last.key == key
      and last.time == now - @gun
      and last.stride.stopped == now - (old @paused_at else now) + (time.away - old @away)
  }

  // However the clock was stopped, a key is judged by all the time since the one before. This asks
  // only that the clocks start at zero, never go back and stay within what a Duration can hold.
  claim if (old @race).status() == :walking
      and 0s <= old @gun
      and old @gun + (old @race).last_time() <= (old @paused_at else now) <= now
      and 0s <= old @away <= time.away
      and now + time.away < forever {
    @last_key_in_real_time() == now + time.away
      and @race.footfalls.last() is some(last)
      and last.stride.gap + last.stride.stopped
        == now + time.away - (old self).last_key_in_real_time()
  }

  // A pause takes no time, however long it was: the clock goes on from where it stopped.
  claim if old @paused_at is some(stop)
      and 0s <= old @gun <= stop
      and (old @race).status() == :walking {
    @race.footfalls.size == (old @race).footfalls.size + 1
      and @race.last_time() == (old self).time(stop)
      and every later: Duration {
        if later >= now and @race.status() == :walking {
          @time(later) == @race.last_time() + (later - now)
        }
      }
  }

  paused: StoppedTime = time.now - (@paused_at.take() else time.now)
  away: StoppedTime = time.away - replace(edit @away, time.away)
  @gun += paused
  @race.strike(key, time.now - @gun, stopped: paused + away)
}

// By a clock that starts with the program, and never stops.
spec fn Heat.last_key_in_real_time(self) -> Duration { @gun + @race.last_time() + @away }

// Whether it's between the gun and the end of the race, and not paused.
pub fn Heat.is_running(self, now: Duration) -> Bool {
  now >= @gun and @race.status() == :walking and @paused_at is none
}

// Stops the clock, and so the rivals, until the next character.
pub fn Heat.pause(edit self, now: Duration) {
  claim if now >= @gun and (old @race).status() == :walking and old @paused_at is none {
    @race.was_stopped
      and @race.footfalls == (old @race).footfalls
      and @race.status() == :walking
      and identical(self, Heat { ..old self, race: @race, paused_at: now })
      and every later: Duration { @time(later) == (old self).time(now) }
  } else {
    identical(self, old self)
  }

  if not @is_running(now) { return }
  @paused_at = now
  @note_stop(now)
}

pub fn Heat.note_stop(edit self, now: Duration) { @race.note_stop(now - @gun) }

// The race clock. It's negative during the countdown, and stops in a pause and at the end.
pub fn Heat.time(self, now: Duration) -> Duration {
  if @race.status() == :walking { (@paused_at else now) - @gun } else { @race.last_time() }
}

pub fn Heat.is_report_due(self, now: Duration) -> Bool {
  @race.status() != :walking and now >= @gun + @race.last_time() + report_delay
}
