// A player for the tests, who plays through a Session, which runs the view with no terminal.
import extra/term_ui as ui
import extra/tui { Frame }
import /test/screen_text { squeeze }
import ./app { App, countdown }
import ./clocks { Now, Stopwatch }
import ./heat { Heat, report_delay }
import ./league { League }
import ./passages
import ./race { Race }
import ./view

// `typed` is how much of the first passage has been typed.
pub data Player { app: App, session: ui.Session, typed: Size = 0 }

pub fn in_lobby(pace: Int, league: League = :olympic) -> Player {
  Player { app: App { league, pace }, session: ui.Session.new((80, 24)) }
}

pub fn at_the_gun(pace: Int, league: League = :olympic) -> Player {
  var player = in_lobby(pace, league)
  player.press("\r")
  player.wait(countdown)
  player
}

// `gun` is by the game clock.
pub fn heat_with_gun(race: Race, gun: Duration) -> Heat {
  Heat { race, clock: Stopwatch { zero: gun }, last_key: never_suspended(0s) }
}

pub fn never_suspended(elapsed: Duration) -> Now { Now { real: elapsed, game: elapsed } }

// A race that ended this long ago.
pub fn watching(race: Race, since: Duration) -> Player {
  var player = in_lobby(race.field.pace, race.league)
  player.app.heat = heat_with_gun(race, -race.last_time() - since)
  _ = player.frame()
  player
}

pub fn Player.frame(edit self) -> Frame {
  @session.render((edit provider) => with ui.View = edit provider {
    view.show(edit @app, never_suspended(ui.elapsed()))
  })
}

pub fn Player.screen(edit self) -> Text { @frame().text() }

// The screen, with one space for each run of blanks.
pub fn Player.screen_words(edit self) -> Text { squeeze(@screen()) }

pub fn Player.wait(edit self, time: Duration) { @session.advance(time) }

pub fn Player.press(edit self, keys: Str) {
  @session.send_keys(keys)
  _ = @frame()
}

pub fn Player.step(edit self, gap: Duration) {
  @wait(gap)
  @press(passages.all[0].text[@typed..@typed + 1])
  @typed += 1
}

// At 60 words a minute.
pub fn Player.walk_to(edit self, steps: Size) {
  for _ in @typed..steps { @step(200ms) }
}

// Walks up to each of these steps, and takes it four times too fast.
pub fn Player.burst_at(edit self, steps: [Size]) {
  for at in steps {
    @walk_to(at)
    @step(50ms)
  }
}

// Walks to the line, and returns the report's words.
pub fn Player.finish(edit self) -> Text {
  @walk_to(164)
  @wait(report_delay)
  @screen_words()
}

pub fn report_words(race: Race) -> Text {
  var player = watching(race, report_delay)
  player.screen_words()
}

// The screen that a game would show long after its race.
pub fn final_screen(take app: App) -> Text {
  var player = Player { app, session: ui.Session.new((80, 24)) }
  player.wait(1h)
  player.screen()
}
