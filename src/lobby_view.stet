// The lobby, where the player chooses the next race.
import extra/term_ui as ui
import ./app { App }
import ./clocks { Now }
import ./layout
import ./passages
import ./race { Race }
import ./record { Record }
import ./styles
import ./track_view
import ./wording

const pace_step = 5

pub fn show(edit app: App, now: Now) {
  ui.label("T Y P E   W I T H O U T   R U N N I N G", style: styles.strong, align: :center)
  ui.column(padding: layout.margin, () => exhibition(now))
  ui.column(padding: (2, 0), () => {
    ui.text(
      "You're the @, and each right key is a step. A key more than {app.league.limit_in_words} "
        + "as fast as your rhythm is running, and if three judges see you run, you're out. They "
        + "see only what's lit, so make use of your rivals' shadows."
    )
    ui.label("")
    passage = passages.all[app.passage]
    ui.label("Tab  League   {app.league.title}", style: styles.strong)
    ui.label("↑ ↓  Passage  {passage.title}, {passage.text.size} steps", style: styles.strong)
    ui.label("← →  Rivals   about {app.pace} words a minute", style: styles.strong)
    ui.label("     Record   {record_text(app.book.best(app.league, passage.text))}")
    ui.label(if app.can_save { "" } else { wording.not_saving }, style: styles.alarm)
    ui.key_help()
  })

  if ui.is_pressed(:tab) { app.change_league() }
  if ui.is_pressed(:up) { app.change_passage(-1) }
  if ui.is_pressed(:down) { app.change_passage(1) }
  if ui.is_pressed(:left) { app.change_pace(-pace_step) }
  if ui.is_pressed(:right) { app.change_pace(pace_step) }
  if ui.is_pressed(:enter, help: "start") { app.start(now) }
  if ui.is_pressed(:char('r'), help: "record book") { app.shows_book = true }
  if ui.is_pressed(:char('q'), help: "quit") { ui.quit() }
}

fn record_text(record: Record?) -> Text {
  best = record else return "none yet"
  "{wording.official_time(best.time())}, at {best.speed} words a minute"
}

// A race that walks itself, over and over, to show how the light and the shadows move.
fn exhibition(now: Now) {
  beat = 200ms
  _ = ui.every("exhibition", beat)
  race = Race.new(passages.all[0].text, 60, :olympic)
  steps = (now.game / beat).floor_mod(race.passage.size)
  track_view.show(race, steps, beat * steps)
}
