// Chooses the screen, and draws the lobby.
import extra/term_ui as ui
import ./app { App }
import ./passages
import ./race_view
import ./styles

const pace_step = 5

// This runs again after every key or timer, so the state changes only inside a handler.
pub fn show(edit app: App) {
  now = ui.elapsed()
  if edit app.heat is some(heat) {
    race_view.show(edit heat, now)
    if ui.is_pressed(:escape) { app.leave_heat() }
  } else {
    lobby(edit app, now)
  }
}

fn lobby(edit app: App, now: Duration) {
  ui.label("T Y P E   W I T H O U T   R U N N I N G", style: styles.strong, align: :center)
  ui.spacer()
  ui.column(padding: (2, 0), () => {
    ui.text(
      "Each right key is a step for you, the @. A key more than twice as fast as your rhythm is "
        + "running, and a judge who sees it warns you. Warnings from three judges put you out. "
        + "They see only what's lit, so use your rivals' shadows."
    )
    ui.label("")
    passage = passages.all[app.passage]
    ui.label("↑ ↓  Passage  {passage.title}, {passage.text.size} steps", style: styles.strong)
    ui.label("← →  Rivals   about {app.pace} words a minute", style: styles.strong)
    ui.label("")
    ui.key_help()
  })

  if ui.is_pressed(:up) { app.change_passage(-1) }
  if ui.is_pressed(:down) { app.change_passage(1) }
  if ui.is_pressed(:left) { app.change_pace(-pace_step) }
  if ui.is_pressed(:right) { app.change_pace(pace_step) }
  if ui.is_pressed(:enter, help: "start") { app.start(now) }
  if ui.is_pressed(:char('q'), help: "quit") { ui.quit() }
}
