// Chooses the screen.
import extra/term_ui as ui
import ./app { App }
import ./book_view
import ./clocks { Now }
import ./heat
import ./lobby_view
import ./race_view
import ./report_view

// This runs again after every key or timer, so the state changes only inside a handler.
pub fn show(edit app: App, now: Now) {
  if edit app.heat is some(heat) {
    if heat.is_report_due(now) {
      report_view.show(edit heat, app.can_save)
      if ui.is_pressed(:enter, help: "next race") { app.leave_heat() }
    } else {
      race_view.show(edit heat, now)
    }

    if ui.is_pressed(:escape) { app.leave_heat() }
  } else if app.shows_book {
    book_view.show(app.book)
    if ui.is_pressed(:enter, help: "back") or ui.is_pressed(:escape) { app.shows_book = false }
  } else {
    lobby_view.show(edit app, now)
  }
}
