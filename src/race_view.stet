// The screen during a race.
import extra/term_ui as ui
import ./clocks { Now }
import ./heat { Heat }
import ./layout
import ./passage_view
import ./placing
import ./race { Race }
import ./stride_view
import ./styles
import ./track_view
import ./units
import ./wording

// How often the rivals and the clock are redrawn.
const frame_time = 50ms

pub fn show(edit heat: Heat, now: Now) {
  _ = ui.every("frame", frame_time)

  // A paste isn't a key, so it takes no steps.
  var took_key = false
  ui.intercept_keys(event => {
    // Ctrl-Z is only noted here, and goes on to suspend the game.
    if event is :key(:char('z'), :ctrl) { heat.note_suspension(now) }
    if event is :key(:tab, :plain) { heat.pause(now) }

    :key(:char(key), :plain) = event else return false
    heat.strike(key, now)
    took_key = true
    true
  })

  // The view runs again after a key, and only that pass is shown.
  if took_key { return }

  race = heat.race
  time = heat.time(now)
  ui.column(padding: layout.margin, () => {
    ui.with_size(height: :fixed(1), (columns, _) => {
      has_room = layout.window_width(columns) >= layout.min_width_for_tab_hint
      scoreboard(race, max(time, 0s), heat.is_running(now) and has_room)
    })

    track_view.show(race, race.steps, time)
    stride_view.show(race, time, heat.is_paused())
    passage_view.prompt(race)
  })
}

fn scoreboard(race: Race, time: Duration, offers_tab: Bool) {
  ui.row(gap: 3, padding: (1, 0), () => {
    ui.label(wording.running_time(time), style: styles.strong)
    ui.label(placing.place_at(race, time).map(wording.ordinal) else "DQ", style: styles.strong)
    ui.label("{race.passage.size - race.steps} to go", align: :right, width: :fixed(9))
    if units.words_per_minute(race.steps, time) is some(speed) { ui.label("{speed} wpm") }
    ui.spacer()
    if offers_tab { ui.label("Tab pause", style: styles.muted) }
    if race.status() == :walking { ui.label("Esc give up", style: styles.muted) }
  })
}
