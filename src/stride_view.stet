// The strip under the track: the walker up close, their latest footfalls, and what the judges make
// of them.
import extra/term_ui as ui
import extra/tui { Frame, Style }
import ./bursts
import ./layout
import ./race { Race, warnings_to_disqualify }
import ./rhythm { Stride }
import ./styles
import ./watchers
import ./words

const height = 3
const chart_width = 18

// How long a burst stays in the news.
const news_time = 2s

pub fn show(race: Race, time: Duration, is_paused: Bool) {
  ui.with_size(height: :fixed(height), (columns, _) => {
    ui.row(gap: 2, padding: (1, 0), () => {
      ui.canvas(width: :fixed(5), (edit frame) => draw_figure(edit frame, race))
      if layout.window_width(columns) >= layout.min_width_for_chart { chart(race) }
      ui.column(width: :fill, () => {
        warning_cards(race)
        if is_paused {
          ui.label("PAUSED: type to go on", style: styles.caution)
        } else {
          exposure_label(race, time)
        }

        news(race, time)
      })
    })
  })
}

table Pose | lines: [Str; 3]               | style: Style {
  striding | ["  O  ", " <|\\_", " / \\ "] | styles.walker
  passing  | ["  O  ", " /(> ", "  |\\ "]  | styles.walker
  tripping | ["  _O!", " /|\\ ", "_/ > "]  | styles.caution
  flying   | ["= \\O/", "=_/\\_", "     "] | styles.alarm
}

fn pose(race: Race) -> Pose {
  if race.footfalls.last() is some(last) and last.stride.is_burst() { return :flying }
  if race.has_stumbled() { return :tripping }
  if race.steps % 2 == 0 { :striding } else { :passing }
}

fn draw_figure(edit frame: Frame, race: Race) {
  figure = pose(race)
  for row, line in figure.lines { frame.put(0, row, line, figure.style) }
}

fn chart(race: Race) {
  ui.canvas(width: :fixed(chart_width), (edit frame) => draw_chart(edit frame, race))
  ui.column(width: :fixed(4), () => {
    ui.label("run", style: styles.muted)
    ui.label("walk", style: styles.muted)
  })
}

// A bar for each of the latest footfalls.
fn draw_chart(edit frame: Frame, race: Race) {
  frame.put(0, 0, "_".repeat(frame.columns), styles.muted)
  for column, footfall in race.footfalls.last_items(frame.columns) {
    style = if footfall.stride.is_burst() { styles.alarm } else { styles.safe }
    for level in 0..height {
      eighths = min(bar_eighths(footfall.stride) - 8 * level, 8)
      if eighths > 0 {
        frame.put(column, height - 1 - level, bar_glyphs[eighths - 1], style)
      }
    }
  }
}

const bar_glyphs = ["▁", "▂", "▃", "▄", "▅", "▆", "▇", "█"]

// A footfall on the beat fills one row, and the league's fastest legal one fills two. Only a burst
// reaches the third.
fn bar_eighths(stride: Stride) -> Int {
  if stride.is_burst() { return 8 * height }
  beat = stride.beat else return 8
  if stride.gap <= 0s { return 8 }

  // After a stop, a legal key's gap may be shorter than the league's limit.
  eighths = (beat * 8 / stride.gap).clamp(1, 8 * stride.league.limit)
  if eighths <= 8 { eighths } else { 8 + (eighths - 8) / (stride.league.limit - 1) }
}

expect [1h, 200ms, 100ms, 99ms, 0s].map(gap => bar_eighths(Stride {
  gap,
  beat: 200ms,
  league: :olympic,
})) == [1, 8, 16, 24, 24]

expect [480ms, 240ms, 120ms, 80ms, 79ms].map(gap => bar_eighths(Stride {
  gap,
  beat: 240ms,
  league: :county,
})) == [4, 8, 12, 16, 24]

expect [480ms, 240ms, 120ms, 60ms, 59ms].map(gap => bar_eighths(Stride {
  gap,
  beat: 240ms,
  league: :club,
})) == [4, 8, 10, 16, 24]

fn warning_cards(race: Race) {
  ui.row(gap: 1, () => {
    ui.label("Warnings")
    for slot in 0..warnings_to_disqualify {
      if race.warnings.get(slot) is some(warning) {
        ui.label("[{warning.judge.number}]", style: styles.red_card)
      } else {
        ui.label("[ ]", style: styles.muted)
      }
    }

    ui.label("in {race.league.title}")
  })
}

fn exposure_label(race: Race, time: Duration) {
  match watchers.exposure(race.field, race.steps, time) {
    :blind_spot => ui.label("No judge is looking", style: styles.safe)
    :screened(judge, rival) =>
      ui.label("{rival.title} hides you from judge {judge.number}", style: styles.safe)
    :in_sight(judge) if race.is_warned_by(judge) =>
      ui.label("Judge {judge.number} can't warn you twice")
    :in_sight(judge) => ui.label("Judge {judge.number} is watching you", style: styles.caution)
  }
}

fn news(race: Race, time: Duration) {
  match race.status() {
    :finished => ui.label("FINISHED", style: styles.safe)
    :disqualified => ui.label("DISQUALIFIED", style: styles.alarm)
    :walking if time < 0s => {
      seconds = (-time).micros().ceil_div(1s.micros())
      ui.label("On your marks... {seconds}", style: styles.caution)
    }
    :walking => walking_news(race, time)
  }
}

fn walking_news(race: Race, time: Duration) {
  if bursts.newsworthy_burst(race, time - news_time) is some(burst) {
    word = words.word_at(race.passage, burst.footfall.at).spelling(race.passage)
    ui.label("Ran \"{word}\": {burst.verdict()}", style: styles.of_burst(burst))
  } else if race.steps == 0 {
    ui.label("WALK!", style: styles.safe)
  }
}
