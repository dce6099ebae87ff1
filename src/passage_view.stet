// Draws the passage.
import extra/term_ui as ui
import extra/tui { Frame, Run, Style }
import ./race { Race }
import ./styles
import ./tempting_words { Temptation }
import ./track { Judge }
import ./words { Word }

// The characters from `start` up to `end`.
data Line { start: Int, end: Int }

// Unlike the library's wrapping, this keeps the space at a line's end, which has to be typed too.
fn wrap(passage: [Char], width: Int) -> List<Line> {
  require width >= 1

  var lines = List<Line>(), start = 0
  while start < passage.size {
    var end = min(start + width, passage.size)
    if end < passage.size and passage[start..end].find_last_where(c => c == ' ') is some(space) {
      end = start + space + 1
    }

    lines.push(Line { start, end })
    start = end
  }

  lines
}

// The line that's being typed, and the next. A typist can't spare a glance for the track, so each
// judge's stretch of it is marked under the letters that will be typed there.
pub fn prompt(race: Race) {
  ui.canvas(height: :fixed(4), (edit frame) => {
    if frame.columns < 3 { return }
    ahead = wrap(race.passage, frame.columns - 2).filter(line => line.end > race.steps)
    for index, line in ahead.first_items(2) { draw_line(edit frame, 2 * index, race, line) }
  })
}

fn draw_line(edit frame: Frame, row: Int, race: Race, line: Line) {
  for at in line.start..line.end {
    column = 1 + at - line.start
    frame.put(column, row, "{race.passage[at]}", letter_style(race, at))

    judge = watcher(race, at) else continue
    is_first = at == line.start or watcher(race, at - 1) != judge
    style = if at < race.steps or race.is_warned_by(judge) { styles.muted } else { styles.caution }
    frame.put(column, row + 1, if is_first { "{judge.number}" } else { "─" }, style)
  }
}

fn watcher(race: Race, at: Size) -> Judge? { track.judge_facing(race.field.walker_spot(at)) }

fn letter_style(race: Race, at: Int) -> Style {
  if at < race.steps { return styles.muted }
  if at > race.steps { return styles.plain }
  Style { reverse: true, bold: true, color: if race.has_stumbled() { :red } else { :usual } }
}

// The whole passage after the race, with the tempting words in color and the rushed keys
// underlined.
pub fn marked(race: Race, found: [Temptation], selected: Word?) {
  var runs = race.passage.map(letter => Run { text: "{letter}" })
  for at in race.steps..runs.size { runs[at].style = styles.muted }
  for temptation in found {
    style = Style {
      ..styles.of_burst(temptation.worst),
      reverse: selected == some(temptation.word),
    }

    for at in temptation.word.start..temptation.word.end { runs[at].style = style }
  }

  for footfall in race.footfalls {
    if footfall.stride.is_burst() { runs[footfall.at].style.underline = true }
  }

  ui.column(padding: (1, 0), () => ui.styled_text(runs))
  ui.label("")
}

test "lines break after a space" {
  expect wrap("one two three".char_list(), 9)
    == [Line { start: 0, end: 8 }, Line { start: 8, end: 13 }]
}

test "wrapping keeps every character, within the width" (is_space: List<Bool>, extra: u8) {
  passage = is_space.map(space => if space { Char(' ') } else { Char('x') })
  width = 1 + Int(extra)
  lines = wrap(passage, width)
  expect lines.flat_map(line => copy passage[line.start..line.end]) == passage
  expect lines.all(line => 1 <= line.end - line.start <= width)
}
