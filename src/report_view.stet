// The finish report.
import extra/term_ui as ui
import extra/tui { Run }
import ./heat { Heat }
import ./layout
import ./passage_view
import ./placing { Standing }
import ./race { Race }
import ./record { Comparison }
import ./rhythm { Stride }
import ./styles
import ./tempting_words { Temptation }
import ./track_view
import ./units
import ./wording

const word_columns = [
  ui.TableColumn { title: "Word", width: :fixed(16) },
  ui.TableColumn { title: "Keys", width: :fixed(4), align: :right },
  ui.TableColumn { title: "Verdict", width: :fill },
]

// Seven walkers and a border. In a short window, what's above the words gives way to this many.
const results_rows = 9

// No letter does anything here, since a disqualified typist may not have looked up yet.
pub fn show(edit heat: Heat, can_save: Bool) {
  race = heat.race
  found = tempting_words.temptations(race)
  selected = found.get(heat.selected_word)
  ui.column(height: :fill, padding: layout.margin, () => {
    if heat.shows_photo and selected is some(temptation) {
      photo(race, temptation)
      heat.selected_word = word_list(race, found, heat.selected_word, :fixed(7))
    } else {
      notes = remarks(race, heat.comparison, can_save)
      headline(race, notes)
      ui.with_size((columns, rows) => {
        is_wide = layout.window_width(columns) >= layout.min_width_for_passage

        // Where the results are above the words, it's the words that make room for the remarks.
        word_rows = if is_wide { results_rows } else { results_rows - notes.size }
        ui.column(height: :at_most(max(rows - word_rows, 0)), () => {
          if is_wide { passage_view.marked(race, found, selected?.word) } else { results(race) }
        })

        ui.row(height: :fill, () => {
          if is_wide { results(race) }
          heat.selected_word = word_list(race, found, heat.selected_word, :fill)
        })
      })
    }

    ui.key_help()
  })

  if not found.is_empty()
      and ui.is_pressed(:tab, help: if heat.shows_photo { "results" } else { "photo" }) {
    heat.shows_photo = not heat.shows_photo
  }
}

fn headline(race: Race, notes: [Run]) {
  time = race.last_time()
  ui.column(padding: (1, 1), () => {
    if placing.final_place(race) is some(place) {
      outcome = if place == 1 { "YOU WON" } else { "You finished {wording.ordinal(place)}" }
      ui.label(
        "{race.league.title}: {outcome} in {wording.official_time(time)}",
        style: styles.safe,
      )
    } else {
      judges = race.warnings.map(warning => "{warning.judge.number}").join(", ")
      ui.label("{race.league.title}: DISQUALIFIED by judges {judges}", style: styles.alarm)
    }

    ui.row(gap: 3, () => {
      if units.words_per_minute(race.steps, time) is some(speed) { ui.label("{speed} wpm") }
      ui.label((race.footfalls.size - race.steps).with_noun("wrong key", "wrong keys"))
      bursts = race.footfalls.count(footfall => footfall.stride.is_burst())
      ui.label(bursts.with_noun("rushed key", "rushed keys"))
      ui.label(race.warnings.size.with_noun("warning", "warnings"))
    })

    for note in notes { ui.label(note.text, style: note.style) }
  })
}

// A line each, under the headline.
fn remarks(race: Race, comparison: Comparison?, can_save: Bool) -> List<Run> {
  var lines = List<Run>()
  if comparison is some(found) { lines.push(record_remark(found, can_save)) }

  bars = record.bars(race)
  if race.status() == :finished and not bars.is_empty() {
    reasons = bars.map(bar => bar.reason).join(", ")
    lines.push(Run { text: "No record: {reasons}", style: styles.caution })
  }

  if race.status() == :finished and race.league.stricter() is some(league) {
    lines.push(Run { text: "{league.title} would have {second_opinion(race.rejudged(league))}" })
  }

  if not can_save {
    lines.push(Run { text: wording.not_saving, style: styles.alarm })
  }

  lines
}

table record_remark(comparison: Comparison, is_saved: Bool) -> Run {
  :first          | false => Run { text: "That would have been a first record" }
  :beat(margin)   | false => Run { text: "That would beat the record by {seconds(margin)}" }
  :first          | true  => Run { text: "You set a first record", style: styles.safe }
  :beat(margin)   | true  => Run { text: "You beat the record by {seconds(margin)}", style: styles.safe }
  :equalled       | _     => Run { text: "You equalled the record" }
  :missed(margin) | _     => Run { text: "You missed the record by {seconds(margin)}" }
}

fn seconds(hundredths: Int) -> Text { "{hundredths / 100}.{(hundredths % 100).zero_pad(2)} s" }

expect [5, 163, 6100].map(seconds) == ["0.05 s", "1.63 s", "61.00 s"]

fn second_opinion(race: Race) -> Text {
  if race.status() == :disqualified { return "disqualified you" }
  if race.warnings.is_empty() { return "found it clean" }
  "given {race.warnings.size.with_noun("warning", "warnings")}"
}

fn results(race: Race) {
  ui.panel("Results", width: :fit, padding: (1, 0), () => {
    for index, standing in placing.standings(race) { result_line(index + 1, standing) }
  })
}

fn result_line(place: Int, standing: Standing) {
  name = (standing.rival?.title else "You").pad_end(5)
  style = if standing.rival is none { styles.walker } else { styles.plain }
  if standing.time is some(time) {
    ui.label("{wording.ordinal(place)}  {name} {wording.official_time(time)}", style: style)
  } else {
    ui.label("DQ   {name}", style: style)
  }
}

// Returns the row that's selected now.
fn word_list(race: Race, found: [Temptation], selected: Size, height: ui.Length) -> Size {
  var now_selected = selected
  ui.panel("Words that tempted you", width: :fill, height: height, padding: (1, 0), () => {
    if found.is_empty() { return ui.text("None. You never broke stride.") }

    now_selected = ui.table_list(
      "words",
      word_columns,
      found.size,
      selected,
      takes_focus: false,
      (row, column) => {
        temptation = found[row]
        match column {
          0 => ui.label(temptation.word.spelling(race.passage))
          1 => ui.label("{temptation.keys}", align: :right)
          else => ui.label(temptation.worst.verdict(), style: styles.of_burst(temptation.worst))
        }
      },
    )
  })

  now_selected
}

// The track at the moment of a burst, so that the player can check the verdict.
fn photo(race: Race, temptation: Temptation) {
  footfall = temptation.worst.footfall
  word = temptation.word.spelling(race.passage)
  caption = "\"{word}\" at {wording.official_time(footfall.time)}: {timing(footfall.stride)}"
  ui.label(caption, style: styles.strong, align: :center)
  track_view.show(race, footfall.at, footfall.time)
}

fn timing(burst: Stride) -> Text {
  beat = burst.beat else panic("a burst always has a beat")
  "a step of {burst.gap.ms()} ms, against your rhythm of {beat.ms()} ms"
}
