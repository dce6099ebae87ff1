// The record book's screen.
import extra/term_ui as ui
import ./book { Book }
import ./layout
import ./league { League }
import ./passages
import ./record { Record }
import ./wording

const title_width = 20
const record_width = 18

pub fn show(book: Book) {
  ui.column(height: :fill, padding: layout.margin, () => {
    records(book)
    weak_words(book)
    ui.key_help()
  })
}

fn records(book: Book) {
  ui.panel("Records", padding: (1, 0), () => {
    record_row("", League.all.map(league => league.title.pad_start(9)))
    for passage in passages.all {
      record_row(passage.title, League.all.map(league => cell(book.best(league, passage.text))))
    }
  })
}

fn weak_words(book: Book) {
  ui.panel("Words that tempt you most", height: :fill, padding: (1, 0), () => {
    words = book.weak_words()
    if words.is_empty() { ui.label("None yet.") }
    for (word, count) in words {
      ui.label("{word.pad_end(title_width)} {count.with_noun("race", "races")}")
    }
  })
}

fn record_row(title: Str, cells: [Text]) {
  ui.label(title.pad_end(title_width) + cells.map(text => text.pad_end(record_width)).join(""))
}

fn cell(record: Record?) -> Text {
  best = record else return "-".pad_start(9)
  "{wording.official_time(best.time()).pad_start(9)} {"{best.speed}".pad_start(3)} wpm"
}
