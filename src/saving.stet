// Brings the book into the game, and saves each result. No trouble with the file stops the game.
import cli
import io
import settings
import ./app { App }
import ./book { Book }
import ./book_file { Choice }
import ./race { Race }
import ./record { Comparison }

// Where the book is kept. `folder` is the game's own, which it makes if it has to.
pub data Place { file: Path, folder: Path? }

// The file that the player named, or else the usual one. It's none if they have no home folder.
pub fn place(named: cli.File?) -> Place? {
  if named is some(file) { return Place { file: file.path(), folder: none } }

  folder = try (usual_folder() catch _ { none })
  Place { file: "{folder}/book", folder }
}

fn usual_folder() -> Path? {
  settings.path("XDG_DATA_HOME/type-without-running")
    else settings.path("LOCALAPPDATA/type-without-running")
    else settings.path("HOME/.local/share/type-without-running")
}

fn Place.make_folder(self) {
  if @folder is some(folder) { io.make_folders(folder) }
}

// Reads the book, and offers the race that it says is next.
pub fn open(edit app: App, place: Place?) {
  app.can_save = false
  at = place else return
  saved = book_file.read(at.file) catch _ { return }
  app.book = saved.book
  if saved.next is some(next) { app.choose(next) }

  at.make_folder() catch _ { return }
  app.can_save = book_file.is_writable(at.file)
}

// Saves the result if a race has just ended. It's done before the game takes another key, so no key
// can quit first, and a signal waits for it.
pub fn save_result(edit app: App, place: Place?) {
  race = app.take_result() else return
  outcome = as_cleanup(() => save(try place, race, app.next_choice()))
  app.can_save = outcome?.is_saved else false
  if outcome is some(known) {
    app.book = known.book
    app.set_comparison(known.comparison)
  }
}

// The book as its file has it after a save, which may have failed, and how the race compared with
// the record.
data Outcome { book: Book, comparison: Comparison?, is_saved: Bool }

// Returns none if the book can't even be read.
fn save(place: Place, race: Race, next: Choice) -> Outcome? {
  before = book_file.read(place.file) catch _ { return none }
  {
    place.make_folder()
    after = book_file.enter(place.file, race, next)
    Outcome { book: after.book, comparison: after.comparison, is_saved: true }
  } catch _ {
    Outcome { book: before.book, comparison: before.book.compare(race), is_saved: false }
  }
}
