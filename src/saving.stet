// Brings the book into the game, and saves each result. No trouble with the file stops the game.
import cli
import io
import settings
import ./app { App }
import ./book_file

// Where the book is kept. `folder` is the game's own, which it makes if it has to.
pub data Place { file: Path, folder: Path? }

// The file that the player named, or else the usual one. It's none if they have no home folder.
pub fn place(named: cli.File?) -> Place? {
  if named is some(file) { return Place { file: file.path(), folder: none } }

  folder = try (usual_folder() catch _ { none })
  Place { file: "{folder}/book", folder }
}

fn usual_folder() -> Path? {
  settings.path("XDG_DATA_HOME/type-without-running")
    else settings.path("LOCALAPPDATA/type-without-running")
    else settings.path("HOME/.local/share/type-without-running")
}

fn Place.make_folder(self) {
  if @folder is some(folder) { io.make_folders(folder) }
}

// Reads the book, and offers the race that it says is next.
pub fn open(edit app: App, place: Place?) {
  app.is_saving = false
  at = place else return
  saved = book_file.read(at.file) catch _ { return }
  app.book = saved.book
  if saved.next is some(next) { app.choose(next) }

  at.make_folder() catch _ { return }
  app.is_saving = book_file.is_writable(at.file)
}

// Saves the result if a race has just ended. It's done before the game takes another key, so no key
// can quit first, and a signal waits for it.
pub fn save_result(edit app: App, place: Place?) {
  race = app.take_result() else return
  app.is_saving = false
  at = place else return
  as_cleanup(() => {
    // A book that can't be saved may still be read, to compare with.
    app.compare_with(book_file.read(at.file).book)

    at.make_folder()
    app.compare_with(book_file.enter(at.file, race, app.next_choice()))
    app.book.enter(race)
    app.is_saving = true
  }) catch _ {}
}
