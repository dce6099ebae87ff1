// Gives the built program, PROGRAM, a book that it shares with another user. The simulated disk
// doesn't enforce other users' modes, so this takes a real one, and root to set it up.
import exec
import file_details
import io
import net
import settings
import tasks
import unix { Process }
import /src/book_file { Choice }
import /src/passages
import /src/race { Race }
import /src/styles

table Owner | id: Int {
  player    | 0
  other     | 1234
}

data Access { owner: Owner, mode: Int }

// How the game is told of the book. The link is in another folder.
type Route = direct | by_link

data Setup { folder: Access, book: Access?, route: Route, is_privileged: Bool }

fn accesses(modes: [Int]) -> List<Access> {
  Owner.all.flat_map(owner => modes.map(mode => Access { owner, mode }))
}

fn all_setups() -> List<Setup> {
  var setups = List<Setup>()
  for folder in accesses([0o755, 0o777, 0o1777]) {
    for is_privileged in [false, true] {
      // A link to a missing book is left out, since README.md says that its warning is wrong.
      setups.push(Setup { folder, book: none, route: :direct, is_privileged })
      for book in accesses([0o444, 0o666]) {
        for route in Route.all { setups.push(Setup { folder, book, route, is_privileged }) }
      }
    }
  }

  setups
}

fn Access.apply(self, path: Path) {
  file_details.chown(path, @owner.id, @owner.id)
  file_details.chmod(path, @mode)
}

// Saves a record of 0:13.24, with the same race to come next.
fn make_book(file: Path) {
  var race = Race.new(passages.all[0].text, 5, :club)
  for at, key in passages.all[0].text.char_list() { race.strike(key, 200ms + 80ms * at) }
  _ = book_file.enter(file, race, Choice { league: :club, passage: 0, pace: 5 })
}

// Reads the program's output until it has `text`, and returns all that it read.
fn read_until(terminal: net.Conn, text: Str) -> List<u8> {
  var output = List<u8>()
  deadline = Clock.monotonic() + 1m
  while not output.contains(text) {
    chunk = tasks.limit_waits(deadline - Clock.monotonic(), () => terminal.next()) catch _ { none }
    output.append(chunk else panic("it didn't show {text}"))
  }

  output
}

fn start(book: Str, is_privileged: Bool) -> exec.Child {
  program = settings.text("PROGRAM") else panic("PROGRAM isn't set")
  options = exec.Start {
    input: :terminal,
    output: :terminal,
    rows: 24,
    columns: 80,
    input_permit: exec.any_input(),
  }

  // Either way it's root, but it may have no privilege that overrides file modes.
  rights = exec.any_argument(if is_privileged { "+all" } else { "-all" })
  (game, file) = (exec.any_argument(program), exec.any_argument(book))
  :started(child) = exec.start(
    "setpriv --inh-caps=-all --bounding-set={rights} {game} --book {file}",
    options,
  ) else panic("it didn't start")
  child
}

// The lobby has to warn just when the save will fail, and find that out without changing anything.
fn check(setup: Setup, number: Int) {
  folder: Path = "./{number}"
  book: Path = "{folder}/book"
  io.make_folders(folder)
  if setup.book is some(access) {
    make_book(book)
    access.apply(book)
  }

  setup.folder.apply(folder)
  (before, names) = (io.stat(book), io.list_names(folder))

  file_details.make_symlink_below(io.Folder.open_to_edit("."), "link{number}", "{number}/book")
  name = if setup.route == :by_link { "link{number}" } else { "{number}/book" }
  child = start(name, setup.is_privileged)
  terminal = Exec.stream(child, :input) else panic("it has no terminal")
  has_warned = read_until(terminal, "record book").contains(styles.not_saving)
  if io.stat(book) != before or io.list_names(folder) != names {
    panic("starting the game changed something: {setup}")
  }

  terminal.add("\r".bytes)
  _ = read_until(terminal, "WALK!")
  terminal.add("{passages.all[0].text}\x03".bytes)
  while tasks.limit_waits(1m, () => terminal.next()) is not none {}
  _ = exec.wait_for_end(child)

  is_saved = io.stat(book) != before
  if has_warned == is_saved {
    panic("warned: {has_warned}, saved: {is_saved}, with {setup}")
  }
}

fn main() {
  if Process.user() != 0 or not io.exists("/usr/bin/setpriv") {
    io.save(
      settings.path("SKIP_FILE") else panic("SKIP_FILE isn't set"),
      "it needs root and setpriv",
    )
    return
  }

  setups = all_setups()
  _ = tasks.map_index(setups.size, max_tasks: 10, index => check(setups[index], index))
}
