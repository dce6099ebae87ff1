// Gives the built program, PROGRAM, a book that it shares with another user. The simulated disk
// doesn't enforce other users' modes, so this takes a real one, and root to set it up.
import exec
import file_details
import io
import settings
import tasks
import unix { Process }
import /src/book_file { Choice }
import /src/passages
import /src/race { Race }
import /src/wording
import ./real_game { Game, program }

const time_limit = 1m

table Owner | id: Int {
  player    | 0
  other     | 1234
}

data Access { owner: Owner, mode: Int }

// How the game is told of the book. The link is in another folder.
type Route = direct | by_link

data Setup { folder: Access, book: Access?, route: Route, is_privileged: Bool }

fn accesses(modes: [Int]) -> List<Access> {
  Owner.all.flat_map(owner => modes.map(mode => Access { owner, mode }))
}

fn all_setups() -> List<Setup> {
  var setups = List<Setup>()
  for folder in accesses([0o755, 0o777, 0o1777]) {
    for is_privileged in [false, true] {
      // A link to a missing book is left out, since README.md says that its warning is wrong.
      setups.push(Setup { folder, book: none, route: :direct, is_privileged })
      for book in accesses([0o444, 0o666]) {
        for route in Route.all { setups.push(Setup { folder, book, route, is_privileged }) }
      }
    }
  }

  setups
}

fn Access.apply(self, path: Path) {
  file_details.chown(path, @owner.id, @owner.id)
  file_details.chmod(path, @mode)
}

// Saves a record of 0:13.24, with the same race to come next.
fn make_book(file: Path) {
  var race = Race.new(passages.all[0].text, 5, :club)
  for at, key in passages.all[0].text.char_list() { race.strike(key, 200ms + 80ms * at) }
  _ = book_file.enter(file, race, Choice { league: :club, passage: 0, pace: 5 })
}

fn start(book: Str, is_privileged: Bool) -> Game {
  // Either way it's root, but it may have no privilege that overrides file modes.
  rights = exec.any_argument(if is_privileged { "+all" } else { "-all" })
  (game, file) = (exec.any_argument(program()), exec.any_argument(book))
  real_game.start("setpriv --inh-caps=-all --bounding-set={rights} {game} --book {file}")
}

// The lobby has to warn just when the save will fail, and find that out without changing anything.
fn check(setup: Setup, number: Int) {
  folder: Path = "./{number}"
  book: Path = "{folder}/book"
  io.make_folders(folder)
  if setup.book is some(access) {
    make_book(book)
    access.apply(book)
  }

  setup.folder.apply(folder)
  (before, names) = (io.stat(book), io.list_names(folder))

  file_details.make_symlink_below(io.Folder.open_to_edit("."), "link{number}", "{number}/book")
  name = if setup.route == :by_link { "link{number}" } else { "{number}/book" }
  game = start(name, setup.is_privileged)
  has_warned = game.read_until("record book", time_limit).contains(wording.not_saving)
  if io.stat(book) != before or io.list_names(folder) != names {
    panic("starting the game changed something: {setup}")
  }

  game.press("\r")
  _ = game.read_until("WALK!", time_limit)
  game.press("{passages.all[0].text}\x03")
  _ = game.wait_for_end(time_limit)

  is_saved = io.stat(book) != before
  if has_warned == is_saved {
    panic("warned: {has_warned}, saved: {is_saved}, with {setup}")
  }
}

fn main() {
  if Process.user() != 0 or not io.exists("/usr/bin/setpriv") {
    io.save(
      settings.path("SKIP_FILE") else panic("SKIP_FILE isn't set"),
      "it needs root and setpriv",
    )
    return
  }

  setups = all_setups()
  _ = tasks.map_index(setups.size, max_tasks: 10, index => check(setups[index], index))
}
