// Here each game is the real main, as a process on a simulated machine with one disk.
import file_details
import sim
import system
import tasks
import extra/tui
import server/scenarios { HostProcess, main_host, read_file_bytes, start_command, write_file }
import /test/screen_text { squeeze }
import ./book { Book }
import ./main
import ./typist { Script }

fn on_a_machine(settings: [Str] = ["HOME=/home/pat"], scene: fn()) {
  scenarios.run(main.main, autostart: false, settings: settings, () => {
    sim.set_max_delay(0ms)
    scene()
  })
}

fn open_game(arguments: Str) -> HostProcess {
  game = start_command(arguments, has_terminal: true)
  scenarios.wait(1s)
  game
}

// Whether the screen has this text, with one space for each run of blanks.
fn shows(game: HostProcess, text: Str) -> Bool {
  scenarios.wait(100ms)
  var pane = tui.Pane.new(80, 24, 0)
  _ = pane.push(game.terminal_output().bytes)
  squeeze(pane.frame(0).text()).contains(text)
}

// Types each key after its gap.
fn type_keys(game: HostProcess, keys: [(Char, Duration)]) {
  for (key, gap) in keys {
    scenarios.wait(gap)
    game.type_text("{key}")
  }
}

// Starts a race from the lobby, and returns at the gun.
fn start_race(game: HostProcess) {
  game.type_text("\r")
  scenarios.wait(app.countdown)
}

// Starts The Warm-Up in Club with a new book, and returns at the gun.
fn game_at_the_gun() -> HostProcess {
  game = open_game("--book book --pace 5")
  start_race(game)
  game
}

// Starts a race from the lobby, and types all but its last key, which is due when this returns.
fn race_to_last_key(game: HostProcess, script: Script) {
  start_race(game)
  keys = script.keys()
  type_keys(game, keys[..keys.size - 1])
  scenarios.wait(keys[keys.size - 1].1)
}

fn race_to_report(game: HostProcess, script: Script) {
  race_to_last_key(game, script)
  game.type_text(".")
  scenarios.wait(2s)
}

fn saved_book() -> Book {
  main_host().run_function(() => book_file.read("book") catch e { panic("{e}") }).book
}

fn saved_times() -> List<Int> { saved_book().records.map((_, record) => record.hundredths) }

// The path and kind of everything below a folder.
fn files_below(folder: Path) -> List<(Text, system.FileKind)> {
  main_host()
    .run_function(() => io.walk(folder, _ => true) catch e { panic("{e}") })
    .map(entry => (entry.name, entry.stat.kind))
}

const leave_screen = "\x1b[?1049l"
const not_saving = "Results aren't being saved"

test "the game reopens on the next race, even if it's stopped at the last key" with scenarios {
  on_a_machine(() => {
    game = open_game("--book book --league county --pace 5")
    race_to_last_key(game, Script {})
    game.type_text(".\x03")
    expect game.wait_for_exit(1s) == 130 and saved_times() == [3280]

    for (options, league, pace) in [
      ("", "County", 57),
      (" --league olympic --pace 80", "Olympic", 80),
    ] {
      again = open_game("--book book{options}")
      expect shows(again, "League {league} ↑ ↓ Passage The Last Bus")
      expect shows(again, "about {pace} words") and not shows(again, not_saving)
      again.type_text("r")
      expect shows(again, "The Warm-Up - 0:32.80 60 wpm - │")
    }
  })
}

test "a finish stands if Esc leaves it before the report" with scenarios {
  on_a_machine(() => {
    game = game_at_the_gun()
    type_keys(game, Script {}.keys() + [(Char('\x1b'), 500ms)])
    expect shows(game, "Passage The Last Bus") and shows(game, "about 57 words")
    game.type_text("\x1b[A")
    expect shows(game, "Passage The Warm-Up") and shows(game, "0:32.80, at 60 words a minute")
  })
}

test "the first passage follows the last, in this game and in the next" with scenarios {
  set_time_limit(120s)
  on_a_machine(() => {
    game = open_game("--book book --pace 5")
    game.type_text("\x1b[A")
    race_to_report(game, Script { passage: 5 })
    expect shows(game, "YOU WON in 0:53.20")
    game.type_text("\r")
    for lobby in [game, open_game("--book book")] {
      expect shows(lobby, "Passage The Warm-Up") and shows(lobby, "about 57 words")
    }
  })
}

// An earlier version saved this, after The Warm-Up in Club with a gap of 40 ms before key 20.
const earlier_book: [u8] = embed "golden/book"

test "a book that an earlier version saved still opens" with scenarios {
  on_a_machine(() => {
    write_file("book", earlier_book)
    game = open_game("--book book")
    expect shows(game, "Passage The Last Bus") and shows(game, "about 57 words")
    game.type_text("r")
    expect shows(game, "The Warm-Up 0:32.64 60 wpm - - │") and shows(game, "│ the 1 race │")
  })
}

test "a character of several bytes is one wrong key" with scenarios {
  on_a_machine(() => {
    (game, keys) = (game_at_the_gun(), Script {}.keys())
    type_keys(game, keys[..50] + [(Char('é'), 200ms)] + keys[50..])
    scenarios.wait(2s)
    expect shows(game, "YOU WON in 0:33.00 60 wpm 1 wrong key 0 rushed keys")
    expect shows(game, "You set a first record")
  })
}

test "the report compares each finish with the record, which the lobby shows" with scenarios {
  set_time_limit(120s)
  on_a_machine(() => {
    game = open_game("--book book")
    expect shows(game, "Record none yet")
    for (script, remark, best) in [
      (Script {}, "You set a first record", "0:32.80, at 60 words"),
      (Script { wait: 209ms }, "You equalled the record", "0:32.80, at 60 words"),
      (Script { gap: 190ms }, "You beat the record by 1.63 s", "0:31.17, at 63 words"),
      (Script {}, "You missed the record by 1.63 s", "0:31.17, at 63 words"),
    ] {
      race_to_report(game, script)
      expect shows(game, "{remark} County would have found it clean")
      game.type_text("\r")
      expect shows(game, "Record none yet")
      game.type_text("\x1b[A")
      expect shows(game, "Record {best}")
    }

    game.type_text("\t")
    expect shows(game, "Record none yet")
  })
}

test "two games share a book" with scenarios {
  set_time_limit(120s)
  on_a_machine(() => {
    (first, second) = (open_game("--book book --pace 5"), open_game("--book book --pace 5"))
    race_to_report(first, Script { gap: 190ms })
    race_to_report(second, Script {})
    expect shows(second, "You missed the record by 1.63 s")
    second.type_text("\r")
    race_to_report(second, Script { passage: 1 })

    third = open_game("--book book")
    third.type_text("\x1b[A")
    expect shows(third, "The Last Bus") and shows(third, "Record 0:37.40")
    third.type_text("\x1b[A")
    expect shows(third, "The Warm-Up") and shows(third, "Record 0:31.17")
  })
}

test "two games that finish at the same moment are both counted" with scenarios {
  on_a_machine(() => {
    games = [open_game("--book book --pace 5"), open_game("--book book --pace 5")]
    _ = tasks.map(games, game => race_to_last_key(game, Script {
      gap: 50ms,
      odd_gaps: [(19, 1ms)],
    }))

    scenarios.set_disk_fault(:slow(100ms))
    for game in games { game.type_text(".") }
    scenarios.wait(5s)
    expect games.count(game => shows(game, "You set a first record")) == 1
    expect games.count(game => shows(game, "You equalled the record")) == 1
    expect saved_book().weak_words() == [("the", 2)]
  })
}

test "a book that's damaged while the game is open is left alone too" with scenarios {
  on_a_machine(() => {
    game = open_game("--book book")
    write_file("book", "eggs")
    race_to_report(game, Script { gap: 40ms })
    expect shows(game, not_saving) and not shows(game, "record")
    expect read_file_bytes("book") == copy "eggs".bytes
  })
}

test "a book that may only be read is still there to race against" with scenarios {
  on_a_machine(() => {
    race_to_report(open_game("--book book"), Script { gap: 40ms })
    main_host().run_function(() => file_details.chmod("book", 0o444) catch e { panic("{e}") })
    game = open_game("--book book")
    game.type_text("\x1b[A")
    expect shows(game, "Record 0:06.72") and shows(game, not_saving)
    (gap, remark) =
      each((41ms, "You missed the record by 0.16 s"), (39ms, "would beat the record by 0.17 s"))
    race_to_report(game, Script { gap })
    expect shows(game, remark) and shows(game, not_saving) and saved_times() == [672]
  })
}

test "a signal waits for the save" with scenarios {
  on_a_machine(() => {
    game = open_game("--book book --pace 5")
    race_to_last_key(game, Script { gap: 40ms })
    scenarios.set_disk_fault(:slow(200ms))
    game.type_text(".")
    scenarios.wait(1ms)
    game.signal(each(:term, :hup))
    expect game.wait_for_exit(5s) is not none and saved_times() == [672]
  })
}

test "a disqualification is saved, and giving up isn't" with scenarios {
  on_a_machine(() => {
    game = open_game("--book book --league olympic --pace 5")
    game.type_text("\r")
    scenarios.wait(4s)
    game.type_text("Keep one\x1b")
    scenarios.wait(1s)
    expect shows(game, "League Olympic") and read_file_bytes("book") is none

    race_to_report(game, typist.three_quick_keys(:olympic))
    again = open_game("--book book")
    expect shows(again, "League Olympic ↑ ↓ Passage The Warm-Up") and shows(again, "about 57 words")
  })
}

test "the book is kept in the usual place" with scenarios {
  (settings, folder) = each(
    (["HOME=/home/pat", "XDG_DATA_HOME="], "/home/pat/.local/share"),
    (["HOME=/home/pat", "XDG_DATA_HOME=/data"], "/data"),
  )
  on_a_machine(settings, () => {
    game = open_game("")
    expect not shows(game, not_saving)
    race_to_report(game, Script { gap: 40ms })
    expect read_file_bytes("{folder}/type-without-running/book") is not none
    expect shows(open_game(""), "The Last Bus")
  })
}

test "XDG_DATA_HOME comes before LOCALAPPDATA, and that before HOME" with scenarios {
  (xdg, folder) = each(("", "local"), ("/all/data", "data"))
  settings = ["HOME=/all/home", "LOCALAPPDATA=/all/local", "XDG_DATA_HOME={xdg}"]
  on_a_machine(settings.map(setting => setting[..]), () => {
    race_to_report(open_game("--pace 5"), Script {})
    expect files_below("/all").filter(((_, kind)) => kind != :folder)
      == [("{folder}/type-without-running/book", :file)]
  })
}

test "a file that isn't a book is left alone, and the game says so" with scenarios {
  on_a_machine(() => {
    race_to_report(open_game("--book good"), Script { gap: 40ms })
    good = read_file_bytes("good") else panic("it wasn't saved")
    contents = each(copy "eggs\nmilk\n".bytes, copy good[..good.size / 2])
    write_file("book", contents)

    game = open_game("--book book --pace 5")
    expect shows(game, not_saving)
    race_to_report(game, Script {})
    expect shows(game, "YOU WON in 0:32.80") and shows(game, not_saving)
    expect read_file_bytes("book") == contents
  })
}

test "the lobby says from the start that there's nowhere to save" with scenarios {
  on_a_machine([], () => {
    write_file("folder/file", "")
    game = open_game(each("", "--book missing/book", "--book folder", "--book folder/file/book"))
    expect shows(game, not_saving)
    race_to_report(game, Script { gap: 40ms })
    expect shows(game, "YOU WON") and shows(game, not_saving)
  })
}

fn make_folder_and_link() {
  io.make_folders("folder")
  file_details.make_symlink_below(io.Folder.open_to_edit("."), "link", "folder")
}

test "a folder, or a link to one, is left as it is" with scenarios {
  on_a_machine(() => {
    main_host().run_function(() => make_folder_and_link() catch e { panic("{e}") })
    before = files_below(".")
    game = open_game("--book {each("folder", "link")} --pace 5")
    expect shows(game, not_saving)
    race_to_report(game, Script {})
    expect shows(game, "YOU WON in 0:32.80") and shows(game, not_saving)
    expect files_below(".") == before
      and before.has(("folder", :folder))
      and before.has(("link", :link))
  })
}

test "a save that fails is reported until one works" with scenarios {
  on_a_machine(() => {
    game = open_game("--book book")
    scenarios.set_disk_fault(:full)
    race_to_report(game, Script { gap: 40ms })
    expect shows(game, not_saving) and shows(game, "That would have been a first record")
    game.type_text("\r")
    expect shows(game, "The Last Bus") and shows(game, not_saving)

    scenarios.set_disk_fault(:ok)
    race_to_report(game, Script { passage: 1, gap: 50ms })
    expect not shows(game, not_saving) and saved_times() == [950]
  })
}

test "a game that's killed as it saves leaves the old record or the new" with scenarios {
  set_time_limit(120s)
  on_a_machine(() => {
    main_host().run_function(() => {
      next = book_file.Choice { league: :club, passage: 0, pace: 5 }
      _ = book_file.enter("book", Script {}.race(), next) catch e { panic("{e}") }
    })

    game = open_game("--book book")
    game.resize(20, 5)  // Frames are most of the cost of each run.
    race_to_last_key(game, Script { gap: 40ms })
    simulate(() => {
      game.type_text(".")
      scenarios.wait(10ms)
    })

    expect saved_times() is [3280] | [672]
  })
}

const tab = (Char('\t'), 200ms)

test "a paused race stands, with its words and the next league's opinion, but sets no record"
    with scenarios {
  (pause_after, script, remarks, words) = each<(Int, Script, Str, List<(Text, Int)>)>(
    (50, Script {}, "0:32.80 60 wpm", []),
    (0, Script {}, "0:32.80 60 wpm", []),
    (5, Script { odd_gaps: [(20, 40ms)] }, "0:32.64 60 wpm", [("the", 1)]),
  )
  on_a_machine(() => {
    var keys = script.keys()
    keys[pause_after].1 = 10s
    keys.insert(pause_after, tab)
    game = game_at_the_gun()
    type_keys(game, keys)
    scenarios.wait(2s)
    expect shows(game, "YOU WON in {remarks}")
    if words.is_empty() {
      expect shows(game, "No record: paused County would have found it clean")
    } else {
      expect shows(game, "No record: paused County would have given 1 warning")
      expect shows(game, "│ the 1 WARNED by judge 1")
    }

    expect read_file_bytes("book") is not none
    expect saved_times().is_empty() and saved_book().weak_words() == words
  })
}

test "only a character ends a pause, even after a visit to the shell" with scenarios {
  on_a_machine(() => {
    (game, keys) = (game_at_the_gun(), Script {}.keys())
    type_keys(game, keys[..50] + [tab])
    for input in ["\x7f", "\x1b[A", "\r", "\t", "\x1b[Z", "\x1b[200~somewhere\x1b[201~", "\x1a"] {
      game.type_text(input)
      scenarios.wait(1s)
      if input == "\x1a" {
        expect game.terminal_output().count(leave_screen) == 1
        game.signal(:cont)
      }

      expect shows(game, "0:10.2 1st 114 to go") and shows(game, "PAUSED: type to go on")
    }

    type_keys(game, [(Char('#'), 1s)] + keys[50..])
    scenarios.wait(2s)
    expect shows(game, "YOU WON in 0:33.00 60 wpm 1 wrong key 0 rushed keys")
    expect shows(game, "No record: paused County") and saved_times().is_empty()
  })
}

// Presses Ctrl-Z, runs `fg`, and expects to be back at a screen with this text.
fn visit_shell(game: HostProcess, text: Str) {
  expect shows(game, text)
  times_left = game.terminal_output().count(leave_screen)
  game.type_text("\x1a")
  scenarios.wait(500ms)
  expect game.terminal_output().count(leave_screen) == times_left + 1
  game.signal(:cont)
  expect shows(game, text)
}

test "Ctrl-Z outside a race comes back to the same screen, and costs no record" with scenarios {
  on_a_machine(() => {
    game = open_game("--book book --pace 5")
    visit_shell(game, "Passage The Warm-Up")
    game.type_text("r")
    visit_shell(game, "Words that tempt you most")
    game.type_text("\r")
    race_to_report(game, Script {})
    visit_shell(game, "YOU WON in 0:32.80")
    expect shows(game, "You set a first record")
  })
}

test "a Tab in the countdown or after the last key costs no record" with scenarios {
  on_a_machine(() => {
    game = open_game("--book book --pace 5")
    type_keys(game, [('\r', 0s), ('\t', 1s)])
    scenarios.wait(app.countdown - 1s)
    type_keys(game, Script {}.keys() + [(Char('\t'), 500ms)])
    scenarios.wait(1s)
    expect shows(game, "YOU WON in 0:32.80") and shows(game, "You set a first record")
    expect saved_times() == [3280]
  })
}

test "Esc gives up a paused race, and the next starts unpaused" with scenarios {
  on_a_machine(() => {
    game = game_at_the_gun()
    type_keys(game, Script {}.keys()[..50] + [tab, ('\x1b', 1s)])
    expect shows(game, "League Club ↑ ↓ Passage The Warm-Up") and read_file_bytes("book") is none
    race_to_report(game, Script {})
    expect shows(game, "You set a first record") and saved_times() == [3280]
  })
}

test "Ctrl-C quits a paused race" with scenarios {
  on_a_machine(() => {
    game = game_at_the_gun()
    type_keys(game, [tab, ('\x03', 1s)])
    expect game.wait_for_exit(1s) == 130 and read_file_bytes("book") is none
  })
}
