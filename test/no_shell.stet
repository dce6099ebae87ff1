// Presses Ctrl-Z at the built program, PROGRAM, which is its terminal's own command and so can't be
// suspended. Only a real terminal shows what becomes of each key in the second that follows.
import exec
import net
import settings
import tasks
import extra/tui
import /src/passages

const ctrl_c = 3
const leave_screen = "\x1b[?1049l"

// Returns the program's next output, having played it on `screen`, which is a terminal emulator.
fn show_more(terminal: net.Conn, edit screen: tui.Pane, deadline: MonotonicTime) -> List<u8>? {
  next = tasks.limit_waits(deadline - Clock.monotonic(), () => terminal.next()) catch _ { none }
  output = try next
  _ = screen.push(output)
  output
}

// Any run of blanks matches one space.
fn shows(screen: tui.Pane, text: Str) -> Bool {
  screen.frame(0).text().words().list().join(" ").contains(text)
}

fn wait_for(terminal: net.Conn, edit screen: tui.Pane, text: Str) -> Bool {
  deadline = Clock.monotonic() + 20s
  while not shows(screen, text) {
    if show_more(terminal, edit screen, deadline) is none { return false }
  }

  true
}

// Types the keys in the second after Ctrl-Z. A race that's paused shows whether any of them counts,
// since a character would end the pause, and Esc the race.
fn stays_paused(terminal: net.Conn, edit screen: tui.Pane, keys: [u8]) -> Bool {
  terminal.add("\t".bytes)
  if not wait_for(terminal, edit screen, "PAUSED") { return false }

  terminal.add("\x1a".bytes)
  var output = List<u8>()
  deadline = Clock.monotonic() + 20s
  while not output.contains(leave_screen) {
    output.append(show_more(terminal, edit screen, deadline) else return false)
  }

  _ = tasks.sleep(200ms)
  terminal.add(keys)
  if not wait_for(terminal, edit screen, "PAUSED") { return false }

  settled = Clock.monotonic() + 300ms
  while show_more(terminal, edit screen, settled) is not none {}
  shows(screen, "PAUSED")
}

// Each byte begins a line, which is where Ctrl-D means most, and a letter is left over at the end.
fn every_key() -> List<u8> {
  var keys = List<u8>()
  for byte in 0..256 {
    if byte != ctrl_c { keys.extend([u8(byte), 'x', '\r']) }
  }

  keys.push('x')
  keys
}

fn main() {
  program = settings.text("PROGRAM") else panic("PROGRAM isn't set")
  options = exec.Start {
    input: :terminal,
    output: :terminal,
    rows: 24,
    columns: 80,
    input_permit: exec.any_input(),
  }

  :started(child) = exec.start("{program} --book book", options) else panic("it didn't start")
  terminal = Exec.stream(child, :input) else panic("it has no terminal")
  var screen = tui.Pane.new(80, 24, 0)
  if not wait_for(terminal, edit screen, "The Warm-Up") { panic("it has no lobby") }
  terminal.add("\r".bytes)
  if not wait_for(terminal, edit screen, "Tab pause") { panic("the gun didn't go") }

  // Each round ends with a right key, which a game that had gone deaf would miss.
  text = passages.all[0].text
  rounds = ["x", "\x1b", "\x04x", "\x1b[200~x", "x".repeat(4000)].map(keys => copy keys.bytes)
  for at, keys in rounds + [every_key()] {
    if not stays_paused(terminal, edit screen, keys) {
      panic("the keys of round {at + 1} did something: {screen.frame(0).text()}")
    }

    terminal.add([text[at]])
    if not wait_for(terminal, edit screen, " {text.size - at - 1} to go") {
      panic("the key after round {at + 1} was lost: {screen.frame(0).text()}")
    }
  }

  _ = take child
}
