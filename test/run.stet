// Races the built program, PROGRAM, over its longest passage, in real time on a terminal of its
// own.
import exec
import net
import settings
import tasks
import extra/tui
import /src/passages

// Slow enough that a busy machine's delays can't double it, which would make a step look rushed.
const gap = 120ms

// Plays the program's output on `screen`, which is a terminal emulator, until that shows `text`.
// Any run of blanks matches one space.
fn wait_for(terminal: net.Conn, edit screen: tui.Pane, text: Str) {
  // One deadline for all the reads, since the race clock never stops drawing.
  deadline = Clock.monotonic() + 20s
  while not screen.frame(0).text().words().list().join(" ").contains(text) {
    output = tasks.limit_waits(deadline - Clock.monotonic(), () => terminal.next()) catch _ { none }
    _ = screen.push(output else panic("it didn't show {text}, but {screen.frame(0).text()}"))
  }
}

fn main() {
  program = settings.text("PROGRAM") else panic("PROGRAM isn't set")
  options = exec.Start {
    input: :terminal,
    output: :terminal,
    rows: 24,
    columns: 80,
    input_permit: exec.any_input(),
  }

  :started(child) =
    exec.start("{program} --league olympic --book book", options) else panic("it didn't start")
  terminal = Exec.stream(child, :input) else panic("it has no terminal")
  var screen = tui.Pane.new(80, 24, 0)
  wait_for(terminal, edit screen, "The Warm-Up")

  // The slowest rivals, who'll be too far behind to give cover, and the last passage.
  terminal.add("\x1b[D".repeat(8).bytes)
  terminal.add("\x1b[A\r".bytes)
  wait_for(terminal, edit screen, "WALK!")

  // Steady, but for the last word, which is sent all at once in front of the judge at the finish.
  text = passages.all[passages.all.size - 1].text
  steady = text.strip_suffix("it.") else panic("the passage has a new ending")
  for at, key in steady.bytes {
    terminal.add([key])
    wait_for(terminal, edit screen, " {text.size - at - 1} to go")
    _ = tasks.sleep(gap)
  }

  terminal.add("it.".bytes)
  wait_for(terminal, edit screen, "YOU WON")
  wait_for(terminal, edit screen, "You set a first record")
  terminal.add("\x1b[F".bytes)
  wait_for(terminal, edit screen, "WARNED by judge 5")
  wait_for(terminal, edit screen, "│ it 2 ")
  terminal.add("\rr".bytes)
  wait_for(terminal, edit screen, "│ it 1 race ")

  // The next race is paused, goes on, and is given up.
  terminal.add("\r\r".bytes)
  wait_for(terminal, edit screen, "Tab pause Esc give up")
  terminal.add("\t".bytes)
  wait_for(terminal, edit screen, "PAUSED: type to go on")
  terminal.add("K".bytes)
  wait_for(terminal, edit screen, " 163 to go")
  wait_for(terminal, edit screen, "Tab pause Esc give up")
  terminal.add("\x1b".bytes)
  wait_for(terminal, edit screen, "The Warm-Up")
  terminal.add("q".bytes)

  // Read to the end, since it can't end while the terminal's buffer is full.
  while tasks.limit_waits(10s, () => terminal.next()) is not none {}
  if not exec.wait_for_end(child) is :exited(0) { panic("it didn't end cleanly") }
}
