// Runs the built program, PROGRAM, on a real terminal of its own. The scripts here share this.
import exec
import net
import settings
import tasks
import extra/tui
import ./screen_text { squeeze }

// `screen` is a terminal emulator. It has only the output that `wait_for` and `watch` have read.
pub data Game { child: exec.Child, terminal: net.ConnId, screen: tui.Pane }

pub fn program() -> Setting { settings.text("PROGRAM") else panic("PROGRAM isn't set") }

pub fn start(command: exec.Command, columns: Int = 80, rows: Int = 24) -> Game {
  options = exec.Start {
    input: :terminal,
    output: :terminal,
    rows,
    columns,
    input_permit: exec.any_input(),
  }

  :started(child) = exec.start(command, options) else panic("it didn't start")
  terminal = Exec.stream(child, :input) else panic("it has no terminal")
  Game { child, terminal, screen: tui.Pane.new(columns, rows, 0) }
}

pub fn Game.press(self, keys: [u8]) { @terminal.add(keys) }

// A series of reads has one deadline, since the race clock never stops drawing.
fn Game.next_output(self, deadline: MonotonicTime) -> List<u8>? {
  tasks.limit_waits(deadline - Clock.monotonic(), () => @terminal.next()) catch _ { none }
}

// Reads the output until it has `text`, and returns all that it read.
pub fn Game.read_until(self, text: Str, time_limit: Duration) -> List<u8> {
  var output = List<u8>()
  deadline = Clock.monotonic() + time_limit
  loop {
    unsearched = max(output.size - text.size, 0)
    output.append(@next_output(deadline) else panic("it didn't show {text}"))
    if output[unsearched..].contains(text) { return output }
  }
}

// Plays the output on the screen until that shows `text`. Any run of blanks matches one space.
pub fn Game.wait_for(edit self, text: Str) {
  deadline = Clock.monotonic() + 20s
  while not squeeze(@screen_text()).contains(text) {
    output = @next_output(deadline) else panic("it didn't show {text}, but {@screen_text()}")
    _ = @screen.push(output)
  }
}

// Plays the output on the screen for this long.
pub fn Game.watch(edit self, time: Duration) {
  deadline = Clock.monotonic() + time
  while @next_output(deadline) is some(output) { _ = @screen.push(output) }
}

pub fn Game.screen_text(self) -> Text { @screen.frame(0).text() }

// It reads to the end first, since the program can't end while the terminal's buffer is full.
pub fn Game.wait_for_end(self, time_limit: Duration) -> exec.StopResult {
  while tasks.limit_waits(time_limit, () => @terminal.next()) is not none {}
  exec.wait_for_end(@child)
}
