// Types steadily at the built program, PROGRAM, in a window so large that working out a frame takes
// longer than the gap between two keys.
import exec
import net
import settings
import tasks

// This is 480 by 135 at 15 ms, scaled up so that a busy machine can't make a step look rushed.
const columns = 1600
const rows = 450
const gap = 120ms

// Reads the program's output until it has `text`, and returns all that it read.
fn read_until(terminal: net.Conn, text: Str) -> List<u8> {
  var output = List<u8>()
  deadline = Clock.monotonic() + 2m
  loop {
    chunk = tasks.limit_waits(deadline - Clock.monotonic(), () => terminal.next()) catch _ { none }
    unsearched = max(output.size - text.size, 0)
    output.append(chunk else panic("it didn't show {text}"))
    if output[unsearched..].contains(text) { return output }
  }
}

fn type_steadily(terminal: net.Conn, text: Str) {
  for key in text.bytes {
    terminal.add([key])
    _ = tasks.sleep(gap)
  }
}

fn main() {
  program = settings.text("PROGRAM") else panic("PROGRAM isn't set")
  options = exec.Start {
    input: :terminal,
    output: :terminal,
    rows,
    columns,
    input_permit: exec.any_input(),
  }

  :started(child) =
    exec.start("{program} --league olympic --book book", options) else panic("it didn't start")
  terminal = Exec.stream(child, :input) else panic("it has no terminal")
  _ = read_until(terminal, "The Warm-Up")
  terminal.add("\r".bytes)
  _ = read_until(terminal, "WALK!")

  // Keys that were timed in bunches would make an earlier burst, or a rhythm that hides this one.
  (output, _) = tasks.all(
    () => read_until(terminal, `Ran "ground"`),
    () => {
      type_steadily(terminal, "Keep one foot on the ")
      terminal.add("gr".bytes)
    },
  )
  if output.utf8_lossy().count(`Ran "`) != 1 { panic("steady keys were called running") }
  _ = take child
}
