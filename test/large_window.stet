// Types steadily at the built program, PROGRAM, in a window so large that working out a frame takes
// about as long as the gap between two keys.
import exec
import net
import settings
import tasks
import /src/passages

// This is 480 by 135 at 15 ms, with eight times the cells and the gap, so that a busy machine's
// delays can't make a step look rushed.
const columns = 1360
const rows = 380
const gap = 120ms

// Reads the program's output until it has `text`, and returns all that it read.
fn read_until(terminal: net.Conn, text: Str) -> List<u8> {
  var output = List<u8>()
  deadline = Clock.monotonic() + 3m
  loop {
    chunk = tasks.limit_waits(deadline - Clock.monotonic(), () => terminal.next()) catch _ { none }
    unsearched = max(output.size - text.size, 0)
    output.append(chunk else panic("it didn't show {text}"))
    if output[unsearched..].contains(text) { return output }
  }
}

fn type_steadily(terminal: net.Conn, text: Str) {
  for key in text.bytes {
    terminal.add([key])
    _ = tasks.sleep(gap)
  }
}

fn main() {
  program = settings.program("PROGRAM") else panic("PROGRAM isn't set")
  options = exec.Start {
    input: :terminal,
    output: :terminal,
    rows,
    columns,
    input_permit: exec.any_input(),
  }

  :started(child) = exec.start(program, options) else panic("it didn't start")
  terminal = Exec.stream(child, :input) else panic("it has no terminal")
  _ = read_until(terminal, "The Warm-Up")
  terminal.add("\r".bytes)
  _ = read_until(terminal, "WALK!")

  (report, _) = tasks.all(
    () => read_until(terminal, "next race"),
    () => type_steadily(terminal, passages.all[0].text),
  )
  if not (report.contains("YOU WON") and report.contains("You never broke stride")) {
    panic("steady keys were called running")
  }
}
