// Reads the fake terminal, and makes it small or slow.
import tasks
import extra/tui
import ./main

with main

// What the terminal showed just before the program left the full screen.
pub fn last_screen() -> tui.Frame {
  var pane = tui.Pane.new(80, 24, 0)
  _ = pane.push(Stdout.out.cut_bytes("\x1b[?1049l").0)
  pane.frame(0)
}

// Frames are most of the cost of a test.
pub fn shrink_window() { (Terminal.columns, Terminal.rows) = (20, 2) }

// A terminal that takes `byte_time` over each byte that it's sent, and takes none during its stall.
pub data SlowTerminal { byte_time: Duration, stall: (MonotonicTime, MonotonicTime)? = none }

pub SlowTerminal is Stdout {
  forward write, flush

  fn write_unbuffered(self, data: [u8], more_ms: Int) -> Stdout.write_unbuffered {
    now = Clock.monotonic()
    stalled = if @stall is some((start, end)) and start <= now < end { end - now } else { 0s }
    if not tasks.sleep(stalled + @byte_time * data.size) is :woke { return :canceled }
    Stdout.write_unbuffered(data, more_ms)
  }
}

// It takes 5 KB a second, and a race in color draws about three times that.
pub fn slow_terminal() -> SlowTerminal {
  Env.vars["TERM"] = "xterm-256color"
  SlowTerminal { byte_time: 200us }
}

// Up to half a millisecond a byte, with a stall of up to 25 s that begins in the first five.
pub type Slowness { byte_time: u8, stall_start: u8, stall_length: u8 }

pub fn Slowness.terminal(self) -> SlowTerminal {
  start = Clock.monotonic() + 20ms * Int(@stall_start)
  SlowTerminal {
    byte_time: 2us * Int(@byte_time),
    stall: (start, start + 100ms * Int(@stall_length)),
  }
}
