// Fakes of what happens outside the game when it suspends itself.
import screen_io { ScreenIo }
import tasks

pub const ctrl_d = "\x04"

// A shell in which `fg` is run at each of these times. It fails a game that needs one more.
// If there's no shell, std waits a second for the game to be stopped, and then goes on.
pub data Shell { exists: Bool, fg_times: List<MonotonicTime> }

pub Shell is ScreenIo {
  forward size, palette, is_full_screen, hold, release, draw, write, read, wait_for_resize

  fn suspend(self) -> ScreenIo.suspend {
    if not @exists { return ScreenIo.suspend() }

    now = Clock.monotonic()
    fg = @fg_times.first_where(time => time > now) else panic("the game was left in the shell")
    if tasks.sleep(fg - now) is :woke { :resumed } else { :canceled }
  }
}

pub locked port Line = TypedLine { set_held, is_held, add, take_ready }

// Input that the terminal has, and hasn't given to the game.
pub data TypedLine { changes: tasks.Notify, is_holding: Bool = false, keys: List<u8> = [] }

fn TypedLine.set_held(edit self, is_held: Bool) {
  @is_holding = is_held
  @changes.wake_all()
}

fn TypedLine.is_held(self) -> Bool { @is_holding }

fn TypedLine.add(edit self, typed: [u8]) { @keys.extend(typed) }

fn TypedLine.take_ready(edit self) -> List<u8>? {
  if @is_holding or @keys.is_empty() { none } else { replace(edit @keys, []) }
}

// A game that suspends itself puts the terminal back to reading whole lines. So the terminal holds
// what's typed, and gives it all at once when the game is back. Ctrl-D ends one read.
pub data LineMode { changes: tasks.Notify, is_on: Bool }

pub LineMode is ScreenIo {
  forward size, palette, is_full_screen, hold, release, draw, write, wait_for_resize

  fn read(self, max_bytes: Size) -> ScreenIo.read {
    loop {
      (input, held) = tasks.race(
        () => ScreenIo.read(max_bytes),
        () => @changes.wait_for_item(() => Line.take_ready()),
      )
      if held is :ok(keys) {
        return :bytes(if input is :bytes(typed) { keys + typed } else { keys })
      }

      if not Line.is_held() { return input }
      :bytes(typed) = input else return input
      if typed == ctrl_d.bytes { return :closed }
      Line.add(typed)
    }
  }

  fn suspend(self) -> ScreenIo.suspend {
    Line.set_held(@is_on)
    outcome = ScreenIo.suspend()
    Line.set_held(false)
    outcome
  }
}
