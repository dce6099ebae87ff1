// Sends frames to the terminal from a task of its own. `ui.run` takes no keys while it waits for a
// frame to be drawn, so a slow terminal would otherwise hold them all up, even Ctrl-C.
import screen_io { ScreenIo }
import tasks
import extra/term_ui as ui

// About two seconds of a race. A terminal that's further behind is sent a whole screen instead.
const max_unsent_frames = 50

shared port Frames = Backlog { add, unsent, mark_sent, start_afresh }

// A frame has only what changed since the last. So after one is skipped, all are until a redraw.
type Backlog { changes: tasks.Notify, frames: List<Text> = [], is_skipping: Bool = false }

fn Backlog.add(edit self, frame: Str) {
  if @frames.size >= max_unsent_frames { @is_skipping = true }
  if not @is_skipping { @frames.push(frame) }
  @changes.wake_all()
}

// The oldest frame that the terminal hasn't taken.
fn Backlog.unsent(self) -> Text? { @frames.first() }

fn Backlog.mark_sent(edit self) {
  _ = @frames.remove(0)
  @changes.wake_all()
}

// Returns true once the terminal has caught up after a skip. The caller must then have it redrawn.
fn Backlog.start_afresh(edit self) -> Bool {
  @frames.is_empty() and replace(edit @is_skipping, false)
}

type QuickScreen { changes: tasks.Notify }

QuickScreen is ScreenIo {
  forward size, palette, is_full_screen, hold, release, write, read

  fn draw(self, text: Str) -> ScreenIo.draw {
    Frames.add(text)
    :done
  }

  // This is how the port asks for the whole screen again, whatever the reason.
  fn wait_for_resize(self) -> ScreenIo.wait_for_resize {
    (resize, has_caught_up) = tasks.race(
      () => ScreenIo.wait_for_resize(),
      () => @changes.wait_until(() => Frames.start_afresh()),
    )
    if has_caught_up { :resized } else { resize }
  }

  // The rest of a frame mustn't land on the shell's screen.
  fn suspend(self) -> ScreenIo.suspend {
    if @changes.wait_until(() => Frames.unsent() is none) { ScreenIo.suspend() } else { :canceled }
  }
}

// Like `ui.run`, but it never waits for the terminal. Frames that are unsent at the end are
// dropped.
pub fn run<S: Copy + Owned>(
  edit state: S,
  view: concurrent fn(edit S, edit ui.ViewProvider),
) -> ui.Ending {
  changes = tasks.Notify.new()
  with Frames = Backlog { changes } {
    tasks.cancel_when(
      () => with ScreenIo = QuickScreen { changes } { ui.run(edit state, view: view) },
      () => send_frames(changes),
    )
  }
}

fn send_frames(changes: tasks.Notify) {
  while changes.wait_for_item(() => Frames.unsent()) is :ok(frame)
      and ScreenIo.draw(frame) is :done {
    Frames.mark_sent()
  }
}
