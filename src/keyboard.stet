// Reads keys as they arrive, and hands them to the game through the inbox. It reads on a core of
// its own, since no task runs while its core works out a frame, and the larger the window, the
// longer that takes.
import cores
import screen_io { ScreenIo }
import tasks
import extra/term_ui as ui
import extra/tui
import ./clocks { Now }
import ./inbox { Inbox, read_size }
import ./key_bytes
import ./painter
import ./suspension

// Like `painter.run`, but it tells the view what moment it is. While the view handles a key, that's
// when the key arrived, however long ago.
pub fn run<S: Copy + Owned>(
  edit state: S,
  view: concurrent fn(edit S, Now, edit ui.ViewProvider),
) -> ui.Ending {
  changes = tasks.Notify.new()
  (_, (last_state, ending)) = with Inbox = inbox.new(changes) {
    suspension.handle_sigquit(
      () => tasks.race(
        () => cores.each(2, core => if core == 1 { listen(changes) }),
        () => with ScreenIo = InboxScreen { changes } { play(state, view) },
      )
    )
  }

  state = last_state
  ending
}

fn play<S: Copy + Owned>(
  take state: S,
  view: concurrent fn(edit S, Now, edit ui.ViewProvider),
) -> (S, ui.Ending) {
  ending = painter.run(edit state, (edit draft, edit provider) => {
    view(edit draft, Inbox.now(), edit provider)
  })

  (state, ending)
}

// The screen as the game sees it, with its input coming from the inbox.
type InboxScreen { changes: tasks.Notify }

InboxScreen is ScreenIo {
  forward size, palette, is_full_screen, hold, release, draw, write, wait_for_resize

  // One arrival at a time, so that each is handled at its own moment. A game that asks for more has
  // finished with the last, even if that was a Ctrl-Z at which its view panicked.
  fn read(self, _max_bytes: Size) -> ScreenIo.read {
    Inbox.finish()
    if @changes.wait_for_item(() => Inbox.next()) is :ok(input) { input } else { :canceled }
  }

  // The game has finished with Ctrl-Z as soon as it's resumed, though it redraws before it reads.
  fn suspend(self) -> ScreenIo.suspend {
    outcome = ScreenIo.suspend()
    Inbox.finish()
    outcome
  }
}

fn listen(changes: tasks.Notify) {
  // Only the silence after it tells Esc from the start of another key, so that's timed here too.
  var parser = new_parser()
  loop {
    match tasks.limit_waits(parser.next_timeout() else forever, () => ScreenIo.read(read_size)) {
      :bytes(bytes) => parser.push(bytes)
      :timed_out => parser.flush()
      else => break
    }

    (keys, ends_with_ctrl_z) = take_keys(edit parser)
    if ends_with_ctrl_z {
      suspension.run(keys, changes)
      parser = new_parser()  // Whatever came with the Ctrl-Z, but after it, is dropped too.
    } else if not keys.is_empty() {
      Inbox.add(:bytes(keys))
    }
  }

  Inbox.add(:closed)

  // Returning would cancel the game, which may have input left to handle.
  _ = tasks.sleep(forever)
}

fn new_parser() -> tui.InputParser { tui.InputParser.new(ui.Options {}.max_paste_bytes) }

// The whole keys that the parser has, as far as the first Ctrl-Z, and whether there was one.
fn take_keys(edit parser: tui.InputParser) -> (List<u8>, Bool) {
  var keys = List<u8>()
  while parser.next() is some(event) {
    key_bytes.add(edit keys, event, parser.last_bytes())
    if event is :key(:char('z'), :ctrl) { return (keys, true) }
  }

  (keys, false)
}
