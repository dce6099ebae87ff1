// What Ctrl-Z does, from when it arrives until the game is back.
import screen_io { ScreenIo }
import sockets
import tasks
import ./inbox { Inbox, read_size }

// Sees a suspension through, on the core that reads keys. `keys` end with the Ctrl-Z.
pub fn run(take keys: List<u8>, changes: tasks.Notify) {
  // The clock stops now, however late the game gets to the key.
  Inbox.stop_clock()

  // When it does, race_view.stet notes the stop, and `ui.run` suspends the program, once
  // painter.stet has sent its frames. That lasts until `fg`, or for a second if there's no shell.
  Inbox.add(:bytes(keys))

  drop_input_until_back(changes)
  Inbox.restart_clock()
}

// Nothing is put in the inbox after the Ctrl-Z, so the game is back when it has finished with that.
fn is_back() -> Bool { Inbox.is_idle() }

// While the game is suspended, the terminal reads whole lines, and holds keys back until the game
// takes it over again. So this goes on until a read that began after that finds nothing.
fn drop_input_until_back(changes: tasks.Notify) {
  while not tasks.is_canceled() {
    was_back = is_back()

    // The last side starts first, so the read gets whatever is waiting.
    (_, input) = tasks.race(() => changes.wait_until(is_back), () => ScreenIo.read(read_size))
    if was_back and input is not :bytes(_) { return }

    // That may only be Ctrl-D. If the input has really ended, it will say so again.
    if input is :closed { _ = changes.wait_until(is_back) }
  }
}

// Runs `game`, and has SIGQUIT end it, except in a suspension. The terminal then turns Ctrl-\ into
// SIGQUIT, and that's a key to drop like any other.
pub fn handle_sigquit<R: Owned>(game: fn() -> R) -> R {
  // The signal is kept from `terminal.full_screen`, which would always end the game.
  sockets.ignore_signals([:quit], () => {
    sockets.receive_signals([:quit], quits => tasks.race(game, () => wait_for_quit(quits)).0)
  })
}

fn wait_for_quit(quits: sockets.SignalQueue) {
  while quits.next() is some(signal) {
    if not Inbox.is_clock_stopped() { return Signals.exit_with_signal(signal) }
  }
}
