// Times input as it arrives, and keeps the game's clock. It reads on a core of its own, since no
// task runs while its core works out a frame, and the larger the window, the longer that takes.
import cores
import screen_io { ScreenIo }
import sockets
import tasks
import extra/term_ui as ui
import extra/tui
import ./clocks { Now, Stopwatch }
import ./key_bytes
import ./painter

// As much as `ui.run` asks for at a time.
const read_size = 4096

// The keys that one read of the terminal gave, and when by the game's clock.
data Arrival { input: ScreenIo.read, at: Now }

locked port Input = Inbox { add, add_and_stop, is_stopped, come_back, is_back, resume, next, now }

type Inbox {
  changes: tasks.Notify,
  origin: MonotonicTime,  // when real time began
  game_clock: Stopwatch = Stopwatch { zero: 0s },
  has_come_back: Bool = false,  // the game is ready to go on, once old input has been dropped
  waiting: Deque<Arrival> = Deque(),
  handling: Now? = none,  // the time of the input that the game took, until it asks for more
}

fn Inbox.real_time(self) -> Duration { Clock.monotonic() - @origin }

fn Inbox.clock(self) -> Now {
  real = @real_time()
  Now { real, game: @game_clock.read(real) }
}

fn Inbox.add(edit self, take input: ScreenIo.read) {
  @waiting.push_back(Arrival { input, at: @clock() })
  @changes.wake_all()
}

fn Inbox.next(edit self) -> ScreenIo.read? {
  // A game that asks for more after Ctrl-Z isn't going to be suspended, as when its view panicked.
  if @waiting.is_empty() { @come_back() }

  arrival = @waiting.pop_front()
  @handling = arrival?.at
  arrival?.input
}

// The game's time never gets past input that it hasn't finished with.
fn Inbox.now(self) -> Now { @handling else @waiting.first()?.at else @clock() }

// The clock stops at the very time that these keys are given.
fn Inbox.add_and_stop(edit self, take keys: List<u8>) {
  @game_clock.stop(@real_time())
  @add(:bytes(keys))
}

fn Inbox.is_stopped(self) -> Bool { @game_clock.is_stopped() }

fn Inbox.come_back(edit self) {
  if not @is_stopped() or @has_come_back { return }
  @has_come_back = true
  @changes.wake_all()
}

fn Inbox.is_back(self) -> Bool { @has_come_back }

fn Inbox.resume(edit self) {
  @has_come_back = false
  @game_clock.restart(@real_time())
}

type TimedScreen { changes: tasks.Notify }

TimedScreen is ScreenIo {
  forward size, palette, is_full_screen, hold, release, draw, write, wait_for_resize

  // One arrival at a time, so that each is handled at its own moment.
  fn read(self, _max_bytes: Size) -> ScreenIo.read {
    if @changes.wait_for_item(() => Input.next()) is :ok(input) { input } else { :canceled }
  }

  fn suspend(self) -> ScreenIo.suspend {
    outcome = ScreenIo.suspend()
    Input.come_back()
    outcome
  }
}

// Like `painter.run`, but it tells the view the time. While the view handles a key, that's when the
// key arrived, however long ago.
pub fn run<S: Copy + Owned>(
  edit state: S,
  view: concurrent fn(edit S, Now, edit ui.ViewProvider),
) -> ui.Ending {
  changes = tasks.Notify.new()
  (_, (last_state, ending), _) = with Input = Inbox { changes, origin: Clock.monotonic() } {
    // SIGQUIT is kept from `terminal.full_screen`, which would always end the game.
    sockets.ignore_signals(
      [:quit],
      () => sockets.receive_signals(
        [:quit],
        quits => tasks.race(
          () => cores.each(2, core => if core == 1 { listen(changes) }),
          () => with ScreenIo = TimedScreen { changes } { play(state, view) },
          () => wait_for_quit(quits),
        ),
      ),
    )
  }

  state = last_state
  ending
}

fn play<S: Copy + Owned>(
  take state: S,
  view: concurrent fn(edit S, Now, edit ui.ViewProvider),
) -> (S, ui.Ending) {
  ending = painter.run(edit state, (edit draft, edit provider) => {
    view(edit draft, Input.now(), edit provider)
  })

  (state, ending)
}

// While the game is away, the terminal turns Ctrl-\ into SIGQUIT, and that's a key like any other.
fn wait_for_quit(quits: sockets.SignalQueue) {
  while quits.next() is some(signal) {
    if not Input.is_stopped() { return Signals.exit_with_signal(signal) }
  }
}

fn new_parser() -> tui.InputParser { tui.InputParser.new(ui.Options {}.max_paste_bytes) }

fn listen(changes: tasks.Notify) {
  // Only the silence after it tells Esc from the start of another key, so that's timed here too.
  var parser = new_parser()
  loop {
    match tasks.limit_waits(parser.next_timeout() else forever, () => ScreenIo.read(read_size)) {
      :bytes(bytes) => parser.push(bytes)
      :timed_out => parser.flush()
      else => break
    }

    pass_on_keys(edit parser)
    if Input.is_stopped() {
      drop_input_until_back(changes)
      Input.resume()
    }
  }

  Input.add(:closed)

  // Returning would cancel the game, which may have input left to handle.
  _ = tasks.sleep(forever)
}

// While the game is away, the terminal reads whole lines, and holds keys back until the game takes
// it over again. So this goes on until a read that began after that finds nothing.
fn drop_input_until_back(changes: tasks.Notify) {
  while not tasks.is_canceled() {
    was_back = Input.is_back()

    // The last side starts first, so the read gets whatever is waiting.
    (_, input) =
      tasks.race(() => changes.wait_until(() => Input.is_back()), () => ScreenIo.read(read_size))
    if was_back and input is not :bytes(_) { return }

    // That may only be Ctrl-D. If the input has really ended, it will say so again.
    if input is :closed { _ = changes.wait_until(() => Input.is_back()) }
  }
}

// Ctrl-Z stops the clock here, however late the game gets to it.
fn pass_on_keys(edit parser: tui.InputParser) {
  var keys = List<u8>()
  while parser.next() is some(event) {
    key_bytes.add(edit keys, event, parser.last_bytes())
    if event is :key(:char('z'), :ctrl) {
      Input.add_and_stop(keys)
      parser = new_parser()
      return
    }
  }

  if not keys.is_empty() { Input.add(:bytes(keys)) }
}
