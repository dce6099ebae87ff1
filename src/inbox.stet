// Holds input from when it arrives until the game has finished with it, along with when it arrived.
import screen_io { ScreenIo }
import tasks
import ./clocks { Now }
import ./game_clock { GameClock }

// How much to read from the terminal at a time, which is as much as `ui.run` asks for.
pub const read_size = 4096

pub locked port Inbox = Arrivals {
  add,
  next,
  finish,
  is_idle,
  now,
  stop_clock,
  restart_clock,
  is_clock_stopped,
}

// The keys that one read of the terminal gave.
data Arrival { input: ScreenIo.read, at: Now }

pub type Arrivals {
  changes: tasks.Notify,
  clock: GameClock,
  waiting: Deque<Arrival> = Deque(),
  handling: Now? = none,  // when the input that the game is busy with arrived
}

// It wakes `changes` when input arrives, and when the game finishes with some.
pub fn new(changes: tasks.Notify) -> Arrivals { Arrivals { changes, clock: GameClock.new() } }

fn Arrivals.add(edit self, take input: ScreenIo.read) {
  @waiting.push_back(Arrival { input, at: @clock.now() })
  @changes.wake_all()
}

// Gives the game the oldest input, which it's busy with until it calls `finish`.
fn Arrivals.next(edit self) -> ScreenIo.read? {
  arrival = try @waiting.pop_front()
  @handling = arrival.at
  arrival.input
}

fn Arrivals.finish(edit self) {
  if @handling.take() is not none { @changes.wake_all() }
}

// Whether the game has finished with all the input so far.
fn Arrivals.is_idle(self) -> Bool { @handling is none and @waiting.is_empty() }

// The moment that the game has got to, which is never past input that it hasn't finished with.
fn Arrivals.now(self) -> Now { @handling else @waiting.first()?.at else @clock.now() }

// Both cores reach the clock through the inbox, so that one lock covers the two. Otherwise input
// could be timed before a `now` that the game had already been told.
fn Arrivals.stop_clock(edit self) { @clock.stop() }

fn Arrivals.restart_clock(edit self) { @clock.restart() }

fn Arrivals.is_clock_stopped(self) -> Bool { @clock.is_stopped() }
