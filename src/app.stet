// The way from the lobby through a race to its report, and back.
import ./book { Book }
import ./book_file { Choice }
import ./clocks { Now, Stopwatch }
import ./heat { Heat }
import ./league { League }
import ./passages
import ./race { Race }
import ./record { Comparison }
import ./rivals { Pace, fastest_pace, slowest_pace }
import ./units

pub const countdown = 3s

// The next field's pace, as a percentage of the player's last speed. It leaves only the best rival
// faster than they were, and not by much.
const rematch_percent = 95

pub data App {
  league: League = :club,
  pace: Pace,
  passage: Size = 0,
  heat: Heat? = none,       // There's none in the lobby.
  book: Book = Book.new(),  // as this game last read or saved it
  can_save: Bool = true,    // whether the last save worked, or else the first looks likely to
  shows_book: Bool = false,
}

pub fn App.choose(edit self, choice: Choice) {
  (@league, @passage, @pace) = (choice.league, choice.passage, choice.pace)
}

pub fn App.change_league(edit self) { @league = @league.stricter() else :club }

pub fn App.change_pace(edit self, change: Int) {
  @pace = (@pace + change).clamp(slowest_pace, fastest_pace)
}

pub fn App.change_passage(edit self, change: Int) {
  @passage = (@passage + change).floor_mod(passages.all.size)
}

pub fn App.start(edit self, now: Now) {
  race = Race.new(passages.all[@passage].text, @pace, @league)
  @heat = Heat { race, clock: Stopwatch { zero: now.game + countdown }, last_key: now }
}

// Goes back to the lobby. Rivals give cover only if they're near, so after a race that ran to its
// end, the next field is matched to the player's speed.
pub fn App.leave_heat(edit self) {
  heat = @heat.take() else return
  race = heat.race
  if race.status() == :walking { return }

  if units.words_per_minute(race.steps, race.last_time()) is some(speed) {
    @change_pace(speed * rematch_percent / 100 - @pace)
  }

  if race.status() == :finished { @change_passage(1) }
}

// What the lobby will offer after this heat.
pub fn App.next_choice(self) -> Choice {
  var lobby = copy self
  lobby.leave_heat()
  Choice { league: lobby.league, passage: lobby.passage, pace: lobby.pace }
}

// Returns a race that has ended, but only once, so that it goes in the book only once.
pub fn App.take_result(edit self) -> Race? {
  edit heat = @heat else return none
  if heat.race.status() == :walking or heat.is_result_taken { return none }
  heat.is_result_taken = true
  heat.race
}

pub fn App.set_comparison(edit self, comparison: Comparison?) {
  if edit @heat is some(heat) { heat.comparison = comparison }
}
