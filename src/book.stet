// The record book: the best time for each passage in each league, and the words that tempt most.
import bytes { Bytes }
import ./league { League }
import ./race { Race }
import ./record { Comparison, Record }
import ./tempting_words { temptations }

// A record belongs to the text itself, so it can't stray to another passage if the list changes.
pub data Event { league: League, passage: List<Char> }

pub type Book {
  pub readonly records: Map<Event, Record> = Map(),
  pub readonly words: Map<Text, Int> = Map(),  // how many races each word tempted the player in
}
  claim every method { keeps_records(old self, self) }

pub Book is Bytes

// No record is lost, and each stays just as it is unless a faster one takes its place.
pub spec fn keeps_records(before: Book, after: Book) -> Bool {
  every event, was in before.records {
    after.records.get(event) is some(now) and (now == was or now.hundredths < was.hundredths)
  }
}

// Any record that's new is the one that this race earned, under the race's own passage and league.
pub spec fn adds_only(race: Race, before: Book, after: Book) -> Bool {
  every event, now in after.records {
    before.records.get(event) == some(now)
      or (event.league == race.league
        and event.passage == race.passage
        and record.is_earned(now, race))
  }
}

pub fn Book.new() -> Book {
  claim result.records.is_empty() and result.words.is_empty()

  Book {}
}

fn event_of(race: Race) -> Event { Event { league: race.league, passage: race.passage } }

pub fn Book.best(self, league: League, passage: Str) -> Record? {
  @records.get(Event { league, passage: passage.char_list() })
}

// How a race measures up to its record. It's none if the race can't set one.
pub fn Book.compare(self, race: Race) -> Comparison? {
  (try record.of(race)).compare(@records.get(event_of(race)))
}

pub fn Book.enter(edit self, race: Race) {
  claim adds_only(race, old self, self)

  // After a finish that counts, the record is at least as fast.
  claim if record.is_eligible(race) {
    @records.get(Event { league: race.league, passage: race.passage }) is some(best)
      and best.hundredths * 10_000 <= race.last_time().micros()
  }

  // Giving up changes nothing.
  claim if race.status() == :walking { identical(self, old self) }

  if race.status() == :walking { return }

  if record.of(race) is some(time)
      and time.compare(@records.get(event_of(race))) is :first | :beat(_) {
    @records[event_of(race)] = time
  }

  words = temptations(race).map(line => line.word.spelling(race.passage).lower_ascii())
  for word in Set.of(words) { @words.increment(word) }
}

// The ten most tempting words and their counts, highest first, with ties in alphabetical order.
pub fn Book.weak_words(self) -> List<(Text, Int)> {
  var ranked = @words.map((word, count) => (word, count))
  ranked.sort_by(((word, count)) => (-count, word[..]))
  ranked.truncate(10)
  ranked
}
