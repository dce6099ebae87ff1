import ./passages
import ./typist { Script, book_of, three_quick_keys }

fn warm_up(league: League) -> Event { Event { league, passage: passages.all[0].text.char_list() } }

fn Book.has_only(self, league: League, hundredths: Int, speed: Int) -> Bool {
  @records == Map.of_pairs([(warm_up(league), Record { hundredths, speed })])
}

test "a finish counts only in its own league, with warnings or without" {
  expect book_of([three_quick_keys(:club)]).has_only(:club, 3242, 61)
  expect book_of([three_quick_keys(:county)]).has_only(:county, 3242, 61)
  expect book_of([three_quick_keys(:olympic)]).records.is_empty()
}

test "a record is set, equalled, beaten and missed" {
  var book = Book.new()
  for (script, comparison, best, speed) in [
    (Script {}, Comparison.first, 3280, 60),
    (Script { wait: 209ms }, Comparison.equalled, 3280, 60),
    (Script { wait: 210ms }, Comparison.missed(1), 3280, 60),
    (Script { gap: 190ms }, Comparison.beat(163), 3117, 63),
    (Script {}, Comparison.missed(163), 3117, 63),
  ] {
    expect book.compare(script.race()) == comparison
    book.enter(script.race())
    expect book.has_only(:club, best, speed)
  }
}

test "a tie leaves the old record, even with a quicker time that shows another speed" {
  (slower, quicker) = (Script { wait: 92ms, gap: 199ms }, Script { wait: 83ms, gap: 199ms })
  expect book_of([quicker]).has_only(:club, 3252, 61)
  expect book_of([slower, quicker]).has_only(:club, 3252, 60)
}

test "a barred finish sets no record" {
  expect book_of([Script { wrong_keys: 18 }]).has_only(:club, 3640, 54)
  expect book_of([Script { gap: 39ms }]).has_only(:club, 655, 300)

  barred = each(Script { wrong_keys: 19 }, Script { gap: 38ms })
  expect book_of([barred]).records.is_empty() and Book.new().compare(barred.race()) is none
}

fn rushing(keys: [Int]) -> Script { Script { odd_gaps: keys.map(key => (key, 40ms)) } }

test "a word counts once in a race, in lower case, and not if the race is given up" {
  var book = book_of([rushing([19, 66, 83]), rushing([24, 66]), rushing([11, 66])])
  var given_up = Race.new(passages.all[0].text, 5, :club)
  for (key, gap) in rushing([11]).keys()[..30] { given_up.strike(key, given_up.last_time() + gap) }
  book.enter(given_up)
  expect book.weak_words() == [("the", 3), ("foot", 1), ("ground", 1)]
}

test "words count in a disqualification, and in a finish that sets no record" {
  book = book_of([three_quick_keys(:olympic), Script { ..rushing([19 + 19]), wrong_keys: 19 }])
  expect book.records.is_empty()
  expect book.weak_words() == [("the", 2), ("nearby", 1), ("there", 1)]
}

test "only the ten most tempting words are listed" {
  words = Map.of("a b c d e f g h i j k z".words().list().reversed(), word => ("{word}", 1))
  var book = Book { words }
  book.words["z"] = 2
  expect book.weak_words().map(((word, _)) => word).join("") == "zabcdefghi"
}

// The book's rules in their plainest form.
test "the book has the best fair finish of each event, and a count for each word" (
  races: [(u16, League, Bool); 6],
) {
  var book = Book.new(), best = Map<(League, Int), (Int, Int)>(), counts = Map<Text, Int>()
  for (seed, league, is_second) in races {
    text = passages.all[Int(is_second)].text
    race = typist.ragged_race(text, 5 + Int(seed) % 296, seed, league)
    book.enter(race)

    micros = race.last_time().micros()
    speed = (F64(text.size) * 12e6 / F64(micros)).round().to_int_clamped(0, 9999)
    wrong = race.footfalls.count(footfall => footfall.key == '#')
    is_fair = race.status() == :finished and wrong * 9 <= text.size and speed <= 300
    if is_fair and micros / 10_000 < (best.get((league, Int(is_second)))?.0 else Int.max_value()) {
      best[(league, Int(is_second))] = (micros / 10_000, speed)
    }

    var tempted = Set<Text>(), start = 0
    for word in text.lower_ascii().split(' ') {
      end = start + word.size + 1
      if race.footfalls.any(footfall => footfall.stride.is_burst() and start <= footfall.at < end) {
        tempted.add(word.replace(",", "").replace(".", ""))
      }

      start = end
    }

    for word in tempted { counts.increment(word) }
  }

  expect book.words == counts and book.records.size == best.size
  for (league, number), (hundredths, speed) in best {
    event = Event { league, passage: passages.all[number].text.char_list() }
    expect book.records.get(event) == Record { hundredths, speed }
  }
}
