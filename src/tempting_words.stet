// The words in which the walker broke stride, which the report lists and the book counts.
import ./bursts { Burst, burst, is_true_account }
import ./race { Footfall, Race, Warning, is_seen_running }
import ./track { Judge }
import ./words { Word, is_word, word_at }

// A word in which the walker broke stride, with how many keys they rushed and the gravest of those.
pub data Temptation { word: Word, keys: Int, worst: Burst }

// In the order typed. A long word that's warned by two judges is listed once for each warning.
pub fn temptations(race: Race) -> List<Temptation> {
  claim never panics

  // Every word with a burst is named.
  claim every footfall in race.footfalls {
    if footfall.stride.is_burst() {
      any line in result { line.word.has(footfall.at) }
    }
  }

  // No other word is, and each line's verdict is the true one for a burst in that word.
  claim every line in result { is_deserved(line, race) }

  // No warning is left out.
  claim every warning in race.warnings {
    any line in result { shows_warning(line, race, warning) }
  }

  // The words are in order, and none is repeated without need.
  claim is_in_order(result)

  // A word is never excused if a judge saw it run.
  claim every line in result { is_not_excused(line, race, race.footfalls.size) }

  // Each rushed key is counted once, and with its own word.
  claim every word: Word {
    if is_word(word, race.passage) {
      keys_listed(result, word) == keys_rushed(race.footfalls, word)
    }
  }

  claim result.sum(line => line.keys)
    == race.footfalls.count(footfall => footfall.stride.is_burst())

  var found = List<Temptation>()
  for index in 0..race.footfalls.size {
    invariant every footfall in race.footfalls[..index] {
      if footfall.stride.is_burst() {
        any line in found { line.word.has(footfall.at) }
      }
    }

    invariant every line in found { is_deserved(line, race) }
    invariant every warning in race.warnings {
      if warning.footfall < index {
        any line in found { shows_warning(line, race, warning) }
      }
    }

    invariant found.sum(line => line.keys)
      == race.footfalls[..index].count(footfall => footfall.stride.is_burst())
    invariant every line in found { line.keys <= index }
    invariant is_in_order(found)
    invariant every line in found { is_not_excused(line, race, index) }
    invariant every line in found {
      every later in index..race.footfalls.size { line.word.start <= race.footfalls[later].at }
    }

    next = burst(race, index) else continue
    word = word_at(race.passage, next.footfall.at)
    if edit found.last() is some(last)
        and last.word == word
        and not (last.worst.is_warned and next.is_warned) {
      last.keys += 1
      if next.gravity() > last.worst.gravity() { last.worst = next }
    } else {
      found.push(Temptation { word, keys: 1, worst: next })
    }
  }

  found
}

spec fn is_deserved(line: Temptation, race: Race) -> Bool {
  is_word(line.word, race.passage)
    and line.word.has(line.worst.footfall.at)
    and line.keys >= 1
    and any index in 0..race.footfalls.size { is_true_account(line.worst, race, index) }
}

spec fn shows_warning(line: Temptation, race: Race, warning: Warning) -> Bool {
  line.worst.is_warned
    and line.worst.exposure == :in_sight(warning.judge)
    and race.footfalls.get(warning.footfall) == some(line.worst.footfall)
}

// Only the first `struck` footfalls are looked at.
spec fn is_not_excused(line: Temptation, race: Race, struck: Int) -> Bool {
  line.worst.exposure is :in_sight(_) or every index, footfall in race.footfalls {
    if index < struck and line.word.has(footfall.at) {
      every judge: Judge { not is_seen_running(race.field, footfall, judge) }
    }
  }
}

// The words follow the passage, and one is repeated only to show another warning.
spec fn is_in_order(lines: [Temptation]) -> Bool {
  every i in 1..lines.size {
    lines[i - 1].word.end <= lines[i].word.start
      or (lines[i - 1].word == lines[i].word
        and lines[i - 1].worst.is_warned
        and lines[i].worst.is_warned)
  }
}

spec fn keys_listed(lines: [Temptation], word: Word) -> Int {
  lines.sum(line => if line.word == word { line.keys } else { 0 })
}

spec fn keys_rushed(footfalls: [Footfall], word: Word) -> Int {
  footfalls.count(footfall => footfall.stride.is_burst() and word.has(footfall.at))
}
