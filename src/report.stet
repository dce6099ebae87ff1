// What there is to say about a race: who could see what, and which words broke stride.
import ./race { Footfall, Race, Warning, is_seen_running }
import ./rivals { Field, Rival }
import ./sight { Sight }
import ./track { Judge }

pub type Exposure = blind_spot | screened(Judge, Rival) | in_sight(Judge)

// Who could see a walker who has taken this many steps at this time.
pub fn exposure(field: Field, steps: Size, time: Duration) -> Exposure {
  spec scene = field.scene(steps, time)
  claim never panics

  // It agrees with each judge's own sight, which is what decides a warning.
  claim every judge: Judge {
    judge.sight_of(scene) == match result {
      :in_sight(watcher) if watcher == judge => Sight.clear
      :screened(watcher, _) if watcher == judge => :screened
      else => :out_of_view
    }
  }

  // The rival who's named is on the track, and in that judge's way.
  claim if result is :screened(judge, rival) {
    field.position(rival, time) is some(body)
      and sight.blocks(body, judge.viewpoint().eye, scene.walker)
  }

  walker = field.walker_spot(steps)
  judge = track.judge_facing(walker) else return :blind_spot
  cover = Rival.all.first_where(rival => {
    field.position(rival, time) is some(body) and sight.blocks(body, judge.viewpoint().eye, walker)
  })

  if cover is some(rival) { :screened(judge, rival) } else { :in_sight(judge) }
}

// A burst that was in sight but isn't warned was seen by a judge who had already given a warning.
pub data Burst { footfall: Footfall, exposure: Exposure, is_warned: Bool }

// The footfall at this position in the record, if it was a burst.
pub fn burst(race: Race, index: Size) -> Burst? {
  require index < race.footfalls.size
  claim never panics
  claim (result is not none) == race.footfalls[index].stride.is_burst()
  claim if result is some(found) { is_true_account(found, race, index) }

  footfall = race.footfalls[index]
  if not footfall.stride.is_burst() { return none }
  Burst {
    footfall,
    exposure: exposure(race.field, footfall.at, footfall.time),
    is_warned: race.warnings.any(warning => warning.footfall == index),
  }
}

// Whether this tells of the burst at `index` in the record just as the judges dealt with it.
pub spec fn is_true_account(found: Burst, race: Race, index: Int) -> Bool {
  race.footfalls.get(index) == some(found.footfall)
    and found.footfall.stride.is_burst()
    and found.exposure == exposure(race.field, found.footfall.at, found.footfall.time)
    and every judge: Judge {
      (found.exposure == :in_sight(judge)) == is_seen_running(race.field, found.footfall, judge)
        and (found.exposure == :in_sight(judge) and found.is_warned)
          == any warning in race.warnings { warning.judge == judge and warning.footfall == index }
        and if found.exposure == :in_sight(judge) and not found.is_warned {
          any warning in race.warnings { warning.judge == judge and warning.footfall < index }
        }
    }
    and (found.exposure is :in_sight(_) or not found.is_warned)
}

// The latest burst after this time that was warned, or else just the latest.
pub fn newsworthy_burst(race: Race, since: Duration) -> Burst? {
  if race.warnings.last() is some(warning) and race.footfalls[warning.footfall].time > since {
    return burst(race, warning.footfall)
  }

  latest = try race.footfalls.find_last_where(footfall => footfall.stride.is_burst())
  if race.footfalls[latest].time > since { burst(race, latest) } else { none }
}

pub fn Burst.verdict(self) -> Text {
  match @exposure {
    :blind_spot => "nobody was looking"
    :screened(_, rival) => "hidden by {rival.title}"
    :in_sight(judge) if @is_warned => "WARNED by judge {judge.number}"
    :in_sight(judge) => "seen again by judge {judge.number}"
  }
}

fn Burst.gravity(self) -> Int {
  match @exposure {
    :blind_spot => 0
    :screened(_, _) => 1
    :in_sight(_) => if @is_warned { 3 } else { 2 }
  }
}

// The characters from `start` up to `end`, with their punctuation and the space after them. That
// space is struck in the same rush as the word.
pub data Word { start: Int, end: Int }

pub fn Word.has(self, at: Int) -> Bool { @start <= at < @end }

// One whole word: it starts after a space and runs to the next, or else to an end of the passage.
pub spec fn is_word(word: Word, passage: [Char]) -> Bool {
  0 <= word.start < word.end <= passage.size
    and (word.start == 0 or passage[word.start - 1] == ' ')
    and (word.end == passage.size or passage[word.end - 1] == ' ')
    and every at in word.start..word.end - 1 { passage[at] != ' ' }
}

pub fn word_at(passage: [Char], at: Size) -> Word {
  require at < passage.size
  claim never panics
  claim 0 <= result.start <= at < result.end <= passage.size
  claim is_word(result, passage)

  start = if passage[..at].find_last_where(c => c == ' ') is some(space) { space + 1 } else { 0 }
  end = if passage[at..].find(' ') is some(space) { at + space + 1 } else { passage.size }
  Word { start, end }
}

pub fn Word.spelling(self, passage: [Char]) -> Text {
  var text = ""
  for character in passage[@start..@end] { text.push_char(character) }
  text.trim_chars(word_edges)
}

const word_edges = ascii_set(" ,.;:!?")

// A word in which the walker broke stride, with how many keys they rushed and the gravest of those.
pub data Temptation { word: Word, keys: Int, worst: Burst }

// In the order typed. A long word that's warned by two judges is listed once for each warning.
pub fn temptations(race: Race) -> List<Temptation> {
  claim never panics

  // Every word with a burst is named.
  claim every footfall in race.footfalls {
    if footfall.stride.is_burst() {
      any line in result { line.word.start <= footfall.at < line.word.end }
    }
  }

  // No other word is, and each line's verdict is the true one for a burst in that word.
  claim every line in result { is_deserved(line, race) }

  // No warning is left out.
  claim every warning in race.warnings {
    any line in result { shows_warning(line, race, warning) }
  }

  // The words are in order, and none is repeated without need.
  claim is_in_order(result)

  // A word is never excused if a judge saw it run.
  claim every line in result { is_not_excused(line, race, race.footfalls.size) }

  // Each rushed key is counted once, and with its own word.
  claim every word: Word {
    if is_word(word, race.passage) {
      keys_listed(result, word) == keys_rushed(race.footfalls, word)
    }
  }

  claim result.sum(line => line.keys)
    == race.footfalls.count(footfall => footfall.stride.is_burst())

  var found = List<Temptation>()
  for index in 0..race.footfalls.size {
    invariant every footfall in race.footfalls[..index] {
      if footfall.stride.is_burst() {
        any line in found { line.word.start <= footfall.at < line.word.end }
      }
    }

    invariant every line in found { is_deserved(line, race) }
    invariant every warning in race.warnings {
      if warning.footfall < index {
        any line in found { shows_warning(line, race, warning) }
      }
    }

    invariant found.sum(line => line.keys)
      == race.footfalls[..index].count(footfall => footfall.stride.is_burst())
    invariant every line in found { line.keys <= index }
    invariant is_in_order(found)
    invariant every line in found { is_not_excused(line, race, index) }
    invariant every line in found {
      every later in index..race.footfalls.size { line.word.start <= race.footfalls[later].at }
    }

    next = burst(race, index) else continue
    word = word_at(race.passage, next.footfall.at)
    if edit found.last() is some(last)
        and last.word == word
        and not (last.worst.is_warned and next.is_warned) {
      last.keys += 1
      if next.gravity() > last.worst.gravity() { last.worst = next }
    } else {
      found.push(Temptation { word, keys: 1, worst: next })
    }
  }

  found
}

spec fn is_deserved(line: Temptation, race: Race) -> Bool {
  is_word(line.word, race.passage)
    and line.word.start <= line.worst.footfall.at < line.word.end
    and line.keys >= 1
    and any index in 0..race.footfalls.size { is_true_account(line.worst, race, index) }
}

spec fn shows_warning(line: Temptation, race: Race, warning: Warning) -> Bool {
  line.worst.is_warned
    and line.worst.exposure == :in_sight(warning.judge)
    and race.footfalls.get(warning.footfall) == some(line.worst.footfall)
}

// Only the first `struck` footfalls are looked at.
spec fn is_not_excused(line: Temptation, race: Race, struck: Int) -> Bool {
  line.worst.exposure is :in_sight(_) or every index, footfall in race.footfalls {
    if index < struck and line.word.start <= footfall.at < line.word.end {
      every judge: Judge { not is_seen_running(race.field, footfall, judge) }
    }
  }
}

// The words follow the passage, and one is repeated only to show another warning.
spec fn is_in_order(lines: [Temptation]) -> Bool {
  every i in 1..lines.size {
    lines[i - 1].word.end <= lines[i].word.start
      or (lines[i - 1].word == lines[i].word
        and lines[i - 1].worst.is_warned
        and lines[i].worst.is_warned)
  }
}

spec fn keys_listed(lines: [Temptation], word: Word) -> Int {
  lines.sum(line => if line.word == word { line.keys } else { 0 })
}

spec fn keys_rushed(footfalls: [Footfall], word: Word) -> Int {
  footfalls.count(footfall => footfall.stride.is_burst() and word.start <= footfall.at < word.end)
}
