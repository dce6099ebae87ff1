import ./league { League }
import ./passages
import ./rivals { Pace, Rival }
import ./typist { burst_at, lonely_lap, one_lap, ragged_race, step, walk_to }

fn listed(race: Race) -> List<(Text, Int, Bool)> {
  temptations(race)
    .map(found => (found.word.spelling(race.passage), found.keys, found.worst.is_warned))
}

test "a clean race has no tempting words" {
  var race = lonely_lap()
  walk_to(edit race, 168)
  expect temptations(race).is_empty()
}

test "each rushed word is named, whether or not it was seen" {
  var race = lonely_lap()
  burst_at(edit race, [19, 20, 41, 167])
  expect listed(race) == [("the", 2, true), ("cat", 1, false), ("stops", 1, true)]
}

test "a rushed space belongs to the word before it" {
  var race = lonely_lap()
  burst_at(edit race, [39])
  expect race.passage[39] == ' ' and listed(race) == [("the", 1, false)]
}

test "a word that runs into a judge's view is reported by its warning" {
  var race = lonely_lap()
  burst_at(edit race, [51, 52, 53])
  expect listed(race) == [("cat", 3, true)]
  expect temptations(race)[0].worst.footfall.at == 52
}

test "a word that two judges warn shows both warnings" {
  var race = Race.new("a".repeat(168), 5, :olympic)
  burst_at(edit race, [144, 152])
  expect temptations(race).map(found => found.worst.exposure)
    == [:in_sight(:home_straight), :in_sight(:finish_line)]
}

test "the report says who gave cover" {
  var race = one_lap(60)
  burst_at(edit race, [22])
  expect temptations(race)[0].worst.exposure == :screened(:east_bend, :amara)
}

test "each verdict says what came of the burst" {
  var alone = lonely_lap(), in_the_pack = one_lap(60)
  burst_at(edit alone, [41, 55, 65])
  burst_at(edit in_the_pack, [22])
  expect (temptations(alone) + temptations(in_the_pack)).map(found => found.worst.verdict())
    == ["nobody was looking", "WARNED by judge 2", "seen again by judge 2", "hidden by Amara"]
}

test "the report has every burst and warning, and nothing else" (rushed: List<u8>, pace: Pace) {
  var race = one_lap(pace)
  while race.status() == :walking {
    step(edit race, if rushed.has(u8(race.steps)) { 50ms } else { 200ms })
  }

  bursts = race.footfalls.filter(footfall => footfall.stride.is_burst())
  found = temptations(race)
  expect found.sum(line => line.keys) == bursts.size
  expect found.all(line => line.keys == bursts.count(footfall => line.word.has(footfall.at)))
  expect found.all(line => line.keys > 0)
  expect found.count(line => line.worst.is_warned) == race.warnings.size
}

// The report in its plainest form. It goes through the text word by word, and asks the judges.
fn plain_report(text: Str, race: Race) -> List<(Text, Int, Text)> {
  var lines = List<(Text, Int, Text)>(), start = 0
  for word in text.split(' ') {
    end = start + word.size + 1
    var verdicts = List<Text>()
    for index, footfall in race.footfalls {
      if not (footfall.stride.is_burst() and start <= footfall.at < end) { continue }
      verdict = plain_verdict(race, index)
      if verdict.starts_with("WARNED") and verdicts.any(other => other.starts_with("WARNED")) {
        lines.push(plain_line(word, verdicts))
        verdicts.clear()
      }

      verdicts.push(verdict)
    }

    if not verdicts.is_empty() { lines.push(plain_line(word, verdicts)) }
    start = end
  }

  lines
}

fn plain_line(word: Str, verdicts: [Text]) -> (Text, Int, Text) {
  gravest_first = ["WARNED", "seen", "hidden", "nobody"].flat_map(
    start => verdicts.filter(verdict => verdict.starts_with(start))
  )
  (word.replace(",", "").replace(".", ""), verdicts.size, gravest_first[0])
}

fn plain_verdict(race: Race, index: Size) -> Text {
  footfall = race.footfalls[index]
  walker = track.spot(:outer, race.passage.size - footfall.at)
  for judge in Judge.all {
    if race.warnings.has(Warning { judge, footfall: index }) {
      return "WARNED by judge {judge.number}"
    }

    if not judge.viewpoint().faces(walker) { continue }

    for rival in Rival.all {
      body = race.field.position(rival, footfall.time) else continue
      if judge.viewpoint().look_at(walker, [body]) == :screened { return "hidden by {rival.title}" }
    }

    return "seen again by judge {judge.number}"
  }

  "nobody was looking"
}

test "a ragged race on each real passage gets the plain report" (seed: u16, pace: Pace) {
  league = each(League.all)
  for passage in passages.all {
    race = ragged_race(passage.text, pace, seed, league)
    lines = temptations(race)
      .map(line => (line.word.spelling(race.passage), line.keys, line.worst.verdict()))
    expect lines == plain_report(passage.text, race)
  }
}

test "a real word can be warned by two judges" {
  text = passages.all[3].text
  var race = Race.new(text, 300, :olympic)
  burst_at(edit race, [11, 19])
  expect listed(race) == [("gazpacho", 1, true), ("gazpacho", 1, true)]
  expect plain_report(text, race).size == 2
}

test "a rushed wrong key is reported with the word that was due" {
  var race = lonely_lap()
  walk_to(edit race, 40)
  race.strike(' ', race.last_time() + 10ms)
  expect listed(race) == [("cat", 1, false)]
}
