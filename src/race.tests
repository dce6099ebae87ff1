import random
import ./typist { burst_at, lonely_lap, one_lap, ragged_race, step, three_quick_keys, walk_to }

test "only the right character moves the walker" {
  var race = Race.new("Go on", 60, :olympic)
  for i, key in "gGxo  ".char_list() { race.strike(key, 1s * i) }
  expect race.steps == 3
  expect race.footfalls.map(footfall => footfall.at) == [0, 0, 1, 1, 2, 3]
}

test "keys before the gun don't count" {
  var race = lonely_lap()
  race.strike('t', -1us)
  expect race == lonely_lap()
}

test "an empty passage is over before it starts" {
  var race = Race.new("", 60, :olympic)
  race.strike('a', 1s)
  expect race.status() == :finished and race.footfalls.is_empty()
}

test "a steady walker finishes clean at any speed" {
  var race = lonely_lap(each(League.all))
  gap = each(20ms, 200ms, 1h)
  while race.status() == :walking { step(edit race, gap) }
  expect race.status() == :finished and race.warnings.is_empty()
}

test "speeding up gradually is legal" {
  var race = lonely_lap()
  while race.status() == :walking { step(edit race, 400ms - 2ms * race.steps) }
  expect race.status() == :finished and race.warnings.is_empty()
}

test "stopping to think in front of a judge is legal" {
  var race = lonely_lap()
  walk_to(edit race, 60)
  step(edit race, 10m)
  walk_to(edit race, 80)
  expect race.warnings.is_empty()
}

test "a late start and two slow gaps are legal, even as the rhythm is being set" {
  var race = lonely_lap(each(League.all))
  step(edit race, each(0s, 1h))
  walk_to(edit race, each(1..12))
  step(edit race, 1h)
  walk_to(edit race, race.steps + each(0..3))
  step(edit race, 1h)
  walk_to(edit race, 168)
  expect race.footfalls.all(footfall => not footfall.stride.is_burst())
}

test "five slow keys are a new rhythm, and four aren't" {
  var race = lonely_lap()
  (slow_keys, warnings) = each((4, 0), (5, 1))
  walk_to(edit race, 55)
  for _ in 0..slow_keys { step(edit race, 1s) }
  walk_to(edit race, 80)
  expect race.warnings.size == warnings
}

test "a burst in plain sight is warned" {
  var race = lonely_lap()
  at = each(52, 64, 76)
  burst_at(edit race, [at])
  expect race.warnings == [Warning { judge: :back_straight, footfall: at }]
}

test "a burst in a blind spot is recorded, but not warned" {
  var race = lonely_lap()
  at = each(51, 77)
  burst_at(edit race, [at])
  expect race.footfalls[at].stride.is_burst() and race.warnings.is_empty()
}

test "the same burst is warned in the open, and not behind a rival" {
  var alone = lonely_lap(), in_the_pack = one_lap(60)
  burst_at(edit alone, [22])
  burst_at(edit in_the_pack, [22])
  expect alone.footfalls == in_the_pack.footfalls
  expect alone.is_warned_by(:east_bend) and in_the_pack.warnings.is_empty()
}

test "a wrong key can be a burst" {
  var race = lonely_lap()
  walk_to(edit race, 60)
  race.strike('#', race.last_time() + 10ms)
  expect race.steps == 60 and race.is_warned_by(:back_straight)
}

test "a sprint becomes the rhythm after five keys" {
  var race = lonely_lap()
  burst_at(edit race, [35, 36, 37, 38, 39, 40, 41])
  bursts = race.footfalls.filter(footfall => footfall.stride.is_burst())
  expect bursts.map(footfall => footfall.at) == [35, 36, 37, 38, 39]
}

test "two judges can't disqualify, however much they see" {
  var race = lonely_lap()
  burst_at(edit race, [15, 22, 29, 55, 65, 75])
  walk_to(edit race, 168)
  expect race.warnings.size == 2 and race.status() == :finished
}

test "a third judge disqualifies, and then keys do nothing" {
  var race = lonely_lap()
  burst_at(edit race, [20, 60, 100])
  expect race.status() == :disqualified
  before = race
  step(edit race, 1s)
  expect race == before
}

test "a third warning on the last key disqualifies" {
  var race = lonely_lap()
  burst_at(edit race, [20, 60, 167])
  expect race.steps == 168 and race.status() == :disqualified
}

test "the same keys are clean in Club, warned in County and disqualified in Olympic" {
  judges = League.all.map(
    league => three_quick_keys(league).race().warnings.map(warning => warning.judge.number)
  )
  expect judges == [[], [1], [1, 2, 3]]
}

test "a race that's judged again is the race that its keys make in the other league" {
  (raced, other) = (each(League.club, :county), each(League.all))
  expect three_quick_keys(raced).race().rejudged(other) == three_quick_keys(other).race()
}

test "a ragged typist's burst in one league is a burst in every stricter one" (
  seed: u16,
  pace: Pace,
) {
  club = ragged_race("the cat, ".repeat(18), pace, seed, :club)
  (county, olympic) = (club.rejudged(:county), club.rejudged(:olympic))
  for (easy, strict) in [(club, county), (county, olympic)] {
    for i, footfall in strict.footfalls {
      expect footfall.stride.is_burst() or not easy.footfalls[i].stride.is_burst()
    }
  }
}

// The rules in their plainest form: it shares only the stadium's geometry with the code.
test "a ragged typist is judged as the rules say" (seed: u16, pace: Pace, wait: u16) {
  (league, limit) = each((League.club, 4), (:county, 3), (:olympic, 2))
  var race = one_lap(pace, league), rng = random.new(seed)
  var gaps = List<Int>(), steps = 0, warned = List<Judge>()
  var time = 1ms * Int(wait)
  while warned.size < 3 and steps < 168 {
    gap = if rng.chance(0.04) { rng.below(120) } else { rng.between(120, 280) }
    recent = gaps.last_items(9)
    is_burst = recent.size >= 5 and recent.count(other => other > limit * gap) * 2 > recent.size
    if not race.footfalls.is_empty() { gaps.push(gap) }
    time += 1ms * gap
    walker = track.spot(:outer, 168 - steps)
    for judge in Judge.all {
      sight = judge.viewpoint().look_at(walker, race.field.positions(time))
      if is_burst and sight == :clear { _ = warned.push_unique(judge) }
    }

    is_right = rng.chance(0.9)
    race.strike(if is_right { race.passage[steps] } else { '#' }, time)
    if is_right { steps += 1 }
    expect race.steps == steps and race.warnings.map(warning => warning.judge) == warned
  }

  expect race.status() == if warned.size == 3 { :disqualified } else { :finished }
}
