import ./typist { burst_at, lonely_lap, one_lap, walk_to }

test "a walker at the field's pace finishes in the middle of it" {
  var race = one_lap(60)
  walk_to(edit race, 168)
  expect final_place(race) == 4
  expect standings(race).map(line => line.rival?.title else "You")
    == ["Amara", "Bruno", "Chen", "You", "Dasha", "Emil", "Farid"]
}

test "each rival who's beaten is one place gained, and a dead heat is enough" {
  (rival, place) =
    each((Rival.amara, 1), (:bruno, 2), (:chen, 3), (:dasha, 4), (:emil, 5), (:farid, 6))
  lost = each(0, 1)
  var race = Race.new("a", each(5, 45, 300), :olympic)
  race.strike('a', race.field.finish_time(rival) + 1us * lost)

  var names: List<Str> = ["Amara", "Bruno", "Chen", "Dasha", "Emil", "Farid"]
  names.insert(place + lost - 1, "You")
  expect final_place(race) == place + lost
  expect standings(race).map(line => line.rival?.title else "You") == names
}

test "a dead heat goes to the player" {
  var race = Race.new("a", 60, :olympic)
  (behind, place) = each((0us, 1), (1us, 2))
  race.strike('a', race.field.finish_time(:amara) + behind)
  expect final_place(race) == place
}

test "a disqualified leader comes last, with no time" {
  var race = lonely_lap()
  burst_at(edit race, [20, 60])
  walk_to(edit race, 167)
  expect place_at(race, race.last_time()) == 1
  burst_at(edit race, [167])
  expect place_at(race, race.last_time()) is none
  expect standings(race).last() == Standing { rival: none, time: none }
}
