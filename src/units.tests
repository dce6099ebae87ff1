test "five characters make a word" {
  expect words_per_minute(300, 1m) == 60
  expect words_per_minute(298, 1m) == 60
  expect words_per_minute(1, 0s) is none
}
