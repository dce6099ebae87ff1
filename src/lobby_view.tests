import ./player { in_lobby }

test "the arrows choose the passage and the rivals" {
  var player = in_lobby(40)
  player.press("\x1b[B\x1b[C")
  expect player.screen().contains("The Last Bus")
  expect player.screen().contains("about 45 words")
  player.press("\r")
  expect player.screen().contains("A punctual archaeologist")
}

test "the other two arrows go back" {
  var player = in_lobby(40)
  player.press("\x1b[A\x1b[D")
  expect player.app == App { league: :olympic, pace: 35, passage: passages.all.size - 1 }
}

test "Tab goes round the leagues, and the lobby explains each one's limit" {
  var player = in_lobby(40, :club)
  for (name, limit) in [
    ("Club", "four times"),
    ("County", "three times"),
    ("Olympic", "twice"),
    ("Club", "four times"),
  ] {
    screen = player.screen_words()
    expect screen.contains("League {name}") and screen.contains("more than {limit} as fast")
    expect not screen.contains("…")
    player.press("\t")
  }
}
