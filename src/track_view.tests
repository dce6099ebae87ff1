import ./typist { burst_at, lonely_lap, one_lap }

test "everyone is drawn, and each step on a straight is one cell" {
  var frame = Frame.new((78, 15))
  steps = each(125, 126)
  draw(edit frame, one_lap(60), steps, 25s)
  expect "ABCDEF12345".bytes.all(mark => frame.text().has(mark))
  expect frame.text().lines()[13].char_list().find('@') == steps - 109
}

test "a rival casts a shadow away from the judge" {
  rivals = [Point { x: 0, y: -80 }]
  expect pixel(Point { x: 0, y: -120 }, [], rivals).color == :numbered(Surface.cinders.unlit)
  expect pixel(Point { x: 60, y: -120 }, [], rivals).color == :numbered(Surface.cinders.lit)
  expect pixel(Point { x: 0, y: -40 }, [], rivals).color == :numbered(Surface.grass.lit)
}

test "a judge's light fades after their warning" {
  expect pixel(Point { x: 0, y: -120 }, [:back_straight], []).color
    == :numbered(Surface.cinders.spent)
}

test "a judge holds up a red card only from the moment of their warning" {
  var race = lonely_lap(), frame = Frame.new((78, 15))
  burst_at(edit race, [20, 60])
  draw(edit frame, race, 20, race.footfalls[20].time)
  cards = frame.runs().flat_map(row => row.filter(run => run.style == red_card_style))
  expect cards.map(card => card.text) == [" 1 "]
}
