import ./typist { burst_at, lonely_lap, one_lap }

test "everyone is drawn, and each step on a straight is one cell" {
  var frame = Frame.new((78, 15))
  steps = each(125, 126)
  draw(edit frame, one_lap(60), steps, 25s)
  expect "ABCDEF12345".bytes.all(mark => frame.text().has(mark))
  expect frame.text().lines()[13].char_list().find('@') == steps - 109
}

test "a rival casts a shadow away from the judge" {
  race = lonely_lap()
  rivals = [Point { x: 0, y: -80 }]
  expect pixel(Point { x: 0, y: -120 }, race, rivals).color == :numbered(Surface.cinders.unlit)
  expect pixel(Point { x: 60, y: -120 }, race, rivals).color == :numbered(Surface.cinders.lit)
  expect pixel(Point { x: 0, y: -40 }, race, rivals).color == :numbered(Surface.grass.lit)
}

test "a judge's light fades after their warning" {
  var race = lonely_lap()
  burst_at(edit race, [60])
  expect pixel(Point { x: 0, y: -120 }, race, []).color == :numbered(Surface.cinders.spent)
}
