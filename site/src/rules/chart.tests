import ./helpers { at }

const drawing = """
  # # # # # # # # #
   ~ . . . . . . .
  ~ ~ . . Q . * . .
   ~ @ . . . . . .
  ~ ~ . * . Z . . .
  """

test "a drawing gives the ground, the spots and a route from west to east" {
  chart = parse(drawing) else panic("the drawing is sound")
  expect chart.spots
    == [Spot { letter: 'Q', node: at(8, 2) }, Spot { letter: 'Z', node: at(10, 4) }]
  expect chart.route[..3] == [at(3, 3), at(5, 3), at(6, 4)] and chart.route.last() == at(12, 2)
  expect at(3, 1).cells().map(cell => chart.sheet.ground[cell])
    == [:land, :land, :land, :water, :water, :ice]
}

expect parse("") is none
expect parse(drawing.replace("@", "*")) is none
