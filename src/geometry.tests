test "a step is one row, or up to six columns" {
  from = Spot { row: 5, column: 20 }
  sign = each(1, -1)
  sideways = [0, 1, 6, 7, 12, 13].map(columns => Spot { row: 5, column: 20 + sign * columns })
  expect sideways.map(to => steps_between(from, to)) == [0, 1, 1, 2, 2, 3]
  expect steps_between(from, Spot { row: 5 + sign * 3, column: 27 }) == 5
}
