import ./game { replay }

test "a wild season has its grade's orders, none ready at the start, and a month to spare" (
  grade: Grade,
  seed: Int,
) {
  set_time_limit(2m)
  season = grow(grade, seed)
  puzzle = season.puzzle
  expect replay(puzzle, season.solution) is some(game) and game.is_won()
  expect puzzle.orders.size == grade.orders
  expect puzzle.orders.all(order => order.measures >= grade.smallest_order)
  expect season.par() == grade.orders + grade.merges
  expect puzzle.calendar.size == season.par() + 1
  expect not puzzle.comb.patches().any(patch => puzzle.orders.has(puzzle.comb.batch_of(patch)))
}

test "a seed always gives the same season, and the next seed gives another" {
  expect grow(:gentle, 7) == grow(:gentle, 7)
  expect grow(:gentle, 7) != grow(:gentle, 8)
}
