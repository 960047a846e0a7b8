import ./game { Game }
import ./solver

test "no chapter can be finished in fewer harvests than its par, and each has a month to spare" {
  set_time_limit(2m)
  for chapter in chapters {
    season = chapter.season
    expect solver.shortest_finish(Game(season.puzzle)).map(moves => moves.size) == season.par()
    expect season.puzzle.calendar.size == season.par() + 1
  }
}

test "only the first chapter has an order ready at the start, as their notes say" {
  ready = chapters.map(chapter => {
    puzzle = chapter.season.puzzle
    puzzle.comb.patches().count(patch => puzzle.orders.has(puzzle.comb.batch_of(patch)))
  })

  expect ready == [1, 0, 0, 0, 0, 0, 0, 0, 0, 0, 0, 0]
}
