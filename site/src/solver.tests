import ./almanac { chapters }
import ./comb { random_comb }
import ./game { Game, Puzzle, replay }
import ./honey { Batch, Honey }
import ./shapes { Shape }

// Tries every cell in every month, by the game's own rules.
fn fewest_by_trying_all(game: Game) -> Int? {
  if game.is_won() { return 0 }
  var counts = List<Int>()
  for cell in 0..game.comb.cells.size {
    next = game.after(cell) else continue
    if fewest_by_trying_all(next) is some(count) { counts.push(count + 1) }
  }

  counts.min()
}

test "the search finds a finish whenever there is one, and none is shorter" {
  seed = each(0..20)
  shape = each(Shape.small_star, Shape.small_wheel, Shape.small_snail)
  orders: List<Batch> = [
    Batch { honey: :clover, measures: 3 + seed % 4 },
    Batch { honey: :heather, measures: 2 + seed % 5 },
  ]
  comb = random_comb(shape, u32(seed))
  puzzle = Puzzle { comb, calendar: [:heather, :clover, :lime], orders }
  found = shortest_finish(Game(puzzle))
  expect found.map(moves => Int(moves.size)) == fewest_by_trying_all(Game(puzzle))
  if found is some(moves) { expect replay(puzzle, moves) is some(game) and game.is_won() }
}

// Both of these seasons have four orders, two of them for one honey. This plays the solution until
// four months are left, and then its next move or a stray one.
test "the search agrees with trying every move, late in the largest seasons" {
  set_time_limit(2m)
  season = chapters[each(9, 11)].season
  game = replay(season.puzzle, season.solution[..4]) else panic("a move was refused")
  var answers = List<Int?>()
  for cell in [season.solution[4], 0, 17, 35] {
    next = game.after(cell) else panic("a move was refused")
    answers.push(fewest_by_trying_all(next))
    expect shortest_finish(next).map(moves => Int(moves.size)) == answers[answers.size - 1]
  }

  expect answers.has(2) and answers.has(none)
}
