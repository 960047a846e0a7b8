// A puzzle that's known to have a solution. The page plays nothing else.
import ./frame { Cell }
import ./game { Game, Puzzle, replay }
import ./position { carries_on }
import ./solver

pub type Season { pub readonly puzzle: Puzzle, pub readonly solution: List<Cell> }
  claim is_solution(@puzzle, @solution)
  // It can't be done in fewer.
  claim is_shortest(@puzzle, @solution)

spec fn is_shortest(puzzle: Puzzle, moves: [Cell]) -> Bool {
  not puzzle.start().can_win_within(moves.size - 1)
}

pub fn is_solution(puzzle: Puzzle, moves: [Cell]) -> Bool {
  claim result == puzzle.start().is_won_by(moves)

  replay(puzzle, moves) is some(game) and game.is_won()
}

// Returns none unless playing these moves, by the game's own rules, fills every order, and no
// fewer would.
pub fn Season.checked(take puzzle: Puzzle, take solution: List<Cell>) -> Season? {
  claim (result is none) == not (is_solution(puzzle, solution) and is_shortest(puzzle, solution))
  claim if result is some(season) { identical(season.puzzle, puzzle) }

  if not is_solution(puzzle, solution) { return none }
  if solver.can_finish_within(Game(puzzle), solution.size - 1) { return none }
  Season { puzzle, solution }
}

// Looks for the shortest solution, and checks it.
pub fn Season.solved(puzzle: Puzzle) -> Season? {
  claim (result is none) == not puzzle.start().can_win()
  claim if result is some(season) { identical(season.puzzle, puzzle) }

  solution = try solver.shortest_finish(Game(puzzle))
  if not is_solution(puzzle, solution) { return none }
  Season { puzzle, solution }
}

// The number of harvests that earns a gold rosette.
pub fn Season.par(self) -> Size {
  claim @puzzle.start().can_win_within(result) and not @puzzle.start().can_win_within(result - 1)

  @solution.size
}

// A way to win: keep the first `kept` harvests of the game so far, and then play `moves`.
pub data Advice { kept: Size, moves: List<Cell> }

// Keeps as many of the game's harvests as still leave a way to win.
pub fn Season.advise(self, game: Game) -> Advice {
  claim result.kept <= game.harvests.size
  claim is_solution(@puzzle, game.moves()[..result.kept] + result.moves)
  claim if identical(game.puzzle.value, @puzzle) {
    game.position_after(result.kept).is_won_by(result.moves)
      // No way from there is shorter.
      and not game.position_after(result.kept).can_win_within(result.moves.size - 1)
      // It takes back no harvest needlessly.
      and every later in result.kept + 1..game.harvests.size + 1 {
        not game.position_after(later).can_win()
      }
  }

  for kept in reverse 1..game.harvests.size + 1 {
    // Every later month that has been tried was already lost.
    invariant if identical(game.puzzle.value, @puzzle) {
      every later in kept..game.harvests.size + 1 { not game.position_after(later).can_win() }
    }

    moves = solver.shortest_finish(game.rewound(kept)) else continue
    proof carries_on(@puzzle.start(), game.moves()[..kept], moves)
    if is_solution(@puzzle, game.moves()[..kept] + moves) { return Advice { kept, moves } }
  }

  Advice { kept: 0, moves: @solution }
}
