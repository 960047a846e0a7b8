// The rules of play, for claims to be about. None of this runs. The game and the search are each
// proved to follow it.
import ./comb { Comb }
import ./frame { Cell }
import ./honey { Batch, Honey }

// All that matters to the rest of a season: the blossoms still to come, and the orders still open.
pub spec data Position { comb: Comb, blossoms: List<Honey>, wanted: List<Batch> }

pub spec fn Position.allows(self, cell: Cell) -> Bool {
  @wanted.size > 0 and @blossoms.size > 0 and cell < @comb.cells.size
}

// One measure of that cell's honey for each cell of its patch.
pub spec fn Position.yield_at(self, cell: Cell) -> Batch {
  require cell < @comb.cells.size

  Batch { honey: @comb.cells[cell], measures: @comb.joined_to(cell).size }
}

// `Comb.is_repacked` settles what `repacked` gives.
pub spec fn Position.after(self, cell: Cell) -> Position {
  require @allows(cell)

  batch = @yield_at(cell)
  Position {
    comb: @comb.repacked(@comb.joined_to(cell), @blossoms[0]),
    blossoms: @blossoms[1..],
    wanted: @wanted.filter(order => order != batch),
  }
}

// It's none if any of the moves isn't allowed.
pub spec fn Position.after_all(self, moves: [Cell]) -> Position? {
  decreases moves.size

  if moves.size == 0 { return self }
  if not @allows(moves[0]) { return none }
  @after(moves[0]).after_all(moves[1..])
}

pub spec fn Position.is_won_by(self, moves: [Cell]) -> Bool {
  @after_all(moves) is some(end) and end.wanted.size == 0
}

// Whether any moves at all, however they're chosen, fill every order within this many harvests.
pub spec fn Position.can_win_within(self, harvests: Int) -> Bool {
  any moves: List<Cell> { moves.size <= harvests and @is_won_by(moves) }
}

pub spec fn Position.can_win(self) -> Bool {
  any moves: List<Cell> { @is_won_by(moves) }
}

// Moves can be played in two goes.
pub proof fn carries_on(start: Position, first: [Cell], rest: [Cell]) {
  decreases first.size
  claim identical(
    start.after_all(first + rest),
    if start.after_all(first) is some(middle) { middle.after_all(rest) } else { none },
  )

  if first.size > 0 and start.allows(first[0]) {
    carries_on(start.after(first[0]), first[1..], rest)
  }
}
