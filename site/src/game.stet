// One try at a puzzle: the harvests so far, and the comb that they've left.
import ./comb { Comb, same_harvest }
import ./frame { Cell }
import ./honey { Batch, Honey }
import ./position { Position, carries_on }

part proofs/game

// `calendar` has a blossom for each month of the season, and a month allows one harvest.
pub data Puzzle { comb: Comb, calendar: List<Honey>, orders: List<Batch> }
  // No two orders are alike, so a harvest can't fill more than one.
  where are_distinct(orders)

pub fn are_distinct(orders: [Batch]) -> Bool {
  every later in 0..orders.size {
    every earlier in 0..later { orders[earlier] != orders[later] }
  }
}

pub spec fn Puzzle.start(self) -> Position {
  Position { comb: @comb, blossoms: @calendar, wanted: @orders }
}

pub spec fn Puzzle.allows(self, moves: [Cell]) -> Bool { @start().after_all(moves) is not none }

pub data Harvest { cell: Cell, batch: Batch }

pub type Game {
  pub readonly puzzle: Frozen<Puzzle>,
  pub readonly comb: Comb,
  pub readonly harvests: List<Harvest>,
}
  claim @harvests.size <= @puzzle.calendar.size
  // The comb is the one that these harvests leave, and each of them was allowed.
  claim identical(
    @puzzle.start().after_all(cells_of(@harvests)),
    some(position_of(@puzzle, @comb, @harvests)),
  )
  // Each harvest is what its cell yielded in its month.
  claim every month in 0..@harvests.size { is_true_harvest(@puzzle, @harvests, month) }

spec fn cells_of(harvests: [Harvest]) -> [Cell] { harvests.map(harvest => harvest.cell) }

spec fn position_of(puzzle: Puzzle, comb: Comb, harvests: [Harvest]) -> Position {
  require harvests.size <= puzzle.calendar.size

  Position {
    comb,
    blossoms: puzzle.calendar[harvests.size..],
    wanted: unfilled(puzzle.orders, harvests),
  }
}

spec fn unfilled(orders: [Batch], harvests: [Harvest]) -> [Batch] {
  orders.filter(order => not harvests.any(harvest => harvest.batch == order))
}

spec fn is_true_harvest(puzzle: Puzzle, harvests: [Harvest], month: Size) -> Bool {
  require month < harvests.size

  puzzle.start().after_all(cells_of(harvests[..month])) is some(before)
    and before.allows(harvests[month].cell)
    and harvests[month].batch == before.yield_at(harvests[month].cell)
}

pub spec fn Game.position(self) -> Position { position_of(@puzzle, @comb, @harvests) }

// The position as it stood after the game's first `count` harvests.
pub spec fn Game.position_after(self, count: Int) -> Position {
  require 0 <= count <= @harvests.size

  @puzzle.start().after_all(cells_of(@harvests)[..count]) else @position()
}

// Whether this is the game that these moves make of this puzzle. By `moves_settle_game`, there's
// only one.
pub spec fn Game.is_played(self, puzzle: Puzzle, moves: [Cell]) -> Bool {
  identical(@puzzle.value, puzzle) and cells_of(@harvests) == moves
}

pub fn Game.new(puzzle: Puzzle) -> Game {
  claim result.comb == puzzle.comb and result.harvests.is_empty()
  claim result.is_played(puzzle, [])

  Game { puzzle: Frozen.of(puzzle), comb: puzzle.comb, harvests: [] }
}

pub fn Game.months_left(self) -> Size { @puzzle.calendar.size - @harvests.size }

// The blossom that fills the gaps after the next harvest. It's none once the calendar has run out.
pub fn Game.next_blossom(self) -> Honey? { @puzzle.calendar.get(@harvests.size) }

pub fn Game.is_filled(self, order: Batch) -> Bool {
  @harvests.any(harvest => harvest.batch == order)
}

// The month of the harvest that filled this order. A later one like it has no jar to go in.
pub fn Game.month_filled(self, order: Batch) -> Size? {
  claim (result is none) == not @is_filled(order)
  claim if result is some(month) {
    month < @harvests.size
      and @harvests[month].batch == order
      and every earlier in @harvests[..month] { earlier.batch != order }
  }

  @harvests.find_where(harvest => harvest.batch == order)
}

// The number of the order that this month's harvest filled.
pub fn Game.order_filled_in(self, month: Size) -> Size? {
  @puzzle.orders.find_where(order => @month_filled(order) == month)
}

pub fn Game.fills_order(self, month: Size) -> Bool {
  claim result
    == (month < @harvests.size
      and @puzzle.orders.has(@harvests[month].batch)
      and every earlier in @harvests[..month] { earlier.batch != @harvests[month].batch })

  @order_filled_in(month) is not none
}

pub fn Game.open_orders(self) -> List<Batch> {
  claim every order: Batch {
    result.has(order) == (@puzzle.orders.has(order) and not @is_filled(order))
  }

  claim result == @position().wanted

  @puzzle.orders.filter(order => not @is_filled(order))
}

// The open orders that a harvest could fill right now.
pub fn Game.ready_orders(self) -> List<Batch> {
  spec here = @position()
  claim every order: Batch {
    result.has(order)
      == (here.wanted.has(order)
        and any cell in 0..@comb.cells.size { here.allows(cell) and here.yield_at(cell) == order })
  }

  if @months_left() == 0 { return [] }
  patches = @comb.patches()
  batches = patches.map(patch => @comb.batch_of(patch))
  proof every_yield(here, patches, batches)
  @open_orders().filter(order => batches.has(order))
}

pub fn Game.is_won(self) -> Bool {
  // Nothing but a single harvest of exactly that much of that honey fills an order.
  claim result == every order in @puzzle.orders {
    any harvest in @harvests {
      harvest.batch.honey == order.honey and harvest.batch.measures == order.measures
    }
  }

  claim result == (@position().wanted.size == 0)

  @puzzle.orders.all(order => @is_filled(order))
}

pub fn Game.is_over(self) -> Bool {
  claim result == (@position().wanted.size == 0 or @position().blossoms.size == 0)

  @is_won() or @months_left() == 0
}

pub fn Game.is_short_of_time(self) -> Bool { @open_orders().size > @months_left() }

// Takes the patch that `cell` is in, and returns its cells. It returns none, and changes nothing,
// if the game is over or there's no such cell.
pub fn Game.harvest(edit self, cell: Cell) -> List<Cell>? {
  spec before = old self
  claim (result is none) == (before.is_over() or cell >= before.comb.cells.size)
  claim (result is none) == not before.position().allows(cell)
  claim if result is none { identical(self, before) }
  claim identical(@puzzle, before.puzzle)
  claim if result is not none {
    identical(@position(), before.position().after(cell))
      and @harvests[before.harvests.size].batch == before.position().yield_at(cell)
  }

  claim if result is some(patch) {
    // It takes the whole connected patch.
    before.comb.is_patch(patch, cell)
      // That yields one measure for each cell.
      and @harvests
        == before.harvests + [
          Harvest { cell, batch: Batch { honey: before.comb.cells[cell], measures: patch.size } },
        ]
      // The rest keeps its order and its color, and the calendar says what fills the gaps.
      and @comb.is_repacked(before.comb, patch, @puzzle.calendar[before.harvests.size])
  }

  // An order that has been filled stays filled.
  claim every order in @puzzle.orders {
    if before.is_filled(order) { @is_filled(order) }
  }

  if @is_won() or cell >= @comb.cells.size { return none }
  blossom = try @next_blossom()
  patch = @comb.patch_at(cell)
  proof same_harvest(@comb, patch, cell, blossom)
  @harvests.push(Harvest { cell, batch: @comb.batch_of(patch) })
  @comb = @comb.repacked(patch, blossom)
  proof one_more_harvest(before, @comb, @harvests, cell)
  patch
}

// The game as a harvest would leave it.
pub fn Game.after(self, cell: Cell) -> Game? {
  claim (result is none) == (@is_over() or cell >= @comb.cells.size)
  claim if result is some(next) { next.is_played(@puzzle, @moves() + [cell]) }

  var next = copy self
  _ = try next.harvest(cell)
  next
}

pub fn Game.moves(self) -> List<Cell> {
  claim result == cells_of(@harvests)

  @harvests.map(harvest => harvest.cell)
}

// Plays these moves from the start. It returns none if any of them isn't allowed.
pub fn replay(puzzle: Puzzle, moves: [Cell]) -> Game? {
  claim (result is none) == not puzzle.allows(moves)
  claim if result is some(game) { game.is_played(puzzle, moves) }

  var game = Game(puzzle)
  for at, cell in moves {
    invariant game.is_played(puzzle, moves[..at])

    proof carries_on(puzzle.start(), moves[..at], moves[at..])
    _ = try game.harvest(cell)
  }

  game
}

// The game as it stood after its first `count` harvests.
pub fn Game.rewound(self, count: Size) -> Game {
  require count <= @harvests.size
  claim result.is_played(@puzzle, @moves()[..count])
  claim result.harvests == @harvests[..count]
  claim identical(result.position(), @position_after(count))
  claim never panics

  proof carries_on(@puzzle.start(), @moves()[..count], @moves()[count..])
  prove @moves()[..count] + @moves()[count..] == @moves()
  replay(@puzzle, @moves()[..count]) else panic("these moves have been played once already")
}

// So Undo, a reload and the look ahead each give the very game that playing those moves does.
pub proof fn moves_settle_game(one: Game, other: Game, puzzle: Puzzle, moves: [Cell]) {
  require one.is_played(puzzle, moves) and other.is_played(puzzle, moves)
  claim identical(one, other)

  prove every month in 0..moves.size { one.harvests[month] == other.harvests[month] } by {
    prove cells_of(one.harvests[..month]) == moves[..month]
  }
}
