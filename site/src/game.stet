// One try at a puzzle: the harvests so far, and the comb that they've left.
import ./comb { Comb }
import ./frame { Cell }
import ./honey { Batch, Honey }

// `calendar` has a blossom for each month of the season, and a month allows one harvest.
pub data Puzzle { comb: Comb, calendar: List<Honey>, orders: List<Batch> }
  // No two orders are alike, so a harvest can't fill more than one.
  where are_distinct(orders)

pub fn are_distinct(orders: [Batch]) -> Bool {
  every later in 0..orders.size {
    every earlier in 0..later { orders[earlier] != orders[later] }
  }
}

pub data Harvest { cell: Cell, batch: Batch }

pub type Game {
  pub readonly puzzle: Frozen<Puzzle>,
  pub readonly comb: Comb,
  pub readonly harvests: List<Harvest>,
}
  claim @harvests.size <= @puzzle.calendar.size

pub fn Game.new(puzzle: Puzzle) -> Game {
  claim result.comb == puzzle.comb and result.harvests.is_empty()

  Game { puzzle: Frozen.of(puzzle), comb: puzzle.comb, harvests: [] }
}

pub fn Game.months_left(self) -> Size { @puzzle.calendar.size - @harvests.size }

// The blossom that fills the gaps after the next harvest. It's none once the calendar has run out.
pub fn Game.next_blossom(self) -> Honey? { @puzzle.calendar.get(@harvests.size) }

pub fn Game.is_filled(self, order: Batch) -> Bool {
  @harvests.any(harvest => harvest.batch == order)
}

// The month of the harvest that filled this order. A later one like it has no jar to go in.
pub fn Game.month_filled(self, order: Batch) -> Size? {
  claim (result is none) == not @is_filled(order)

  @harvests.find_where(harvest => harvest.batch == order)
}

// The number of the order that this month's harvest filled.
pub fn Game.order_filled_in(self, month: Size) -> Size? {
  @puzzle.orders.find_where(order => @month_filled(order) == month)
}

pub fn Game.fills_order(self, month: Size) -> Bool { @order_filled_in(month) is not none }

pub fn Game.open_orders(self) -> List<Batch> {
  claim every order: Batch {
    result.has(order) == (@puzzle.orders.has(order) and not @is_filled(order))
  }

  @puzzle.orders.filter(order => not @is_filled(order))
}

// The open orders that a harvest could fill right now.
pub fn Game.ready_orders(self) -> List<Batch> {
  if @months_left() == 0 { return [] }
  batches = @comb.patches().map(patch => @comb.batch_of(patch))
  @open_orders().filter(order => batches.has(order))
}

pub fn Game.is_won(self) -> Bool {
  // Nothing but a single harvest of exactly that much of that honey fills an order.
  claim result == every order in @puzzle.orders {
    any harvest in @harvests {
      harvest.batch.honey == order.honey and harvest.batch.measures == order.measures
    }
  }

  @puzzle.orders.all(order => @is_filled(order))
}

pub fn Game.is_over(self) -> Bool { @is_won() or @months_left() == 0 }

pub fn Game.is_short_of_time(self) -> Bool { @open_orders().size > @months_left() }

// Takes the patch that `cell` is in, and returns its cells. It returns none, and changes nothing,
// if the game is over or there's no such cell.
pub fn Game.harvest(edit self, cell: Cell) -> List<Cell>? {
  spec before = old self
  claim (result is none) == (before.is_over() or cell >= before.comb.cells.size)
  claim if result is none { identical(self, before) }
  claim identical(@puzzle, before.puzzle)
  claim if result is some(patch) {
    // It takes the whole connected patch.
    before.comb.is_patch(patch, cell)
      // That yields one measure for each cell.
      and @harvests
        == before.harvests + [
          Harvest { cell, batch: Batch { honey: before.comb.cells[cell], measures: patch.size } },
        ]
      // The rest keeps its order and its color, and the calendar says what fills the gaps.
      and @comb.is_repacked(before.comb, patch, @puzzle.calendar[before.harvests.size])
  }

  // An order that has been filled stays filled.
  claim every order in @puzzle.orders {
    if before.is_filled(order) { @is_filled(order) }
  }

  if @is_won() or cell >= @comb.cells.size { return none }
  blossom = try @next_blossom()
  patch = @comb.patch_at(cell)
  @harvests.push(Harvest { cell, batch: @comb.batch_of(patch) })
  @comb = @comb.repacked(patch, blossom)
  patch
}

// The game as a harvest would leave it.
pub fn Game.after(self, cell: Cell) -> Game? {
  var next = copy self
  _ = try next.harvest(cell)
  next
}

pub fn Game.moves(self) -> List<Cell> { @harvests.map(harvest => harvest.cell) }

// Plays these moves from the start. It returns none if any of them isn't allowed.
pub fn replay(puzzle: Puzzle, moves: [Cell]) -> Game? {
  claim if result is some(game) { game.moves() == moves and game.puzzle == Frozen.of(puzzle) }

  var game = Game(puzzle)
  for cell in moves { _ = try game.harvest(cell) }
  game
}

// The game as it stood after its first `count` harvests.
pub fn Game.rewound(self, count: Size) -> Game {
  require count <= @harvests.size
  claim result.moves() == @moves()[..count] and result.puzzle == @puzzle

  replay(@puzzle, @moves()[..count]) else panic("these moves have been played once already")
}
