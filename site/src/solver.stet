// Searches for ways to fill the orders. It's proved to miss none.
import ./comb { Comb, same_harvest }
import ./frame { Cell }
import ./game { Game, are_distinct }
import ./honey { Batch, Honey }
import ./position { Position }

part proofs/solver

// The fewest further harvests that fill every order, or none if it can't be done in time.
pub fn shortest_finish(game: Game) -> List<Cell>? {
  spec here = game.position()
  claim (result is none) == not here.can_win()
  claim if result is some(moves) {
    here.is_won_by(moves) and not here.can_win_within(moves.size - 1)
  }

  orders = game.open_orders()
  proof stay_distinct(game.puzzle.orders, order => not game.is_filled(order))
  proof wins_take_time(here)
  blossoms = game.puzzle.calendar[game.harvests.size..]
  for months in orders.size..blossoms.size + 1 {
    invariant not here.can_win_within(months - 1)

    proof cut_calendar(here, months)
    if finish(game.comb, blossoms[..months], orders) is some(moves) { return moves }
  }

  none
}

// Whether every order can be filled in this many further harvests, or fewer.
pub fn can_finish_within(game: Game, months: Int) -> Bool {
  require months <= game.months_left()
  spec here = game.position()
  claim result == here.can_win_within(months)

  orders = game.open_orders()
  proof stay_distinct(game.puzzle.orders, order => not game.is_filled(order))
  proof wins_take_time(here)
  if months < orders.size { return false }
  proof cut_calendar(here, months)
  finish(game.comb, game.puzzle.calendar[game.harvests.size..][..months], orders) is not none
}

fn finish(comb: Comb, blossoms: [Honey], orders: [Batch]) -> List<Cell>? {
  spec here = Position { comb, blossoms, wanted: orders }
  proved require are_distinct(orders) and orders.size <= blossoms.size
  claim if result is some(moves) { here.is_won_by(moves) } else { not here.can_win() }

  if orders.is_empty() { return some([]) }

  // With a month for each order and none to spare, every harvest has to fill one. That cuts off
  // nearly all of the search.
  has_spare_month = blossoms.size > orders.size
  patches = comb.patches()
  for at, patch in patches {
    invariant every tried in patches[..at] { is_dead_end(here, tried) }

    batch = comb.batch_of(patch)
    proof stay_distinct(orders, order => order != batch)
    proof first_move(here, patch)
    if not has_spare_month and not orders.has(batch) { continue }
    next = comb.repacked(patch, blossoms[0])
    if finish(next, blossoms[1..], orders.filter(order => order != batch)) is some(rest) {
      return [patch[0]] + rest
    }
  }

  proof all_dead_ends(here, patches)
  none
}

// The page warns that the months can't cover the orders only when the game is truly lost.
pub proof fn short_of_time_is_lost(game: Game) {
  require game.is_short_of_time()
  claim not game.position().can_win()

  stay_distinct(game.puzzle.orders, order => not game.is_filled(order))
  wins_take_time(game.position())
}
