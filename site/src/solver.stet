// Searches for ways to fill the orders. Nothing here is trusted: season.stet replays what it finds.
import ./comb { Comb }
import ./frame { Cell }
import ./game { Game }
import ./honey { Batch, Honey }

// The fewest further harvests that fill every order, or none if it can't be done in time.
pub fn shortest_finish(game: Game) -> List<Cell>? {
  orders = game.open_orders()
  blossoms = game.puzzle.calendar[game.harvests.size..]
  for months in orders.size..=blossoms.size {
    if finish(game.comb, blossoms[..months], orders) is some(moves) { return moves }
  }

  none
}

fn finish(comb: Comb, blossoms: [Honey], orders: [Batch]) -> List<Cell>? {
  if orders.is_empty() { return some([]) }

  // With a month for each order and none to spare, every harvest has to fill one. That cuts off
  // nearly all of the search.
  has_spare_month = blossoms.size > orders.size
  for patch in comb.patches() {
    batch = comb.batch_of(patch)
    if not has_spare_month and not orders.has(batch) { continue }
    next = comb.repacked(patch, blossoms[0])
    if finish(next, blossoms[1..], orders.filter(order => order != batch)) is some(rest) {
      return [patch[0]] + rest
    }
  }

  none
}
