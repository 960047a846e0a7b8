// A season's answer: a shortest way from its start, a month at a time.
import ./comb { Comb }
import ./frame { Cell }
import ./game { Game }
import ./honey { Batch }
import ./season { Season }

// The comb as it stands before a harvest, the patch to take, and what that yields.
pub data Turn { comb: Comb, patch: List<Cell>, batch: Batch, fills_order: Bool }

// It follows the season's own solution, so it's always the same and needs no search.
pub fn turns_of(season: Season) -> List<Turn> {
  var game = Game(season.puzzle), turns = List<Turn>()
  for month, cell in season.solution {
    (comb, open) = (game.comb, game.open_orders())
    patch = game.harvest(cell) else panic("a solution has only moves that are allowed")
    batch = game.harvests[month].batch
    turns.push(Turn { comb, patch, batch, fills_order: open.has(batch) })
  }

  turns
}
