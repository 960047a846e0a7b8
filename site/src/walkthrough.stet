// A season's answer: a shortest way from its start, a month at a time.
import ./comb { Comb, same_harvest }
import ./frame { Cell }
import ./game { Game }
import ./honey { Batch }
import ./position { Position, carries_on }
import ./rosette { rosette_for }
import ./season { Season }

part proofs/walkthrough

// The comb as it stands before a harvest, the patch to take, and what that yields.
pub data Turn { comb: Comb, patch: List<Cell>, batch: Batch, fills_order: Bool }

// Whether this is the comb that these moves leave, with one whole patch and the truth about it.
spec fn Turn.comes_after(self, start: Position, moves: [Cell]) -> Bool {
  start.after_all(moves) is some(here)
    and identical(@comb, here.comb)
    and @patch.size > 0
    and @comb.is_patch(@patch, @patch[0])
    and here.allows(@patch[0])
    and @batch == here.yield_at(@patch[0])
    and @fills_order == here.wanted.has(@batch)
}

// It follows the season's own solution, so it's always the same and needs no search.
pub fn turns_of(season: Season) -> List<Turn> {
  spec start = season.puzzle.start()
  claim result.size == season.solution.size
  claim every month, turn in result {
    turn.comes_after(start, season.solution[..month]) and turn.patch[0] == season.solution[month]
  }

  claim never panics

  var game = Game(season.puzzle), turns = List<Turn>()
  for month, cell in season.solution {
    invariant identical(start.after_all(season.solution[..month]), some(game.position()))
    invariant game.harvests.size == month and turns.size == month

    proof carries_on(start, season.solution[..month], season.solution[month..])
    proof carries_on(start, season.solution[..month], [cell])
    (comb, open) = (game.comb, game.open_orders())
    patch = game.harvest(cell) else panic("a solution has only moves that are allowed")
    batch = game.harvests[month].batch
    turns.push(Turn { comb, patch, batch, fills_order: open.has(batch) })
  }

  turns
}

// Whichever cell of each patch is picked, the player meets just these combs, and wins gold.
pub proof fn following_wins_gold(season: Season, picks: List<Cell>) {
  spec start = season.puzzle.start()
  spec turns = turns_of(season)

  require picks.size == turns.size
  require every month, turn in turns { turn.patch.has(picks[month]) }

  claim every month, turn in turns { turn.comes_after(start, picks[..month]) }
  claim start.is_won_by(picks) and not start.can_win_within(picks.size - 1)
  claim rosette_for(picks.size, season.par()) == :gold

  any_pick_will_do(start, turns, season.solution, picks, picks.size)
}
