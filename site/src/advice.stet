// What a hint tells the player.
import ./frame { Cell }
import ./game { Game }
import ./season { Season }
import ./words

pub type Hint = harvest(cell: Cell, harvests_needed: Size) | go_back(kept: Size)

pub fn hint_for(season: Season, game: Game) -> Hint {
  require game.puzzle.value == season.puzzle and not game.is_won()
  spec here = game.position()
  claim match result {
    // That harvest begins a way to win which is just that long, and no way is shorter.
    :harvest(cell, needed) => here.allows(cell)
      and here.after(cell).can_win_within(needed - 1)
      and not here.can_win_within(needed - 1)
    // The game is lost, and it was the harvest after those that are kept that lost it.
    :go_back(kept) => not here.can_win()
      and kept < game.harvests.size
      and game.position_after(kept).can_win()
      and not game.position_after(kept + 1).can_win()
  }

  claim terminates
  claim never panics except ["deep recursion"]

  advice = season.advise(game)
  if advice.kept < game.harvests.size { return :go_back(advice.kept) }
  :harvest(advice.moves[0], advice.moves.size)
}

// What to do, and why.
pub fn Hint.lines(self, game: Game) -> (Text, Text) {
  match self {
    :harvest(cell, needed) => (
      "Try the {game.comb.batch_of(game.comb.patch_at(cell)).label()} with the dashed outline.",
      "From here, the orders take {needed.with_noun("more harvest", "more harvests")}.",
    )
    :go_back(kept) => (
      "The orders can’t all be filled from here.",
      "There was still a way before the harvest in {words.month_name(game.puzzle, kept)}.",
    )
  }
}
