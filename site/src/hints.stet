// Hints, which are worked out from wherever the player has got to.
import ./frame { Cell }
import ./game { Game }
import ./play
import ./season { Advice }
import ./words

pub type Hint = harvest(cell: Cell, harvests_needed: Size) | go_back(kept: Size)

// Advice is kept with the game that it was given for, and shows only while the game is the same.
var given: (Game, Hint)? = none
pub live hint: Hint? = if @given is some((game, hint)) and game == play.game { hint } else { none }

pub live patch: List<Cell> = if @hint is some(:harvest(cell, _)) {
  play.game.comb.patch_at(cell)
} else {
  []
}

pub fn ask() {
  if play.game.is_won() { return }
  @given = (play.game, hint_from(play.season.advise(play.game), play.game))
}

pub fn follow_or_ask() {
  if @hint is some(:go_back(kept)) { play.go_back(kept) } else { ask() }
}

fn hint_from(advice: Advice, game: Game) -> Hint {
  if advice.kept < game.harvests.size { return :go_back(advice.kept) }
  :harvest(advice.moves[0], advice.moves.size)
}

// What to do, and why.
pub fn Hint.lines(self, game: Game) -> (Text, Text) {
  match self {
    :harvest(cell, needed) => (
      "Try the {game.comb.batch_of(game.comb.patch_at(cell)).label()} with the dashed outline.",
      "From here, the orders take {needed.with_noun("more harvest", "more harvests")}.",
    )
    :go_back(kept) => (
      "The orders can’t all be filled from here.",
      "There was still a way before the harvest in {words.month_name(game.puzzle, kept)}.",
    )
  }
}
