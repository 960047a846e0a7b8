// Hints, which are worked out from wherever the player has got to.
import ./advice { Hint, hint_for }
import ./frame { Cell }
import ./game { Game }
import ./play

// Advice is kept with the game that it was given for, and shows only while the game is the same.
var given: (Game, Hint)? = none
pub live hint: Hint? = if @given is some((game, hint)) and game == play.game { hint } else { none }

pub live patch: List<Cell> = if @hint is some(hint) and hint.cell(:third) is some(cell) {
  play.game.comb.patch_at(cell)
} else {
  []
}

pub fn ask() {
  if play.game.is_won() { return }
  @given = (play.game, hint_for(play.season, play.game))
}

pub fn follow_or_ask() {
  if @hint is some(:go_back(kept)) { play.go_back(kept) } else { ask() }
}
