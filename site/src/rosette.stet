// The colors of the prizes, and which one a win earns.
import ./game { Game }
import ./season { Season }

// A star comes in the same two colors.
pub table Rosette | title: Str     | star_title: Str {
  blue            | "Blue rosette" | "Blue star"
  gold            | "Gold rosette" | "Gold star"
}

pub fn rosette_for(harvests: Size, par: Size) -> Rosette {
  if harvests <= par { :gold } else { :blue }
}

// A win earns gold just when it can't be done in fewer harvests.
pub proof fn gold_is_fewest(season: Season, game: Game) {
  require identical(game.puzzle.value, season.puzzle) and game.is_won()
  claim (rosette_for(game.harvests.size, season.par()) == :gold)
    == not season.puzzle.start().can_win_within(game.harvests.size - 1)
}
