// The season that's being played, and the moves that a player can make in it.
import ./almanac
import ./frame { Cell }
import ./game { Game }

pub live season = almanac.chapters[0].season
pub var game = Game(almanac.chapters[0].season.puzzle)

// The cell that the player is thinking of harvesting, and what would come of it.
pub var aim: Cell? = none
pub live forecast = if @aim is some(cell) { @game.after(cell) } else { none }

pub live aimed_patch: List<Cell> = if @aim is some(cell) and not @game.is_over() {
  @game.comb.patch_at(cell)
} else {
  []
}

pub fn aim_at(cell: Cell?) { @aim = cell }

pub fn harvest(cell: Cell) { _ = @game.harvest(cell) }

// Takes back all but the first `kept` harvests.
pub fn go_back(kept: Size) { @game = @game.rewound(min(kept, @game.harvests.size)) }

pub fn undo() { go_back(max(@game.harvests.size - 1, 0)) }
