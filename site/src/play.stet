// The season that's being played, and the moves that a player can make in it.
import ./almanac
import ./frame { Cell }
import ./game { Game }

pub live season = almanac.chapters[0].season
pub var game = Game(almanac.chapters[0].season.puzzle)

pub fn harvest(cell: Cell) { _ = @game.harvest(cell) }

// Takes back all but the first `kept` harvests.
pub fn go_back(kept: Size) { @game = @game.rewound(min(kept, @game.harvests.size)) }

pub fn undo() { go_back(max(@game.harvests.size - 1, 0)) }
