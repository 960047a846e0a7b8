// The season that's being played, and the moves that a player can make in it.
import ./almanac
import ./frame { Cell }
import ./flow { Flow }
import ./game { Game }
import ./motion

pub live season = almanac.chapters[0].season
pub var game = Game(almanac.chapters[0].season.puzzle)

// The cell that the player is thinking of harvesting, and what would come of it.
pub var aim: Cell? = none
live settled_aim = if motion.is_busy or @game.is_over() { none } else { @aim }
pub live forecast = if @settled_aim is some(cell) { @game.after(cell) } else { none }
pub live aimed_patch = @settled_aim.map(cell => @game.comb.patch_at(cell)) else []

pub fn aim_at(cell: Cell?) { @aim = cell }

pub fn harvest(cell: Cell) {
  if motion.is_busy { return }
  before = copy @game
  blossom = before.next_blossom() else return
  patch = @game.harvest(cell) else return
  order = @game.order_filled_in(before.harvests.size)
  motion.show(Flow(before.comb, patch, blossom), order)
}

// Takes back all but the first `kept` harvests.
pub fn go_back(kept: Size) {
  motion.stop()
  @game = @game.rewound(min(kept, @game.harvests.size))
}

pub fn undo() { go_back(max(@game.harvests.size - 1, 0)) }
