// The season that's being played, and the moves that a player can make in it.
import router
import widgets/toasts
import ./sound
import ./choice { Choice }
import ./flow { Flow }
import ./frame { Cell }
import ./motion
import ./progress { next_chapter }
import ./rosette { Rosette, rosette_for }
import ./saves

pub var choice = choice_in_address()
pub live season = @choice.season()
live name = @choice.name()

// The diary is the only record of the game, so a reload or a second tab shows the same one.
pub live game = saves.diary.game(@name, @season.puzzle)

// What this game has won. The season's best may be better.
pub live rosette: Rosette? = if @game.is_won() {
  rosette_for(@game.harvests.size, @season.par())
} else {
  none
}

// What the diary says of the open season.
pub live star = saves.diary.star(@name, @season.par())
pub live hint_count = saves.diary.hints(@name)
pub live has_star_at_stake = saves.diary.has_star_at_stake(@name, @season.par())

// The cell that the player is thinking of harvesting, and what would come of it.
pub var aim: Cell? = none
live settled_aim = if motion.is_busy or @game.is_over() { none } else { @aim }
pub live forecast = if @settled_aim is some(cell) { @game.after(cell) } else { none }
pub live aimed_patch = @settled_aim.map(cell => @game.comb.patch_at(cell)) else []

pub fn link_to(target: Choice) -> Href { "?season={target.name()}" }

fn choice_in_address() -> Choice {
  Choice.named(router.query("season") else "") else next_chapter(saves.diary) else :chapter(0)
}

task follow_address {
  restart on router.query("season")

  if router.query("season") is some(name) and Choice.named(name) is none {
    toasts.show("That link doesn’t lead to a season, so here’s another.")
  }

  motion.stop()
  @aim = none
  @choice = choice_in_address()

  // With the season in the address, Back and a reload return to it even once it's won.
  router.replace(link_to(@choice))
}

pub fn aim_at(cell: Cell?) { @aim = cell }

pub fn harvest(cell: Cell) {
  if motion.is_busy { return }
  var next = copy @game
  blossom = next.next_blossom() else return
  patch = next.harvest(cell) else return
  order = next.order_filled_in(@game.harvests.size)
  motion.show(Flow(@game.comb, patch, blossom), order)
  sound.harvest(patch.size, fills_order: order is not none)
  saves.record(@name, next)
}

// Takes back all but the first `kept` harvests.
pub fn go_back(kept: Size) {
  motion.stop()
  saves.record(@name, @game.rewound(min(kept, @game.harvests.size)))
}

pub fn undo() { go_back(max(@game.harvests.size - 1, 0)) }
pub fn start_over() { go_back(0) }

pub fn count_hint() { saves.count_hint(@name, @season.puzzle) }
