// Hints, which are worked out from wherever the player has got to, and shown a step at a time.
import ./advice { Hint, Step, hint_for }
import ./choice { Choice }
import ./frame { Cell }
import ./game { Game }
import ./play
import ./saves

// What a press of Hint brings up.
type Reply = warning | advice(Hint, Step)

// A reply is kept with the game that it was given for, and shows only while the game is the same.
var given: (Choice, Game, Reply)? = none

live reply: Reply? = if @given is some((choice, game, reply))
    and choice == play.choice
    and game == play.game {
  reply
} else {
  none
}

// Without this, a harvest and an Undo would bring the reply back.
task forget {
  restart on play.choice, play.game

  if @reply is none { @given = none }
}

// What a first hint would cost. A blue star that has been earned is kept.
pub live stake = match saves.diary.star(play.choice.name(), play.season.par()) {
  none => "this season’s chance of a star"
  some(_) => "this season’s chance of a gold star"
}

pub live lines: (Text, Text)? = @reply.map(reply => match reply {
  :warning => ("A hint ends {@stake}.", "Press Hint again to take one.")
  :advice(hint, step) => hint.lines(step, play.game)
})

pub live patch: List<Cell> = if @reply is some(:advice(hint, step))
    and hint.cell(step) is some(cell) {
  play.game.comb.patch_at(cell)
} else {
  []
}

// How many harvests to keep, if the hint is to go back.
pub live way_back: Size? = if @reply is some(:advice(:go_back(kept), _)) { kept } else { none }

pub fn ask() {
  // Otherwise a frozen tab would count a step for a game that has gone, and never show it.
  saves.catch_up()
  if play.game.is_won() { return }
  if @reply is some(:advice(hint, step)) {
    if hint.step_after(step) is some(next) { take_step(hint, next) }
  } else if @reply is none
      and saves.diary.has_star_at_stake(play.choice.name(), play.season.par()) {
    @given = (play.choice, play.game, :warning)
  } else {
    take_step(hint_for(play.season, play.game), :first)
  }
}

fn take_step(take hint: Hint, step: Step) {
  saves.count_hint()
  @given = (play.choice, play.game, :advice(hint, step))
}

pub fn follow_or_ask() {
  if @way_back is some(kept) { play.go_back(kept) } else { ask() }
}
