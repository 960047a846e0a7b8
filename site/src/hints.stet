// Hints, which are worked out from wherever the player has got to, and shown a step at a time.
import ./advice { Hint, Step, hint_for }
import ./frame { Cell }
import ./play
import ./replies
import ./saves

live reply = replies.button_reply<(Hint, Step)>()

pub live lines: (Text, Text)? = if @reply.is_warning {
  ("A hint ends {replies.stake}.", "Press Hint again to take one.")
} else {
  @reply.help.map(((hint, step)) => hint.lines(step, play.game))
}

pub live patch: List<Cell> = if @reply.help is some((hint, step))
    and hint.cell(step) is some(cell) {
  play.game.comb.patch_at(cell)
} else {
  []
}

// How many harvests to keep, if the hint is to go back.
pub live way_back: Size? = if @reply.help is some((:go_back(kept), _)) { kept } else { none }

pub fn ask() {
  // Otherwise a frozen tab would count a step for a game that has gone, and never show it.
  saves.catch_up()
  if play.game.is_won() or @reply.warn_first() { return }
  if @reply.help is some((hint, step)) {
    if hint.step_after(step) is some(next) { take_step(hint, next) }
  } else {
    take_step(hint_for(play.season, play.game), :first)
  }
}

fn take_step(take hint: Hint, step: Step) {
  play.count_hint()
  @reply.give((hint, step))
}

pub fn follow_or_ask() {
  if @way_back is some(kept) { play.go_back(kept) } else { ask() }
}
