// Keeps the keyboard's place when a key press takes away what had the focus. That's done in tasks,
// since a handler's call to move the focus is ignored once its control has gone.
import page
import ./board
import ./ending
import ./play

// Whether a key has been used on a control since the last click or tap. A mouse or a finger mustn't
// send the focus to a cell, since that aims at its patch.
var is_by_key = false

// A key event never leaves a dialog, so `Modal` calls this too.
pub fn note_key() {
  if page.exists(":focus") { @is_by_key = true }
}

task note_pointer {
  loop {
    await Window.wait_for(["pointerdown"])
    @is_by_key = false
  }
}

task follow_season {
  restart on play.choice

  await next_draw()
  if @is_by_key { go_to_comb() }
}

// A control goes when the game changes, when the card is put away, or when a dialog or a toast
// closes.
task recover {
  restart on play.game, ending.is_put_away

  loop {
    await next_draw()
    has_place = page.exists(":focus:not(:disabled, [aria-disabled=true])")
    if @is_by_key and not has_place { go_to_comb() }
    await Window.wait_for_match("dialog, .toast")
  }
}

fn go_to_comb() {
  Window.focus(if page.exists("#ending") { "ending" } else { "cell-{board.tab_stop}" })
}
