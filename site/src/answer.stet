// The answer, for a player who has had enough. It says which harvests to make, so it's only shown
// in a season that has had a hint, and otherwise counts as the first.
import ./geometry
import ./modal { Modal }
import ./picture
import ./play
import ./presses { OnePressButton, ignore_held_enter }
import ./replies
import ./saves
import ./walkthrough { Turn, turns_of }
import ./words

live reply = replies.button_reply<List<Turn>>()

// The combs to show, while the answer is open.
pub live turns = @reply.help

pub live warning: Text? = if @reply.is_warning and play.has_star_at_stake {
  "The answer is a hint, and ends {replies.stake}. Press again to see it."
} else {
  none
}

live is_offered = play.game.is_over() and play.rosette != :gold

fn ask() {
  // By the claims on `Diary.count_hint`, this changes no harvest and earns no rosette.
  claim never uses Storage.set except [saves.count_hint]

  // A frozen tab may still have a card for a game that has gone.
  saves.catch_up()
  if not @is_offered or @reply.warn_first() { return }
  if play.hint_count == 0 { play.count_hint() }
  @reply.give(turns_of(play.season))
}

pub view Offer() {
  if @is_offered {
    <OnePressButton on.press={ask()}>"Show the answer"</OnePressButton>
  }
}

pub view Answer(turns: [Turn]) {
  // The Enter that opened this may still be down, and is now on Close.
  <Modal
    class="answer"
    title="One way to gold"
    on.close={@reply.clear()}
    on.keydown={ignore_held_enter(event)}
  >
    <ol>
      for month, turn in turns key month {
        <li><Figure turn={turn} caption={words.caption(play.season.puzzle, month, turn)}/></li>
      }
    </ol>
  </Modal>
}

view Figure(turn: Turn, caption: Str) {
  live frame = turn.comb.frame

  <figure>
    <svg
      viewBox={geometry.view_box(@frame, geometry.room_for_rim)}
      role="img"
      aria-label="Take the patch at {geometry.address(@frame, turn.patch[0])}"
    >
      <picture.Wax frame={@frame}/>
      <picture.Patches comb={turn.comb} orders={if turn.fills_order { [turn.batch] } else { [] }}/>
      <picture.Outline frame={@frame} cells={turn.patch}/>
    </svg>
    <figcaption>{caption}</figcaption>
  </figure>
}
