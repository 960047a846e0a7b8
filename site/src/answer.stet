// The answer, for a player who has had enough. It says which harvests to make, so it's only shown
// in a season that has had a hint, and otherwise counts as the first.
import icons { Icon }
import widgets/dialog
import ./choice { Choice }
import ./focus
import ./game { Game }
import ./geometry
import ./picture
import ./play
import ./rosette { rosette_for }
import ./saves
import ./walkthrough { Turn, turns_of }
import ./words

// What a press of Show the answer brings up.
type Reply = warning | answer

// As with a hint, a reply shows only while the game is the same. Otherwise Back could show another
// season's answer for nothing.
var given: (Choice, Game, Reply)? = none

live reply: Reply? = if @given is some((choice, game, reply))
    and choice == play.choice
    and game == play.game {
  reply
} else {
  none
}

task forget {
  restart on play.choice, play.game

  if @reply is none { @given = none }
}

live has_star_at_stake = saves.diary.has_star_at_stake(play.choice.name(), play.season.par())
pub live is_warning = @reply == :warning and @has_star_at_stake
pub live is_showing = @reply == :answer

live is_offered = play.game.is_over()
  and not (play.game.is_won() and rosette_for(play.game.harvests.size, play.season.par()) == :gold)

fn ask() {
  // By the claims on `Diary.count_hint`, this changes no harvest and earns no rosette.
  claim never uses Storage.set except [saves.count_hint]

  // A frozen tab may still have a card for a game that has gone.
  saves.catch_up()
  if not @is_offered { return }
  if @reply is none and @has_star_at_stake {
    @given = (play.choice, play.game, :warning)
    return
  }

  if saves.diary.hints(play.choice.name()) == 0 { saves.count_hint() }
  @given = (play.choice, play.game, :answer)
}

// A double click or a held Enter is one press, or it would go on before the warning had been read.
pub view Offer() {
  if @is_offered {
    <button on.click={if event.click_count < 2 { ask() }} on.keydown={ignore_held_enter(event)}>
      "Show the answer"
    </button>
  }
}

fn ignore_held_enter(event: KeyEvent) {
  if event.repeat and event.key == "Enter" { event.prevent_default() }
}

pub view Answer() {
  live turns = turns_of(play.season)

  <dialog.Dialog
    class="answer"
    aria-labelledby="answer-title"
    on.close={@given = none}
    on.keydown={
      focus.note_key()

      // The Enter that opened this may still be down, and is now on Close.
      ignore_held_enter(event)
    }
  >
    <header>
      <h2 id="answer-title">"One way to gold"</h2>
      <button class="ghost icon" aria-label="Close" on.click={@given = none}>
        <Icon name={icons.x}/>
      </button>
    </header>
    <ol>
      for month, turn in @turns key month {
        <li><Figure turn={turn} caption={words.caption(play.season.puzzle, month, turn)}/></li>
      }
    </ol>
  </dialog.Dialog>
}

view Figure(turn: Turn, caption: Str) {
  live frame = turn.comb.frame

  <figure>
    <svg
      viewBox={geometry.view_box(@frame, 0.2)}
      role="img"
      aria-label="Take the patch at {geometry.address(@frame, turn.patch[0])}"
    >
      <picture.Wax frame={@frame}/>
      <picture.Patches comb={turn.comb} orders={if turn.fills_order { [turn.batch] } else { [] }}/>
      <picture.Outline frame={@frame} cells={turn.patch}/>
    </svg>
    <figcaption>{caption}</figcaption>
  </figure>
}
