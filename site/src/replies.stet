// What Hint and Show the answer have in common. Either can cost a star, so a press may first only
// warn, and what it brings up is for that game alone.
import ./choice { Choice }
import ./game { Game }
import ./play

// What a first hint would cost, for a warning to name. A blue star that has been earned is kept.
pub live stake = match play.star {
  none => "this season’s chance of a star"
  some(_) => "this season’s chance of a gold star"
}

type Reply<T> = warning | help(T)

// The reply to one button. Each has its own, so that one's warning never stands in for the other's.
pub helper button_reply<T: Copy + Owned>() {
  // It shows only while the game is the same. Otherwise Back could give another season's help for
  // nothing.
  var given: (Choice, Game, Reply<T>)? = none

  live reply: Reply<T>? = if @given is some((choice, game, reply))
      and choice == play.choice
      and game == play.game {
    reply
  } else {
    none
  }

  // Without this, a harvest and an Undo would bring the reply back.
  task forget {
    restart on play.choice, play.game

    if @reply is none { @given = none }
  }

  pub live is_warning = @reply is some(:warning)
  pub live help: T? = if @reply is some(:help(help)) { help } else { none }

  // Gives the warning if it's due, and returns whether it did.
  pub fn warn_first() -> Bool {
    if @reply is not none or not play.has_star_at_stake { return false }
    @given = (play.choice, play.game, :warning)
    true
  }

  pub fn give(take help: T) { @given = (play.choice, play.game, :help(help)) }
  pub fn clear() { @given = none }
}
