// The words and buttons under the comb.
import icons { Icon }
import ./hints
import ./play
import ./words

pub view Controls() {
  live is_untouched = play.game.harvests.is_empty()

  <div class="controls">
    <Status/>
    <div class="buttons">
      <button disabled={@is_untouched} on.click={play.undo()}>
        <Icon name={icons.undo_2}/>"Undo"
      </button>
      <button disabled={@is_untouched} on.click={play.go_back(0)}>
        <Icon name={icons.rotate_ccw}/>"Start over"
      </button>
      <HintButton/>
    </div>
  </div>
}

view Status() {
  live lines = if hints.hint is some(hint) {
    hint.lines(:third, play.game)
  } else {
    (words.news(play.game), words.outlook(play.game))
  }

  <div role="status">
    <p class="news">{@lines.0}</p>
    <p class="outlook" class.urgent={play.game.is_short_of_time()}>{@lines.1}</p>
  </div>
}

// It's one button in both of its jobs, so that it keeps the focus. The second click of a double
// click is ignored, or it would take back harvests before the hint had been read.
view HintButton() {
  <button
    class.primary={hints.hint is some(:go_back(_))}
    disabled={play.game.is_won()}
    on.click={if event.click_count < 2 { hints.follow_or_ask() }}
  >
    if hints.hint is some(:go_back(kept)) {
      "Back to {words.month_name(play.game.puzzle, kept)}"
    } else {
      <Icon name={icons.lightbulb}/>"Hint"
    }
  </button>
}
