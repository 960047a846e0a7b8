// The words and buttons under the comb.
import icons { Icon }
import ./hints
import ./play
import ./presses { OnePressButton }
import ./words

pub view Controls() {
  live is_untouched = play.game.harvests.is_empty()

  <div class="controls">
    <Status/>
    <div class="buttons">
      <button disabled={@is_untouched} on.click={play.undo()}>
        <Icon name={icons.undo_2}/>"Undo"
      </button>
      <button disabled={@is_untouched} on.click={play.start_over()}>
        <Icon name={icons.rotate_ccw}/>"Start over"
      </button>
      <HintButton/>
    </div>
  </div>
}

view Status() {
  live lines = hints.lines else (words.news(play.game), words.outlook(play.game))

  <div role="status">
    <p class="news">{@lines.0}</p>
    <p class="outlook" class.urgent={play.game.is_short_of_time()}>{@lines.1}</p>
  </div>
}

// It's one button in both of its jobs, so that it keeps the focus.
view HintButton() {
  <OnePressButton
    class="hint"
    class.primary={hints.way_back is not none}
    disabled={play.game.is_won()}
    on.press={hints.follow_or_ask()}
  >
    if hints.way_back is some(kept) {
      "Back to {words.month_name(play.game.puzzle, kept)}"
    } else {
      <Icon name={icons.lightbulb}/>"Hint"
    }
  </OnePressButton>
}
