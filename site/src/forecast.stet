// A small picture of the comb as the aimed harvest would leave it.
import ./geometry
import ./picture
import ./play
import ./words

pub view Forecast() {
  live frame = play.game.comb.frame

  <section
    class="forecast panel"
    class.blank={play.forecast is none}
    aria-labelledby="forecast-title"
  >
    <h2 id="forecast-title">
      if play.forecast is some(after) and after.harvests.last() is some(harvest) {
        "If you take {harvest.batch.label()}"
      } else {
        "Look ahead"
      }
    </h2>
    <svg viewBox={geometry.view_box(@frame, geometry.room_for_rim)} aria-hidden="true">
      <picture.Wax frame={@frame}/>
      if play.forecast is some(after) {
        <picture.Patches comb={after.comb} orders={after.ready_orders()}/>
      }
    </svg>
    <p>
      if play.forecast is some(after) {
        <span class="prospect">{words.prospect(after)}</span>
        <span class="by-finger">" Tap it again to harvest."</span>
      } else if play.game.is_over() {
        "There are no more harvests this season."
      } else {
        <span class="by-mouse">
          "Point at a patch to see how the comb would settle without it."
        </span>
        <span class="by-finger">"Tap a patch to see how the comb would settle without it."</span>
      }
    </p>
  </section>
}
