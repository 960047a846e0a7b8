// The season's months, each with its blossom and what was harvested in it.
import icons { Icon }
import ./art
import ./game { Game }
import ./words

// `par` is the fewest harvests that can fill the orders.
pub view Calendar(game: Game, par: Size) {
  <section class="calendar panel" aria-labelledby="calendar-title">
    <h2 id="calendar-title">"Blossom calendar"</h2>
    <ol>
      for month, blossom in game.puzzle.calendar key month {
        is_next = month == game.harvests.size and not game.is_over()
        <li
          class={blossom.name}
          class.past={month < game.harvests.size}
          aria-current={if is_next { "step" }}
        >
          <span class="month">{words.month_name(game.puzzle, month).first_bytes(3)}</span>
          <art.Token honey={blossom}/>
          <span class="detail">
            <span class="blossom">{blossom.title}</span>
            if is_next { <small>"Next refill"</small> }
            if game.harvests.get(month) is some(harvest) {
              <small>
                "Took {harvest.batch.label()}"
                if game.fills_order(month) { <Icon name={icons.check}/> }
              </small>
            }
          </span>
        </li>
      }
    </ol>
    <p class="par">"Finish in {words.month_name(game.puzzle, par - 1)} for a gold rosette."</p>
  </section>
}
