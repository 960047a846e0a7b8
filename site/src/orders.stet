// The shelf of jars, one for each order.
import ./game { Game }
import ./honey { Batch }
import ./words

const glass = "M 19 17 V 22 C 19 27 6 27 6 38 V 92 Q 6 103 17 103 H 63 Q 74 103 74 92 V 38"
  + " C 74 27 61 27 61 22 V 17 Z"

pub view Orders(game: Game) {
  <section class="orders panel" aria-labelledby="orders-title">
    <h2 id="orders-title">"Orders"</h2>
    <ul>
      for i, order in game.puzzle.orders key i {
        month = game.month_filled(order)
        <li id="jar-{i}" class={order.honey.name} class.filled={month is not none}>
          <Jar order={order}/>
          <strong>{order.label()}</strong>
          <small>
            if month is some(filled) {
              "Filled in {words.month_name(game.puzzle, filled).first_bytes(3)}"
            } else {
              "To fill"
            }
          </small>
        </li>
      }
    </ul>
  </section>
}

view Jar(order: Batch) {
  <svg class="jar" viewBox="0 0 80 105" preserveAspectRatio="xMidYMax" aria-hidden="true">
    <path class="glass" d={glass}/>
    <rect class="contents" x="9.5" y="30" width="61" height="69.5" rx="9"/>
    <path class="gleam" d="M 13.5 42 V 88"/>
    <rect class="mouth" x="16" y="13" width="48" height="7" rx="3.5"/>
    <g class="lid">
      <path d="M 17 9 Q 40 3 63 9 L 64 18 L 71 29 L 60 27 L 52 32 L 40 28 L 28 32 L 20 27 L 9 29 L 16 18 Z"/>
      <path class="string" d="M 16 18 Q 40 22 64 18"/>
    </g>
    <rect class="label" x="19" y="42" width="42" height="50" rx="7"/>
    <use class="emblem" href="#emblem-{order.honey.name}" transform="translate(40 56) scale(0.8)"/>
    <text x="40" y="86">"{order.measures}"</text>
  </svg>
}
