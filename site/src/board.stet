// The comb that the player harvests from.
import ./frame { Cell }
import ./geometry { center }
import ./picture
import ./play

pub view Board() {
  live comb = play.game.comb

  <svg
    class="board"
    viewBox={geometry.view_box(@comb.frame, 0.8)}
    role="group"
    aria-label="The comb"
  >
    <g aria-hidden="true">
      <picture.Wax frame={@comb.frame}/>
      <picture.Patches comb={@comb} orders={play.game.open_orders()}/>
      <picture.Paths frame={@comb.frame} blossom={play.game.next_blossom()}/>
    </g>
    for cell in 0..@comb.cells.size { <Target cell={cell}/> }
  </svg>
}

// An invisible button over a cell. It stays in its place while the honey moves under it.
view Target(cell: Cell) {
  live comb = play.game.comb

  <use
    id="cell-{cell}"
    class="target"
    href="#wax"
    transform={center(@comb.frame.places[cell]).translation()}
    role="button"
    aria-label={@comb.batch_of(@comb.patch_at(cell)).label()}
    aria-disabled={play.game.is_over()}
    on.click={play.harvest(cell)}
  />
}
