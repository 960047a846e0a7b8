// The comb that the player harvests from, by mouse, finger or keyboard.
import ./frame { Cell }
import ./game { Game }
import ./geometry { Direction, center }
import ./hints
import ./motion
import ./picture
import ./play
import ./presses { is_repeat_click }

// The one cell that Tab stops at is the last to have had the focus, if this comb has such a cell.
var cursor: Cell = 0
pub live tab_stop = min(@cursor, play.game.comb.cells.size - 1)

// A finger can't hover, so its first tap on a patch only aims at it. This has the game, and the
// patch that the look ahead was showing, as a finger came down on a cell.
data Finger { game: Game, shown: List<Cell> }
var finger: Finger? = none

pub view Board() {
  live comb = play.game.comb

  <svg
    class="board"
    aria-busy={motion.is_busy}
    viewBox={geometry.view_box(@comb.frame, geometry.room_for_bees)}
    role="group"
    aria-label="The comb"
  >
    <g aria-hidden="true">
      <picture.Wax frame={@comb.frame}/>
      if motion.flow is some(flow) {
        <motion.Sliding shown={flow}/>
        <picture.Tracks frame={@comb.frame}/>
        <picture.Paths frame={@comb.frame} blossom={flow.blossom} taken={flow.taken}/>
        <motion.Leaving shown={flow}/>
      } else {
        <picture.Patches
          comb={@comb}
          orders={play.game.ready_orders()}
          has_tracks
          has_bees={play.game.next_blossom() is not none}
        />
        <picture.Outline frame={@comb.frame} cells={play.aimed_patch}/>
        <picture.Outline frame={@comb.frame} cells={hints.patch} is_dashed/>
        <picture.Paths
          frame={@comb.frame}
          blossom={play.game.next_blossom()}
          taken={play.aimed_patch}
        />
      }
    </g>
    <g on.pointerleave={if not event.touch { play.aim_at(none) }}>
      for cell in 0..@comb.cells.size { <Target cell={cell}/> }
    </g>
  </svg>
}

// An invisible button over a cell. It stays in its place while the honey moves under it.
view Target(cell: Cell) {
  live comb = play.game.comb
  live batch = @comb.batch_of(@comb.patch_at(cell))
  live remark = if hints.patch.has(cell) { ", hinted" } else { "" }

  <use
    id="cell-{cell}"
    class="target"
    href="#wax"
    transform={center(@comb.frame.places[cell]).translation()}
    role="button"
    tabindex={if cell == @tab_stop { 0 } else { -1 }}
    aria-label="{@batch.label()}, {geometry.address(@comb.frame, cell)}{@remark}"
    aria-disabled={play.game.is_over()}
    on.pointermove={if not event.touch { play.aim_at(cell) }}
    on.pointerdown={begin_press(is_finger: event.touch)}
    on.click={finish_press(cell, event)}
    on.focus={
      @cursor = cell
      play.aim_at(cell)
    }
    on.blur={if play.aim == cell { play.aim_at(none) }}
    on.keydown={press_key(cell, event)}
  />
}

fn begin_press(is_finger: Bool) {
  @finger = if is_finger { Finger { game: play.game, shown: play.aimed_patch } } else { none }
}

// A mouse's second click never harvests. The first has either done that already, or was on a link
// that lay over the comb. A finger's two taps may be as quick as it likes, but it only looks if it
// came down on something else, or if the game has changed since.
fn finish_press(cell: Cell, event: PointerEvent) {
  harvests = if @finger is some(finger) {
    finger.shown.has(cell) and finger.game == play.game
  } else {
    not is_repeat_click(event) and not event.touch
  }

  if harvests { play.harvest(cell) }
  play.aim_at(if harvests and @finger is not none { none } else { cell })
  @finger = none
}

fn press_key(cell: Cell, event: KeyEvent) {
  if event.alt or event.ctrl or event.meta { return }
  match event.key {
    "ArrowLeft" => move_focus(cell, :left)
    "ArrowRight" => move_focus(cell, :right)
    "ArrowUp" => move_focus(cell, :up)
    "ArrowDown" => move_focus(cell, :down)
    "Enter" | " " => if not event.repeat { harvest_if_shown(cell) }
    else => return
  }

  event.prevent_default()
}

// The mouse may have taken the look ahead elsewhere since this cell got the focus.
fn harvest_if_shown(cell: Cell) {
  if play.aimed_patch.has(cell) { play.harvest(cell) }
  play.aim_at(cell)
}

fn move_focus(from: Cell, direction: Direction) {
  Window.focus("cell-{geometry.cell_toward(play.game.comb.frame, from, direction)}")
}
