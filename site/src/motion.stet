// Plays the animation of a harvest.
import page
import ./art
import ./flow { Flow, Sprite }
import ./frame { Frame }
import ./geometry { Point }
import ./honey { Honey }
import ./picture

pub var flow: Flow? = none
var seconds = 0.0
var jar: Point? = none

// While this is true the comb takes no harvest.
pub live is_busy = show.running

// `order` is the number of the order that the harvest fills, if there is one.
pub action show(take next: Flow, order: Size?) {
  restart if running

  if Window.matches_media("(prefers-reduced-motion: reduce)") {
    await sleep(350ms)
    return
  }

  duration = next.duration()
  @jar = if order is some(number) { mouth_of_jar(number, next.before.frame) } else { none }
  @seconds = 0.0
  @flow = next
  started = await Window.next_frame()
  while @seconds < duration { @seconds = ((await Window.next_frame()) - started) / 1000.0 }
  @flow = none
}

pub fn stop() {
  show.stop()
  @flow = none
}

// Where an order's jar is on the screen, in the units of the comb's picture.
fn mouth_of_jar(order: Size, frame: Frame) -> Point? {
  (board, mouth) = (try page.rect(".board"), try page.rect("#jar-{order} .mouth"))
  reach = geometry.reach(frame, geometry.room_for_bees)
  scale = min(board.width / reach.x, board.height / reach.y) / 2.0
  if scale <= 0.0 { return none }
  Point {
    x: (mouth.x + mouth.width / 2.0 - board.x - board.width / 2.0) / scale,
    y: (mouth.y + mouth.height / 2.0 - board.y - board.height / 2.0) / scale,
  }
}

pub view Sliding(shown: Flow) {
  for honey in Honey.all {
    <picture.Links frame={shown.before.frame} cells={shown.resting(honey)} honey={honey}/>
  }
  <Sprites sprites={shown.sliding(@seconds)}/>
}

pub view Leaving(shown: Flow) { <Sprites sprites={shown.leaving(@seconds, @jar)}/> }

pub view Sprites(sprites: [Sprite]) {
  for i, sprite in sprites key i {
    <g class="sprite" transform="{sprite.at.translation()} scale({sprite.scale.to_fixed(3)})">
      <art.Drop honey={sprite.honey}/>
    </g>
  }
}
