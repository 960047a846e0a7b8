// How the honey travels while the bees repack the comb. It's only for show, since the game has
// moved on already.
import ./comb { Comb }
import ./frame { Cell, Path }
import ./geometry { Point }
import ./honey { Honey }

// In seconds.
const lifting_time = 0.22
const flying_time = 0.55
const time_per_step = 0.07
const least_sliding_time = 0.35

// A drop's journey, counted in steps from its path's inner end. New honey starts in a queue that
// begins at the gate.
data Slide { honey: Honey, path: Path, from: Size, to: Size }

pub type Flow {
  pub readonly before: Comb,
  pub readonly taken: List<Cell>,
  pub readonly blossom: Honey,
  slides: List<Slide>,
}

// A drop as it's drawn at one moment.
pub data Sprite { honey: Honey, at: Point, scale: F64 }

pub fn Flow.new(before: Comb, taken: [Cell], blossom: Honey) -> Flow {
  var slides = List<Slide>()
  for path in before.frame.paths {
    length = path.to - path.from
    var from = 0
    for to in 0..length {
      while from < length and taken.has(path.from + from) { from += 1 }
      honey = if from < length { before.cells[path.from + from] } else { blossom }
      slides.push(Slide { honey, path, from, to })
      from += 1
    }
  }

  Flow { before, taken, blossom, slides }
}

fn Flow.longest_slide(self) -> F64 {
  F64(@slides.map(slide => slide.from - slide.to).max() else 0)
}

fn Flow.sliding_time(self) -> F64 { least_sliding_time + time_per_step * @longest_slide() }

pub fn Flow.duration(self) -> F64 { lifting_time + @sliding_time() }

// The cells of this honey that don't move at all.
pub fn Flow.resting(self, honey: Honey) -> List<Cell> {
  still = @slides.filter(slide => slide.honey == honey and slide.from == slide.to)
  still.map(slide => slide.path.from + slide.to)
}

// A drop for each cell of the repacked comb. All go at one speed, so none overtakes another.
pub fn Flow.sliding(self, seconds: F64) -> List<Sprite> {
  traveled = @longest_slide() * eased((seconds - lifting_time) / @sliding_time())
  @slides.map(slide => {
    position = max(F64(slide.from) - traveled, F64(slide.to))
    on_path(slide.honey, geometry.stops(@before.frame, slide.path), position)
  })
}

fn on_path(honey: Honey, stops: [Point], position: F64) -> Sprite {
  gate = stops.size - 1
  if position >= F64(gate) { return Sprite { honey, at: stops[gate], scale: 0.0 } }
  step = position.floor().to_int_clamped(0, gate - 1)
  share = position - F64(step)
  scale = if step == gate - 1 { 1.0 - share * (1.0 - geometry.carried_scale) } else { 1.0 }
  Sprite { honey, at: stops[step].toward(stops[step + 1], share), scale }
}

// The harvested drops. They fly to their jar if they have one, and otherwise drain where they are.
pub fn Flow.leaving(self, seconds: F64, jar: Point?) -> List<Sprite> {
  @taken.map(cell => {
    (honey, start) = (@before.cells[cell], geometry.center(@before.frame.places[cell]))
    mouth = jar
      else return Sprite { honey, at: start, scale: 1.0 - eased(seconds / (lifting_time * 1.5)) }
    share = eased(seconds / flying_time)
    Sprite { honey, at: start.toward(mouth, share), scale: (1.0 - share).sqrt() }
  })
}

// Goes from 0 to 1 as `share` does, but starts and stops gently.
fn eased(share: F64) -> F64 {
  t = share.clamp(0.0, 1.0)
  t * t * (3.0 - 2.0 * t)
}
