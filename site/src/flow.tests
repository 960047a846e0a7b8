import ./comb { random_comb }
import ./shapes { Shape }

fn at_rest(comb: Comb) -> List<Sprite> {
  List.filled_by(comb.cells.size, cell => {
    Sprite { honey: comb.cells[cell], at: geometry.center(comb.frame.places[cell]), scale: 1.0 }
  })
}

test "a flow starts as the comb was, and ends as the rules leave it" (
  shape: Shape,
  seed: u32,
  blossom: Honey,
) {
  before = random_comb(shape, seed)
  patch = before.patch_at(Int(seed) % before.cells.size)
  flow = Flow(before, patch, blossom)

  first = (flow.sliding(0.0) + flow.leaving(0.0, none)).filter(sprite => sprite.scale > 0.0)
  expect first.size == before.cells.size and at_rest(before).all(sprite => first.has(sprite))

  end = flow.duration() + 0.001
  expect flow.sliding(end) == at_rest(before.repacked(patch, blossom))
  gone = flow.leaving(end, none) + flow.leaving(end, Point { x: 300.0, y: 0.0 })
  expect gone.all(sprite => sprite.scale == 0.0)
}

// How many steps from the first stop a point is, or none if it's off the line through the stops.
fn steps_along(stops: [Point], point: Point) -> F64? {
  for step in 1..stops.size {
    (inner, outer) = (stops[step - 1], stops[step])
    if inner.distance(point) + point.distance(outer) < inner.distance(outer) + 0.000001 {
      return F64(step - 1) + inner.distance(point) / inner.distance(outer)
    }
  }

  none
}

test "sliding honey cuts no corner, never moves outward and never overtakes" (
  shape: Shape,
  seed: u32,
) {
  before = random_comb(shape, seed)
  frame = before.frame
  flow = Flow(before, before.patch_at(Int(seed) % before.cells.size), :lime)
  var earlier = List.filled(before.cells.size, 100.0)
  for moment in 0..=10 {
    sprites = flow.sliding(flow.duration() * F64(moment) / 10.0)
    for path in frame.paths {
      stops = (frame.places[path.from..path.to] + [path.gate]).map(geometry.center)
      for cell in path.from..path.to {
        steps = steps_along(stops, sprites[cell].at) else panic("a drop has left its path")
        expect steps < earlier[cell] + 0.001
        if cell > path.from and sprites[cell].scale > 0.0 {
          expect steps > earlier[cell - 1] + 0.999
        }

        earlier[cell] = steps
      }
    }
  }
}
