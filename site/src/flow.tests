import ./comb { random_comb }
import ./shapes { Shape }

fn at_rest(comb: Comb) -> List<Sprite> {
  List.filled_by(comb.cells.size, cell => {
    Sprite { honey: comb.cells[cell], at: geometry.center(comb.frame.places[cell]), scale: 1.0 }
  })
}

test "a flow starts as the comb was, and ends as the rules leave it" (
  shape: Shape,
  seed: u32,
  blossom: Honey,
) {
  before = random_comb(shape, seed)
  patch = before.patch_at(Int(seed) % before.cells.size)
  flow = Flow(before, patch, blossom)

  first = (flow.sliding(0.0) + flow.leaving(0.0, none)).filter(sprite => sprite.scale > 0.0)
  expect first.size == before.cells.size and at_rest(before).all(sprite => first.has(sprite))

  end = flow.duration() + 0.001
  expect flow.sliding(end) == at_rest(before.repacked(patch, blossom))
  gone = flow.leaving(end, none) + flow.leaving(end, Point { x: 300.0, y: 0.0 })
  expect gone.all(sprite => sprite.scale == 0.0)
}
