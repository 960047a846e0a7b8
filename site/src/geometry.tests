import ./shapes { Shape }

test "an outline leaves out the walls inside a patch" {
  frame = Shape.small_star.frame()
  expect outline(frame, [0]).bytes.count(byte => byte == 'M') == 6
  expect outline(frame, [0, 1, 2]).bytes.count(byte => byte == 'M') == 12
  expect outline(frame, [0]).starts_with("M 77.9 -15.0 L 77.9 15.0")
}

test "a patch's size is written in its middle" {
  expect heart_of(Shape.star.frame(), [0, 1, 2]) == 1
}

test "the arrow keys can reach every cell" {
  frame = Shape.all[each(0..Shape.all.size)].frame()
  var reached: List<Cell> = [0], searched = 0
  while searched < reached.size {
    for direction in Direction.all {
      next = cell_toward(frame, reached[searched], direction)
      if not reached.has(next) { reached.push(next) }
    }

    searched += 1
  }

  expect reached.size == frame.places.size
}
