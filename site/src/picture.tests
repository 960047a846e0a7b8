// These play as someone would who had only the picture to go by. They find a patch by which drops
// touch on the screen, and move honey along the arrows as they're drawn. They use none of the
// rules' code, and nothing about how cells are numbered.
import math { tau }
import test_tabs { BrowserTab, css, open_tab }
import ./almanac { chapters }
import ./diaries { diary_of, entry }
import ./helpers { cell, drawn_honey, harvest, open_game }
import ./shapes { Shape }

with test_tabs

// One chapter for each pattern of paths.
const one_of_each_shape: List<Size> = [0, 2, 3, 4, 6, 7, 11]

// From one cell's center to the next.
const spacing = 52.0

data Spot { x: F64, y: F64 }

fn Spot.distance(self, other: Spot) -> F64 { (other.x - @x).hypot(other.y - @y) }

// The numbers in a transform such as "translate(-65.0 112.5) rotate(-60)".
fn transform(tab: BrowserTab, target: Str) -> List<F64> {
  text = tab.attribute(target, "transform") else panic("it has no place")
  text.replace("(", " ").replace(")", " ").words().list().filter_map(word => word.to_float())
}

fn spot_of(tab: BrowserTab, target: Str) -> Spot {
  numbers = transform(tab, target)
  Spot { x: numbers[0], y: numbers[1] }
}

// `from` is none for an arrow that comes in from outside the comb.
data Arrow { selector: Text, from: Size?, to: Size }

data Drawing { spots: List<Spot>, arrows: List<Arrow> }

fn read_drawing(tab: BrowserTab) -> Drawing {
  spots = List.filled_by(tab.count(css(".target")), number => spot_of(tab, cell(number)))
  var arrows = List<Arrow>()
  for number in 1..=tab.count(css(".board .path")) {
    path = ".board .path:nth-last-child({number})"
    for step in 1..=tab.count(css("{path} .arrow")) {
      selector = "{path} .arrow:nth-child({step})"

      // Until it's rotated, this shape's tip is at (10, 0), so it points to the right.
      expect tab.attribute(css(selector), "d")
        == "M -12 -1.3 H 1.5 V -4.6 L 10 0 L 1.5 4.6 V 1.3 H -12 Z"
      [x, y, degrees] =
        transform(tab, css(selector)) else panic("an arrow has a place and an angle")
      angle = degrees * tau / 360.0
      (across, down) = (angle.cos() * spacing / 2.0, angle.sin() * spacing / 2.0)
      (tail, tip) = (Spot { x: x - across, y: y - down }, Spot { x: x + across, y: y + down })
      from = spots.find_where(spot => spot.distance(tail) < 1.0)
      to = spots.find_where(spot => spot.distance(tip) < 1.0)
        else panic("an arrow points at no cell")
      if from is none {
        expect spot_of(tab, css("{path} .gate")).distance(tail) < spacing / 4.0
      }

      arrows.push(Arrow { selector, from, to })
    }
  }

  // One arrow leads into each cell, and no more than one leads out.
  for number in 0..spots.size {
    expect arrows.count(arrow => arrow.to == number) == 1
    expect arrows.count(arrow => arrow.from == number) <= 1
  }

  Drawing { spots, arrows }
}

fn Drawing.patch(self, honey: Str, start: Size) -> List<Size> {
  var patch: List<Size> = [start], searched = 0
  while searched < patch.size {
    for other, spot in @spots {
      is_near = spot.distance(@spots[patch[searched]]) < spacing + 1.0
      if is_near and honey[other] == honey[start] and not patch.has(other) { patch.push(other) }
    }

    searched += 1
  }

  patch
}

// The honey after a harvest, and which of the arrows it crossed.
data Outcome { honey: Text, crossed: List<Bool> }

// Moves one drop at a time along an arrow that points at a gap, until there are no gaps.
fn Drawing.harvested(self, honey: Str, patch: [Size], blossom: u8) -> Outcome {
  var drops = List.filled_by(honey.size, at => if patch.has(at) { u8(' ') } else { honey[at] })
  var crossed = List.filled(@arrows.size, false)
  while drops.has(' ') {
    at = @arrows.find_where(
      arrow => drops[arrow.to] == ' ' and not (arrow.from is some(from) and drops[from] == ' ')
    ) else panic("no honey can reach a gap")
    arrow = @arrows[at]
    drops[arrow.to] = if arrow.from is some(from) { drops[from] } else { blossom }
    if arrow.from is some(from) { drops[from] = ' ' }
    crossed[at] = true
  }

  Outcome { honey: drops.utf8_lossy(), crossed }
}

fn marked_blossom(tab: BrowserTab) -> u8 {
  tab.texts(css(".calendar [aria-current] .blossom"))[0].lower_ascii()[0]
}

// The corners of a line such as "M 0.0 52.0 L 26.0 45.0".
fn corners(tab: BrowserTab, target: Str) -> List<Spot> {
  line = tab.attribute(target, "d") else panic("it has no line")
  expect line.bytes.count(byte => byte == 'M') == 1
  numbers = line.words().list().filter_map(word => word.to_float())
  List.filled_by(numbers.size / 2, at => Spot { x: numbers[2 * at], y: numbers[2 * at + 1] })
}

test "on each shape, one unbroken track follows the arrows from each bee to a marked end" {
  set_time_limit(4m)
  (season, tracks) = each((1, 12), (3, 6), (4, 18), (5, 1), (7, 6), (8, 3), (12, 24))
  tab = open_tab("/?season={season}")
  for part in [".track", ".end", ".gate"] { expect tab.count(css(".board {part}")) == tracks }
  drawing = read_drawing(tab)
  bees =
    List.filled_by(tracks, at => spot_of(tab, css(".board .path:nth-last-child({at + 1}) .gate")))
  var passed = List<Size>()
  for number in 1..=tracks {
    track = ".board .track:nth-child({number} of .track)"
    points = corners(tab, css("{track} path:not(.shadow)"))
    expect bees.any(bee => bee.distance(points[0]) < spacing / 4.0)
    var from: Size? = none
    for point in points[1..points.size - 1] {
      to = drawing.spots.find_where(spot => spot.distance(point) < 1.0)
        else panic("it left the cells")
      expect drawing.arrows.any(arrow => arrow.from == from and arrow.to == to)
      passed.push(to)
      from = to
    }

    // Its mark is inside the cell that no arrow leaves, and clear of that cell's number.
    end = spot_of(tab, css("{track} .end"))
    expect end == points[points.size - 1] and not drawing.arrows.any(arrow => arrow.from == from)
    expect 17.0 < end.distance(points[points.size - 2]) < 20.0
  }

  expect passed.sorted() == List.filled_by(drawing.spots.size, at => at)

  // The numbers are drawn over the tracks, which stay while the honey moves.
  expect tab.count(css(".board .track ~ .marks .size")) == tab.count(css(".board .size"))
  tab.click(cell(0))
  expect tab.count(css(".sprite")) > 0 and tab.count(css(".board .track")) == tracks
}

// From an outer cell's center to the nearest point outside the rim.
const rim_edge = 34.0

// How far the outer end of each track, and the tail of each path's first arrow, is from a cell.
fn outer_ends(tab: BrowserTab) -> List<F64> {
  spots = List.filled_by(tab.count(css(".target")), number => spot_of(tab, cell(number)))
  var ends = List<Spot>()
  for number in 1..=tab.count(css(".board .track")) {
    ends.push(corners(tab, css(".board .track:nth-child({number} of .track) .shadow"))[0])
    arrow = css(".board .path:nth-last-child({number}) > .arrow:last-of-type")
    shape = tab.attribute(arrow, "d") else panic("it has no shape")
    tail = shape.words().list().filter_map(word => word.to_float()).min() else panic("it's empty")
    [x, y, degrees] = transform(tab, arrow) else panic("an arrow has a place and an angle")
    angle = degrees * tau / 360.0
    ends.push(Spot { x: x + tail * angle.cos(), y: y + tail * angle.sin() })
  }

  expect not ends.is_empty()
  ends.map(end => spots.map(spot => spot.distance(end)).min() else panic("a comb has cells"))
}

test "on each shape, the tracks and arrows end on the rim for as long as the bees are gone" {
  set_time_limit(4m)
  index = (one_of_each_shape + [1])[each(0..=one_of_each_shape.size)]
  months = chapters[index].season.puzzle.calendar.size

  // Season 2 is won in its last month, and the others are lost.
  moves: List<Int> = if index == 1 { [5, 6, 14, 3, 6] } else { List.filled(months, 0) }
  season = "{index + 1}"
  tab = open_game(season, diary: diary_of([entry(season, moves: moves)]))
  tab.click("See the comb")
  expect tab.count(css(".board .gate")) == 0
  expect outer_ends(tab).all(distance => spacing / 2.0 < distance < rim_edge)
  tab.click("Undo")
  expect outer_ends(tab).all(distance => distance > rim_edge)
}

test "these chapters have every shape" {
  for shape in Shape.all {
    expect one_of_each_shape.any(
      index => chapters[index].season.puzzle.comb.frame.value == shape.frame()
    )
  }
}

test "for each patch of each shape, the bright arrows lead to the comb that the look ahead shows" {
  set_time_limit(4m)
  tab = open_tab("/?season={one_of_each_shape[each(0..one_of_each_shape.size)] + 1}")
  (drawing, honey) = (read_drawing(tab), drawn_honey(tab))
  var sizes = List<Text>()
  for start in 0..honey.size {
    patch = drawing.patch(honey, start)
    if patch.min() != start { continue }
    if patch.size > 1 { sizes.push("{patch.size}") }
    outcome = drawing.harvested(honey, patch, marked_blossom(tab))
    tab.hover(cell(patch[patch.size - 1]))
    expect drawn_honey(tab, picture: ".forecast") == outcome.honey
    expect drawing.arrows.map(arrow => tab.count(css("{arrow.selector}.idle")) == 0)
      == outcome.crossed
  }

  expect tab.texts(css(".board .size")) == sizes
}

test "on each shape, harvests follow the arrows and the calendar, and a reload and Undo retrace them" {
  set_time_limit(4m)
  index = one_of_each_shape[each(0..one_of_each_shape.size)]
  tab = open_game("{index + 1}", has_reduced_motion: true)
  drawing = read_drawing(tab)
  var history: List<Text> = [drawn_honey(tab)]
  for month, move in chapters[index].season.solution {
    patch = drawing.patch(history[month], move)
    history.push(drawing.harvested(history[month], patch, marked_blossom(tab)).honey)
    harvest(tab, [Int(move)])
    expect drawn_honey(tab) == history[month + 1]
    expect tab.texts(css(".calendar small"))[month].first_bytes("Took {patch.size} c".size)
      == "Took {patch.size} {Char(history[month][move])}"
  }

  tab.reload()
  for honey in reverse history[1..] {
    expect drawn_honey(tab) == honey
    tab.click("Undo")
  }

  expect drawn_honey(tab) == history[0]
}
