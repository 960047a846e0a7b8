// The layers of a comb's picture, from the bottom up. Each goes inside an <svg>.
import ./art
import ./comb { Comb }
import ./frame { Cell, Frame }
import ./geometry { Point, center }
import ./honey { Batch, Honey }

pub view Wax(frame: Frame) {
  <g class="rim">
    for i, place in frame.places key i {
      <use href="#wax" transform={center(place).translation()}/>
    }
  </g>
  <g class="wax">
    <use href="#wax"/>
    for i, place in frame.places key i {
      <use href="#wax" transform={center(place).translation()}/>
    }
  </g>
  <g class="hollows">
    for i, place in frame.places key i {
      <use href="#drop" transform={center(place).translation()}/>
    }
  </g>
  <use class="throne" href="#drop"/>
  <art.Queen/>
}

// The honey at rest. Each patch runs together and shows its size, ringed if that fits an order.
// Any tracks go over the honey, but under its numbers and emblems.
pub view Patches(comb: Comb, orders: [Batch], has_tracks: Bool = false, has_bees: Bool = true) {
  live patches = comb.patches()

  for patch in @patches key patch[0] {
    honey = comb.batch_of(patch).honey
    <g class="patch {honey.name}">
      <Links frame={comb.frame} cells={patch} honey={honey}/>
      for cell in patch {
        <g class="cell" transform={center(comb.frame.places[cell]).translation()}>
          <art.Drop honey={honey} has_emblem={false}/>
        </g>
      }
    </g>
  }
  if has_tracks { <Tracks frame={comb.frame} has_bees={has_bees}/> }
  for patch in @patches key patch[0] {
    batch = comb.batch_of(patch)
    heart = geometry.heart_of(comb.frame, patch)
    <g class="marks {batch.honey.name}" class.fits={orders.has(batch)}>
      for cell in patch {
        <g transform={center(comb.frame.places[cell]).translation()}>
          if cell == heart and patch.size > 1 {
            <g class="numeral">
              <circle class="seal" r="14"/>
              <text class="size" y="6.5">"{patch.size}"</text>
            </g>
          } else {
            <art.Emblem honey={batch.honey}/>
          }
        </g>
      }
    </g>
  }
}

// One line for each path, from its bee or else the rim, to a knob at its inner end.
pub view Tracks(frame: Frame, has_bees: Bool = true) {
  for i, path in frame.paths key i {
    line = geometry.track(frame, path, has_bees)
    <g class="track">
      <g class="lane"><path class="shadow" d={line}/><path d={line}/></g>
      <circle class="end" r="5" transform={geometry.track_end(frame, path).translation()}/>
    </g>
  }
}

// A whole comb, with too little detail to play on.
pub view Thumbnail(comb: Comb) {
  <Wax frame={comb.frame}/>
  for cell, honey in comb.cells key cell {
    <use
      class="flat {honey.name}"
      href="#drop"
      transform={center(comb.frame.places[cell]).translation()}
    />
  }
}

// The honey that runs between touching cells.
pub view Links(frame: Frame, cells: [Cell], honey: Honey) {
  <path class="links {honey.name}" d={geometry.links(frame, cells)}/>
}

pub view Outline(frame: Frame, cells: [Cell], is_dashed: Bool = false) {
  if not cells.is_empty() {
    walls = geometry.outline(frame, cells)
    <g class="outline" class.dashed={is_dashed}>
      <path class="shadow" d={walls}/><path d={walls}/>
    </g>
  }
}

// An arrow for each step that honey can take, and a bee with the next blossom at each gate. If
// `taken` has any cells, the arrows that wouldn't carry honey after that harvest are faded.
pub view Paths(frame: Frame, blossom: Honey?, taken: [Cell] = []) {
  for i, path in frame.paths key i {
    stops = geometry.stops(frame, path)
    <g class="path">
      for step in 1..stops.size {
        (from, to) = (stops[step], stops[step - 1])
        has_gap_ahead = taken.any(cell => path.from <= cell < path.from + step)
        starts_at_rim = blossom is none and step == stops.size - 1
        tail = if starts_at_rim { geometry.wall_to_rim } else { 12.0 }
        <path
          class="arrow"
          class.idle={not taken.is_empty() and not has_gap_ahead}
          d="M -{tail.to_fixed(0)} -1.3 H 1.5 V -4.6 L 10 0 L 1.5 4.6 V 1.3 H -{tail.to_fixed(0)} Z"
          transform="{from.toward(to, 0.5).translation()} rotate({from.degrees_to(to).round()})"
        />
      }
      if blossom is some(honey) {
        <Forager honey={honey} gate={stops[stops.size - 1]} rim={stops[stops.size - 2]}/>
      }
    </g>
  }
}

// A bee that waits outside a path, with a drop to push in.
view Forager(honey: Honey, gate: Point, rim: Point) {
  <g class="gate" transform={gate.toward(rim, 0.12).translation()}>
    <g transform="scale({geometry.carried_scale})"><art.Drop honey={honey}/></g>
    <g transform="rotate({gate.degrees_to(rim).round()}) translate(-14 0) scale(0.6)"><art.Bee/></g>
  </g>
}
