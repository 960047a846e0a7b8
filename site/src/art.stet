// Small drawings that the whole page shares.
import ./geometry
import ./honey { Honey }
import ./rosette { Rosette }

// Draw this once. The rest of the page refers to its shapes and gradients by their ids.
pub view Definitions() {
  <svg class="definitions" aria-hidden="true">
    <defs>
      for honey in Honey.all {
        <radialGradient id="glaze-{honey.name}" class={honey.name} cx="0.42" cy="0.7" r="0.75">
          <stop offset="0" class="light-stop"/>
          <stop offset="0.6" class="base-stop"/>
          <stop offset="1" class="deep-stop"/>
        </radialGradient>
      }
      <path id="wax" d={geometry.hexagon(geometry.cell_radius + 1.0, 0.1)}/>
      <path id="drop" d={geometry.hexagon(geometry.cell_radius - 3.5, 0.24)}/>
      <g id="emblem-clover">
        for degrees in [0, 120, 240] {
          <path
            transform="translate(0 -0.5) rotate({degrees})"
            d="M 0 -0.6 C -9 -5.5 -5.5 -13.5 0 -9.5 C 5.5 -13.5 9 -5.5 0 -0.6 Z"
          />
        }
        <path d="M -0.7 1 Q -0.7 8 2 12 L 3.2 11.2 Q 0.7 8 0.7 1 Z"/>
      </g>
      <g id="emblem-lime" transform="rotate(25)">
        <path d="M -0.7 -11.5 C -13 -2 -10 11 -0.7 6.5 V 12 H 0.7 V 6.5 H -0.7 Z"/>
        <path d="M 0.7 -11.5 C 13 -2 10 11 0.7 6.5 Z"/>
      </g>
      <g id="emblem-heather">
        <path d="M -0.7 12 V -6 H 0.7 V 12 Z"/>
        <ellipse cy="-9.5" rx="2.2" ry="3.2"/>
        for side in [-1, 1] {
          <g transform="scale({side} 1)">
            <ellipse rx="2.2" ry="3.2" transform="translate(3.6 -5) rotate(45)"/>
            <ellipse rx="2.4" ry="3.6" transform="translate(4.6 0.3) rotate(55)"/>
            <ellipse rx="2.5" ry="4" transform="translate(5.2 5.8) rotate(65)"/>
          </g>
        }
      </g>
    </defs>
  </svg>
}

// A cell's worth of honey, at the origin. Its emblem tells it apart without its color.
pub view Drop(honey: Honey, has_emblem: Bool = true) {
  <g class="drop {honey.name}">
    <use class="glaze" href="#drop"/>
    <path class="shine" d="M -17.5 -6 Q -17.5 -10.5 -14 -12.5 L -6 -17.2"/>
    if has_emblem { <Emblem honey={honey}/> }
  </g>
}

pub view Emblem(honey: Honey) { <use class="emblem" href="#emblem-{honey.name}"/> }

// A drop that stands by itself, outside the comb.
pub view Token(honey: Honey) {
  <svg class="token" viewBox="-27 -27 54 54" aria-hidden="true"><Drop honey={honey}/></svg>
}

// A bee at the origin, flying to the right.
pub view Bee() {
  <g class="bee">
    <ellipse class="body" rx="9" ry="6"/>
    <path class="stripes" d="M -4.5 -5 Q -6 0 -4.5 5 M 0.5 -5.8 Q -1 0 0.5 5.8"/>
    <circle class="head" cx="9" r="4"/>
    <g class="wings">
      <ellipse rx="6.5" ry="3.3" transform="translate(0 -7.5) rotate(50)"/>
      <ellipse rx="6.5" ry="3.3" transform="translate(0 7.5) rotate(-50)"/>
    </g>
  </g>
}

pub view Queen() {
  <g class="queen">
    <g transform="translate(0 6) rotate(-90) scale(1.2)"><Bee/></g>
    <path
      class="crown"
      d="M -5.5 -10.5 L -7.5 -19 L -3 -15.5 L 0 -21 L 3 -15.5 L 7.5 -19 L 5.5 -10.5 Z"
    />
  </g>
}

pub view Prize(rosette: Rosette) {
  <svg class="prize {rosette.name}" viewBox="-24 -24 48 64" role="img" aria-label={rosette.title}>
    <path
      class="ribbons"
      d="M -12 8 L -18 36 L -9 31 L -3 39 L 0 14 L 3 39 L 9 31 L 18 36 L 12 8 Z"
    />
    for petal in 0..14 {
      <circle cy="-17" r="5.5" transform="rotate({petal * 360 / 14})"/>
    }
    <circle class="face" r="15"/>
    <g transform="rotate(-90) scale(0.85) translate(-1.5 0)"><Bee/></g>
  </svg>
}

pub view Star(color: Rosette) {
  <svg class="star {color.name}" viewBox="-24 -25 48 47" role="img" aria-label={color.star_title}>
    <path d="M 0 -22 L 6.2 -8.5 L 20.9 -6.8 L 10 3.2 L 12.9 17.8 L 0 10.5 L -12.9 17.8 L -10 3.2 L -20.9 -6.8 L -6.2 -8.5 Z"/>
  </svg>
}
