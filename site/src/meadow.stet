// The scenery along the foot of the page. Whichever plant comes next in the calendar is in flower.
import random
import ./honey { Honey }

data Plant { honey: Honey, x: Int, y: Int, height: Int }

const plants = sow()

// The middle is left clear for the words and buttons.
fn sow() -> List<Plant> {
  var rng = random.new(7), sown = List<Plant>()
  for row in 0..2 {
    for place in 0..54 {
      x = place * 30 + rng.below(22)
      if 560 < x < 1040 { continue }
      sown.push(Plant {
        honey: Honey.all[(place + row) % 3],
        x,
        y: 205 + row * 28 + rng.below(14),
        height: 16 + rng.below(22),
      })
    }
  }

  sown
}

pub view Meadow(blossom: Honey?) {
  <svg
    class="meadow"
    viewBox="0 0 1600 240"
    preserveAspectRatio="xMidYMax slice"
    aria-hidden="true"
  >
    <path class="far" d="M 0 60 Q 200 10 440 80 T 900 110 T 1300 60 T 1600 50 V 240 H 0 Z"/>
    <path class="middle" d="M 0 120 Q 260 80 520 160 T 1080 165 Q 1340 90 1600 115 V 240 H 0 Z"/>
    <Skep x={120} y={138}/>
    <Skep x={205} y={142}/>
    <Skep x={1130} y={172}/>
    <path
      class="near"
      d="M 0 175 Q 300 160 560 225 Q 800 260 1040 225 Q 1300 160 1600 175 V 240 H 0 Z"
    />
    for i, plant in plants key i {
      <g
        class={plant.honey.name}
        class.in-flower={plant.honey == blossom}
        transform="translate({plant.x} {plant.y - plant.height})"
      >
        <path class="stem" d="M 0 0 q -3 {plant.height / 2} 0 {plant.height}"/>
        <use class="flower" href="#emblem-{plant.honey.name}"/>
      </g>
    }
  </svg>
}

// A hive of coiled straw, on a stool.
view Skep(x: Int, y: Int) {
  <g transform="translate({x} {y})">
    <path class="stool" d="M -32 0 H 32 M -22 0 l -4 14 M 22 0 l 4 14"/>
    for coil, half_width in [27, 27, 24, 19, 11] key coil {
      <rect
        class="straw"
        x={-half_width}
        y={-13 - coil * 10}
        width={half_width * 2}
        height="11"
        rx="5.5"
      />
    }
    <path class="door" d="M -6 -2 v -5 a 6 6 0 0 1 12 0 v 5 Z"/>
  </g>
}
