// The parts of the picture that play no part in the game. They run well past the edges of the map,
// so that they fill a window of any shape.
import random
import ./daylight

data Speck { x: Int, y: Int, size: Int }

const far_trees = row_of_trees(1, 178, 26)
const near_trees = row_of_trees(2, 208, 30)
const moss = scatter(3, 70)
const grass = scatter(4, 90)

fn row_of_trees(seed: Int, y: Int, size: Int) -> List<Speck> {
  var dice = random.new(seed), trees = List<Speck>()
  for x in -600..1600 by 36 {
    trees.push(Speck { x, y: y + dice.below(22), size: size + dice.below(14) })
  }

  trees
}

// Specks are larger toward the front.
fn scatter(seed: Int, count: Int) -> List<Speck> {
  var dice = random.new(seed), specks = List<Speck>()
  for _ in 0..count {
    y = 235 + dice.below(430)
    specks.push(Speck { x: dice.below(1600) - 300, y, size: y / 60 + dice.below(5) })
  }

  specks
}

pub view Scenery(day: F64) {
  <g aria-hidden="true">
    <Sky day={day}/>
    <Mountain/>
    <Ground/>
    <Trunk/>
    <g transform="translate(1000 0) scale(-1 1)"><Trunk/></g>
    <rect
      x="-900"
      y="-900"
      width="2800"
      height="2000"
      fill="#160f38"
      opacity={daylight.light_at(day).gloom}
    />
  </g>
}

view Sky(day: F64) {
  live light = daylight.light_at(day)
  live sun = daylight.sun_at(day)

  (top, low) = (@light.zenith, @light.horizon)

  <linearGradient id="sky" gradientUnits="userSpaceOnUse" x1="0" y1="-60" x2="0" y2="170">
    <stop offset="0" stop-color="rgb({top.red} {top.green} {top.blue})"/>
    <stop offset="1" stop-color="rgb({low.red} {low.green} {low.blue})"/>
  </linearGradient>
  <radialGradient id="halo">
    <stop offset="0.2" stop-color="#fff6cf" stop-opacity="0.9"/>
    <stop offset="1" stop-color="#fff6cf" stop-opacity="0"/>
  </radialGradient>
  <rect x="-900" y="-900" width="2800" height="1200" fill="url(#sky)"/>
  <circle cx={@sun.0} cy={@sun.1} r="70" fill="url(#halo)"/>
  <circle cx={@sun.0} cy={@sun.1} r="20" fill="#fffbe6"/>
}

// This is Kinabalu's granite crown, above the clouds.
view Mountain() {
  <path
    fill="#8497ad"
    d="M120 200L300 128L352 92L372 98L398 62L410 78L432 70L450 44L466 72L492 66L506 50L514 70L530 52L542 76L580 72L602 58L626 92L668 102L740 146L900 200Z"
  />
  <path
    fill="#6d819b"
    d="M450 44L466 72L492 66L478 110L520 150L500 200H900L740 146L668 102L626 92L602 58L596 104L560 118L542 76L530 52L524 104L462 98ZM398 62L410 78L404 122L372 150L388 104Z"
  />
  <path
    fill="#5f8f8c"
    d="M-900 150Q-500 90 -200 140Q20 110 180 146T520 172T820 146T1200 136L1900 140V260H-900Z"
  />
  <g fill="#fff" opacity="0.42">
    <rect x="210" y="132" width="250" height="18" rx="9"/>
    <rect x="300" y="118" width="110" height="14" rx="7"/>
    <rect x="570" y="124" width="230" height="16" rx="8"/>
    <rect x="830" y="64" width="130" height="12" rx="6"/>
    <rect x="40" y="52" width="150" height="12" rx="6"/>
  </g>
}

view Ground() {
  <linearGradient id="moss" gradientUnits="userSpaceOnUse" x1="0" y1="200" x2="0" y2="660">
    <stop offset="0" stop-color="#6f9c52"/>
    <stop offset="0.45" stop-color="#41733f"/>
    <stop offset="1" stop-color="#1b402c"/>
  </linearGradient>
  <g fill="#44776a">
    for i, tree in far_trees key i { <circle cx={tree.x} cy={tree.y + 14} r={tree.size}/> }
  </g>
  <g fill="#2c5c4a">
    for i, tree in near_trees key i {
      <circle cx={tree.x + 14} cy={tree.y + 6} r={tree.size}/>
    }
  </g>
  <path fill="url(#moss)" d="M-900 240Q-200 210 120 226T500 208T880 226T1900 236V1200H-900Z"/>
  for i, patch in moss key i {
    <ellipse
      cx={patch.x}
      cy={patch.y}
      rx={patch.size * 6}
      ry={patch.size}
      opacity="0.11"
      fill={if i % 2 == 0 { "#c4e07a" } else { "#0c2a1c" }}
    />
  }
  <g fill="none" stroke="#9cc765" stroke-width="1.5" stroke-linecap="round" opacity="0.45">
    for i, tuft in grass key i {
      (x, y, size) = (tuft.x, tuft.y, tuft.size)
      <path d="M{x - 2} {y}l-3 -{size - 1}M{x} {y}v-{size + 1}M{x + 2} {y}l4 -{size - 1}"/>
    }
  </g>
}

// A mossy tree frames each side of the clearing.
view Trunk() {
  <path
    fill="#2b2c22"
    d="M-90 420Q-40 370 -44 230T-60 -900H20Q8 -60 22 90T26 300Q30 370 74 404Q30 402 6 388Q-20 420 -90 420Z"
  />
  <path
    fill="none"
    stroke="#2b2c22"
    stroke-width="16"
    stroke-linecap="round"
    d="M14 96Q60 70 84 22T190 -30"
  />
  <path
    fill="#4f7a37"
    d="M22 90Q32 170 24 230Q4 220 8 170Q-6 120 22 90ZM26 310Q34 372 74 404Q30 396 8 364Q6 326 26 310Z"
  />
  <path
    fill="none"
    stroke="#86a866"
    stroke-width="3"
    stroke-linecap="round"
    opacity="0.8"
    d="M48 76q3 18 -1 40M58 66q-2 14 2 26M78 40q4 24 0 50M88 22q-2 14 1 30"
  />
  <g fill="#1f4634">
    <ellipse cx="-30" cy="-6" rx="120" ry="48"/>
    <ellipse cx="120" cy="-26" rx="96" ry="42"/>
    <ellipse cx="-10" cy="-90" rx="190" ry="80"/>
    <ellipse cx="-190" cy="-10" rx="130" ry="60"/>
  </g>
  <g transform="translate(20 672)">
    for angle in [-50, -22, 6, 34, 62] { <Frond angle={angle}/> }
  </g>
}

view Frond(angle: Int) {
  <g
    transform="rotate({angle})"
    fill="none"
    stroke-linecap="round"
    stroke={if angle % 4 == 0 { "#3f8449" } else { "#2f6d42" }}
  >
    <path d="M0 0V-112" stroke-width="3"/>
    for step in 0..9 {
      (y, reach) = (-24 - step * 10, 22 - step * 2)
      <path d="M-{reach} {y - 7}L0 {y}L{reach} {y - 7}" stroke-width="5.5"/>
    }
  </g>
}

// The shrews sleep in this hollow log.
pub view Nest(x: Int, y: Int) {
  <g transform="translate({x} {y})" aria-hidden="true">
    <ellipse cy="3" rx="52" ry="7" fill="#0c2a1c" opacity="0.3"/>
    <path fill="#5b4029" d="M-30 2Q-38 -38 -6 -42L30 -48Q52 -44 48 -8L22 3Z"/>
    <ellipse cy="-17" rx="27" ry="21" fill="#1c130d" stroke="#a47c4f" stroke-width="5"/>
    <path
      fill="#7fae4a"
      d="M-26 -32Q-14 -48 6 -47Q34 -56 46 -38Q34 -32 26 -38Q12 -34 4 -39Q-12 -40 -26 -32Z"
    />
  </g>
}

pub view BerryBush(x: Int, y: Int) {
  <g transform="translate({x} {y - 6})" aria-hidden="true">
    <ellipse cy="2" rx="46" ry="7" fill="#0c2a1c" opacity="0.3"/>
    <path
      fill="#1f5137"
      d="M-38 2A19 19 0 0 1 -30 -32A21 21 0 0 1 6 -46A20 20 0 0 1 32 -28A17 17 0 0 1 36 2Z"
    />
    <path
      fill="#357548"
      d="M-28 -28A18 18 0 0 1 4 -42A17 17 0 0 1 26 -30Q10 -18 0 -26Q-14 -16 -28 -28Z"
    />
    for (left, up) in [(-27, 12), (-17, 30), (-8, 14), (3, 35), (12, 20), (25, 9), (22, 29)]
        key left {
      <circle cx={left} cy={-up} r="4" fill="#a58bf5" stroke="#4a3492"/>
    }
  </g>
}
