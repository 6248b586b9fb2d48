// The parts of a pitcher plant. A pitcher is drawn around the middle of its mouth, facing right.

// `wetness` is how full the lid is, from 0.0 to 1.0.
pub view Pitcher(wetness: F64) {
  <ellipse cy="100" rx="42" ry="8" class="shadow"/>
  <g transform="translate(49 -33) rotate(22)">
    <path class="lid" d="M0 32C-20 22 -21 -22 0 -31C21 -22 20 22 0 32Z"/>
    <path class="lid-face" d="M-2 25C-15 16 -16 -16 -1 -24C12 -16 11 16 -2 25Z"/>
    <g class="puddle" transform="translate(-2 2) scale({wetness.sqrt()})">
      <path d="M0 -21C7 -10 12 -2 12 7A12 13 0 0 1 -12 7C-12 -2 -7 -10 0 -21Z"/>
      <ellipse cx="4" cy="6" rx="2.5" ry="5" fill="#fffbe6" stroke="none"/>
    </g>
  </g>
  <path
    class="urn"
    d="M-36 2C-34 22 -20 30 -20 42C-20 52 -34 58 -34 76C-34 94 -16 102 1 101C22 100 33 90 32 73C31 57 19 52 20 41C21 28 35 18 36 -4Z"
  />
  <path
    class="blush"
    d="M-36 2C-35 16 -28 24 -23 32Q-16 22 -11 36Q-4 22 2 38Q8 22 14 34Q18 24 25 28C30 20 36 12 36 -4Z"
  />
  <path
    fill="#000"
    opacity="0.16"
    d="M36 -4C35 18 21 28 20 41C19 52 31 57 32 73C33 90 22 100 1 101C20 88 20 68 10 50C6 36 22 22 24 4Z"
  />
  <path
    class="freckles"
    d="M-8 50v3M4 58v4M-16 66v3M-4 74v5M14 72v4M-20 84v2M6 88v3M22 82v2M-9 91v1"
  />
  <path
    fill="none"
    stroke="#fff"
    stroke-width="4"
    stroke-linecap="round"
    opacity="0.35"
    d="M-22 62Q-29 72 -27 82"
  />
  <g transform="rotate(-5)">
    <ellipse class="rim" rx="36" ry="10"/>
    <ellipse class="ribs" rx="36" ry="10"/>
  </g>
}

// A pitcher that hasn't opened yet swells as `ripeness` goes from 0.0 to 1.0.
pub view Bud(ripeness: F64) {
  <ellipse cy="100" rx={10.0 + 18.0 * ripeness} ry="5" class="shadow"/>
  <g class="bud" style.transform="translateY(100px) scale({0.3 + 0.5 * ripeness})">
    <path
      class="urn"
      d="M0 0C-36 -2 -28 -40 -17 -56C-14 -70 -18 -88 8 -104C22 -84 14 -70 17 -56C28 -40 36 -2 0 0Z"
    />
    <path
      class="blush"
      d="M-16 -64C-15 -76 -14 -90 8 -104C20 -86 15 -74 16 -64Q8 -72 0 -60Q-8 -72 -16 -64Z"
    />
  </g>
}

// A leaf is drawn from its stalk, pointing right, and is 100 long before it's scaled.
pub view Leaf(angle: F64, scale: F64) {
  <g transform="rotate({angle}) scale({scale})">
    <path class="leaf" d="M0 0C22 -9 44 -22 74 -19Q98 -15 100 0Q92 13 68 11C42 8 22 3 0 0Z"/>
    <path class="vein" d="M0 0Q60 -9 100 0"/>
  </g>
}

// Sweet nectar glitters around a pitcher's lid.
pub view Sparkles() {
  for (x, y) in [(30, -62), (79, -58), (74, -16)] key x {
    <path class="sparkle" d="M{x} {y - 9}q1 8 9 9q-8 1 -9 9q-1 -8 -9 -9q8 -1 9 -9Z"/>
  }
}

// A Deep well is a bowl at the heart of the plant, whose pool shrinks as `fullness` falls to 0.0.
pub view Well(fullness: F64) {
  <g class="well">
    <path class="urn" d="M-40 -8C-42 34 42 34 40 -8Z"/>
    <ellipse cy="-8" rx="40" ry="14" fill="#2a0c14" stroke="#8fba45" stroke-width="5"/>
    <ellipse class="pool" cy="-8" rx={36.0 * fullness.sqrt()} ry={11.0 * fullness.sqrt()}/>
  </g>
}

// Nepenthes carry their small flowers on one tall spike.
pub view Flower() {
  <g class="flower">
    <path class="tendril" d="M0 0Q-6 -70 0 -150"/>
    for step in 0..12 {
      side = if step % 2 == 0 { 1 } else { -1 }
      (x, y) = (side * (24 - step * 2) - 2, -62 - step * 8)
      <path class="vein" d="M-2 {y + 9}L{x} {y}"/>
      <path class="petals" d="M{x - 5} {y}h10M{x} {y - 5}v10"/>
      <circle cx={x} cy={y} r="3" fill="#ffe27a"/>
    }
  </g>
}
