// A shrew's dial, which says how long ago it ate. With hints, it also has a ring that closes at the
// moment that the meal drops, and it turns gold a little before. It fits in a square 44 wide.
import ../rules/outlook
import ../rules/shrew { Shrew }
import ../today

pub view Dial(shrew: Shrew, now: Int) {
  hint = outlook.of(shrew, now)

  <g
    class="dial"
    class.dial-ready={today.has_hints and hint == :ready}
    class.dial-empty={today.has_hints and hint == :empty}
  >
    <circle class="dial-face" r="21"/>
    if today.has_hints { <Ring progress={outlook.progress(shrew, now)}/> }
    <text y="5">
      if outlook.seconds_since_meal(shrew, now) is some(seconds) { "{seconds}s" } else { "–" }
    </text>
  </g>
}

view Ring(progress: F64) {
  <circle class="dial-track" r="17"/>
  <circle
    class="dial-ring"
    r="17"
    pathLength="100"
    stroke-dasharray="{(100.0 * progress).round()} 100"
    transform="rotate(-90)"
  />
}
