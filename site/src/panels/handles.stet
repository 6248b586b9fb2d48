// The pitchers in the picture can be held too, as their buttons can.
import browser
import ../controls
import ../rules/places { Seat }
import ../scene/poses

pub view Handles(pitcher_count: Int) {
  for pitcher in 0..pitcher_count {
    mouth = poses.of_seat(Seat { site: :yours, pitcher })
    <rect
      class="handle"
      x={mouth.x - 62.0}
      y={mouth.y - 110.0}
      width="132"
      height="220"
      on.mount={controls.make_holdable(element, pitcher)}
    />
  }
}
