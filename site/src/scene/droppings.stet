// One shrew's droppings. Those on the moss stay there, and those in a pitcher are shown falling in.
import ../rules/gut { Gut }
import ../rules/places { Seat }
import ./poses

const fanfare_ticks = 30

pub view Litter(gut: Gut) {
  for dropping in gut.droppings key dropping.at {
    :ground(point) = dropping.landing else continue
    <g class="wasted" transform="translate({point.x} {point.y})">
      <circle class="puff" r="18"/>
      <ellipse class="pellet" rx="5" ry="3"/>
    </g>
  }
}

pub view LatestCatch(gut: Gut, now: Int) {
  dropping = gut.droppings.last() else return

  if dropping.landing is :pitcher(seat) and now - dropping.at < fanfare_ticks {
    <Catch seat={seat}/>
  }
}

view Catch(seat: Seat) {
  mouth = poses.of_seat(seat)

  <g
    class="catch"
    class.yours={seat.site == :yours}
    transform="translate({mouth.x} {mouth.y}) scale({mouth.scale})"
  >
    <ellipse class="ripple" rx="40" ry="12"/>
    <ellipse class="pellet" cx={-22.0 * mouth.facing} rx="6" ry="8"/>
    <text y="66">"+1"</text>
  </g>
}
