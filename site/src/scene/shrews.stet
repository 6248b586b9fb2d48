// The shrews that are out and about, each under a dial that shows how long ago it ate.
import ../rules/forest { Forest }
import ../rules/shrew { Shrew }
import ./dial { Dial }
import ./poses { Pose }
import ./shrew_art { ShrewArt }

// The dials are all drawn after the shrews, so that no shrew can cover one.
pub view Shrews(forest: Forest, moment: F64) {
  for shrew in forest.shrews key shrew.name {
    pose = poses.of_shrew(shrew, moment) else continue
    <g
      class="shrew"
      class.running={shrew.doing is :running(_)}
      class.eating={shrew.doing is :eating(_, _)}
      class.licking={is_licking(forest, shrew)}
      transform="translate({pose.x} {pose.y}) scale({pose.scale * pose.facing} {pose.scale})"
    >
      <g transform="translate(-9 0)"><ShrewArt color={shrew.name.color}/></g>
    </g>
  }
  for shrew in forest.shrews key shrew.name {
    pose = poses.of_shrew(shrew, moment) else continue
    <Tag shrew={shrew} now={forest.now} pose={pose}/>
  }
}

fn is_licking(forest: Forest, shrew: Shrew) -> Bool {
  seat = shrew.doing.seat() else return false
  forest.supply(seat.site).is_wet(seat.pitcher)
}

view Tag(shrew: Shrew, now: Int, pose: Pose) {
  <g
    class="tag"
    data-shrew={shrew.name.name}
    transform="translate({pose.x} {pose.y - 48.0 * pose.scale})"
  >
    <g class="tag-body">
      <g transform="translate(0 -22)"><Dial shrew={shrew} now={now}/></g>
      <text class="tag-name" y="-48" fill={shrew.name.color}>{shrew.name.label}</text>
    </g>
  </g>
}
