// The paths that the shrews wear in the moss, which show how their rounds are changing.
import ../rules/forest { Forest }
import ../rules/places { Site }
import ../rules/rounds
import ./poses

pub view WornPaths(forest: Forest) {
  live traffic = rounds.traffic(forest.shrews.flat_map(shrew => shrew.trips), forest.now)

  for track, trips in @traffic {
    <path
      class="worn"
      d="M{track.west.x} {track.west.y}L{track.east.x} {track.east.y}"
      stroke-width={min(3 + trips * 3, 24)}
      opacity={min(0.04 * F64(trips + 1), 0.3)}
    />
  }
}

// A dotted line joins the player's plant to each shrew that's on its way there.
pub view Approaches(forest: Forest, moment: F64) {
  for shrew in forest.shrews key shrew.name {
    :running(trip) = shrew.doing else continue
    if trip.to == :plant(:yours) and poses.of_shrew(shrew, moment) is some(pose) {
      <path
        class="approach"
        stroke={shrew.name.color}
        d="M{Site.yours.x} {Site.yours.y}L{pose.x} {pose.y}"
      />
    }
  }
}
