// The five plants, drawn from the state of the forest.
import ../rules/forest { Forest }
import ../rules/growth { Growth }
import ../rules/milestones
import ../rules/nectar { Nectar }
import ../rules/places { Pitcher, Seat, Site, most_pitchers }
import ./pitcher_art { Bud, Flower, Leaf, Sparkles, Well }
import ./poses

// Each spurt gives a rival a pair of tall, bright leaves, and an arrow on its sign.
pub view Rival(site: Site, supply: Nectar, caught: Int, spurts: Int) {
  mouth = poses.of_seat(Seat { site, pitcher: 0 })

  <g class="plant plant-{site.name}">
    <g transform="translate({mouth.x} {mouth.y}) scale({mouth.scale * mouth.facing} {mouth.scale})">
      <g transform="translate(-26 92)">
        for spurt in 0..spurts {
          <g class="spurt" transform="translate(26 0)">
            for side in [-1, 1] {
              <Leaf angle={F64(-90 + side * (52 - 17 * spurt))} scale={1.3 + 0.2 * F64(spurt)}/>
            }
          </g>
        }
        for angle in [-168, -122, -14] { <Leaf angle={F64(angle)} scale={0.85}/> }
      </g>
      <pitcher_art.Pitcher wetness={wetness(supply, 0)}/>
    </g>
    <g class="sign" transform="translate({site.x} {site.y + 22})">
      <rect x="-44" y="-13" width="88" height="26" rx="13"/>
      <text y="5">"{site.label} " <tspan>{caught}</tspan></text>
      for spurt in 0..spurts {
        <path class="arrow" d="M{16 * spurt - 8 * spurts + 1} -11l7 -11l7 11Z"/>
      }
    </g>
  </g>
}

// The flower goes by today's catch, and the pitchers by `caught_in_all`.
pub view YourPlant(supply: Nectar, caught: Size, caught_in_all: Size, growths: List<Growth>) {
  <g
    class="plant plant-yours"
    class.rich-sap={growths.has(:rich_sap)}
    class.sweet-nectar={growths.has(:sweet_nectar)}
    class.soft-rim={growths.has(:soft_rim)}
  >
    <g transform="translate({Site.yours.x} {Site.yours.y + 22})">
      <ellipse cy="8" rx="150" ry="22" class="shadow"/>
      for (angle, percent) in [(-160, 105), (-12, 115), (-118, 70), (-48, 80)] key angle {
        <Leaf angle={F64(angle)} scale={F64(percent) / 100.0}/>
      }
      if caught >= milestones.catch_to_flower { <Flower/> }
    </g>
    for pitcher in 0..most_pitchers { <Stalk pitcher={pitcher}/> }
    if growths.has(:deep_well) {
      <g transform="translate({Site.yours.x} {Site.yours.y + 22})">
        <Well fullness={F64(supply.reserve) / F64(supply.capacity)}/>
      </g>
    }
    for pitcher in 0..most_pitchers {
      mouth = poses.of_seat(Seat { site: :yours, pitcher })
      <g transform="translate({mouth.x} {mouth.y})">
        if pitcher < milestones.pitcher_count(caught_in_all) {
          <g class="pitcher"><pitcher_art.Pitcher wetness={wetness(supply, pitcher)}/></g>
          if growths.has(:sweet_nectar) { <Sparkles/> }
        } else {
          <Bud ripeness={F64(caught_in_all) / F64(milestones.catch_to_open(pitcher))}/>
        }
      </g>
    }
  </g>
}

// A leaf ends in a tendril, which curls down to the base of its pitcher.
view Stalk(pitcher: Pitcher) {
  mouth = poses.of_seat(Seat { site: :yours, pitcher })
  (root_x, root_y) = (F64(Site.yours.x), F64(Site.yours.y + 22))
  side = (root_x - mouth.x).sign()
  (tip_x, tip_y) = (mouth.x + 32.0 * side, mouth.y - 42.0)
  (across, down) = (tip_x - root_x, tip_y - root_y)

  <path
    class="tendril"
    d="M{tip_x} {tip_y}C{tip_x - 30.0 * side} {tip_y + 20.0} {mouth.x + 96.0 * side} {mouth.y + 112.0} {mouth.x} {mouth.y + 98.0}"
  />
  <g transform="translate({root_x} {root_y})">
    <Leaf angle={down.atan2(across).to_degrees()} scale={across.hypot(down) / 100.0}/>
  </g>
}

fn wetness(supply: Nectar, pitcher: Pitcher) -> F64 {
  F64(supply.lids[pitcher]) / F64(supply.lid_capacity)
}
