// The picture of the clearing, from back to front.
import ../rules/dawn { Gains }
import ../rules/forest { Forest }
import ../rules/places { Bush, Place, Site }
import ../rules/ticks
import ./droppings { LatestCatch, Litter }
import ./plants { Rival, YourPlant }
import ./scenery { BerryBush, Nest, Scenery }
import ./shrews { Shrews }
import ./trails { Approaches, WornPaths }

pub view Scene(forest: Forest, gains: Gains, moment: F64, children: view()) {
  // The light changes four times a second, which spares the browser from repainting it all.
  live day = F64(forest.now - forest.now % 5) / F64(ticks.dusk)

  nest = Place.nest.point()

  <svg
    class="scene"
    viewBox="0 0 1000 660"
    preserveAspectRatio="xMidYMax meet"
    role="img"
    aria-label="A mossy clearing, with your pitcher plant in front and four rivals around it"
  >
    <Scenery day={@day}/>
    <WornPaths forest={forest}/>
    <Approaches forest={forest} moment={moment}/>
    <Nest x={nest.x} y={nest.y}/>
    for bush in Bush.all { <BerryBush x={bush.x} y={bush.y}/> }
    for shrew in forest.shrews key shrew.name { <Litter gut={shrew.gut}/> }
    for site in Site.all if site != :yours {
      <Rival
        site={site}
        supply={forest.supply(site)}
        caught={forest.caught(site)}
        spurts={gains.spurts_of(site)}
      />
    }
    <YourPlant
      supply={forest.supply(:yours)}
      caught={forest.caught(:yours)}
      caught_in_all={forest.caught_in_all(:yours)}
      growths={gains.growths}
    />
    for shrew in forest.shrews key shrew.name { <LatestCatch gut={shrew.gut} now={forest.now}/> }
    <Shrews forest={forest} moment={moment}/>
    children()
  </svg>
}
