// A chart of how many droppings each plant had caught, through the day.
import ../rules/accounts
import ../rules/forest { Forest }
import ../rules/milestones
import ../rules/places { Site }

const width = 400
const height = 200

pub view Race(forest: Forest) {
  live standings = accounts.standings(forest)
  live top = max(forest.caught(@standings[0]), milestones.catch_to_flower)

  goal = level(milestones.catch_to_flower, @top)

  <figure class="race">
    <svg
      viewBox="-4 -20 {width + 8} {height + 42}"
      role="img"
      aria-label="Each plant's droppings through the day"
    >
      <path class="axis" d="M0 {height}H{width}"/>
      <path class="axis goal-line" d="M0 {goal}H{width}"/>
      <text y={goal - 6}>"Flower at {milestones.catch_to_flower}"</text>
      <text y={height + 18}>"Dawn"</text>
      <text x={width} y={height + 18} text-anchor="end">"Nightfall"</text>
      for site in @standings.reversed() {
        <Line
          site={site}
          class="catches plant-{site.name}"
          d={staircase(forest.catch_times(site), forest.now, @top)}
        />
      }
    </svg>
    <ol>
      for site in @standings {
        <li class="plant-{site.name}">
          <svg viewBox="0 0 40 8" aria-hidden="true">
            <Line site={site} class="key" d="M0 4H40"/>
          </svg>
          "{site.label} " <strong>{forest.caught(site)}</strong>
        </li>
      }
    </ol>
  </figure>
}

// Three of the plants are red, so the chart has its own colors, and doesn't rely on color alone.
table pen(site: Site) -> (Literal, Int, Literal) {
  :yours       => ("#ffe14d", 4, "none")
  :lowii       => ("#5cc8ff", 2, "none")
  :rajah       => ("#ff6fb1", 2, "7 3")
  :macrophylla => ("#f6f1de", 2, "2 3")
  :ephippiata  => ("#a58bf5", 2, "10 3 2 3")
}

view Line(site: Site, ...path) {
  (color, weight, dashes) = pen(site)

  <path stroke={color} stroke-width={weight} stroke-dasharray={dashes} .../>
}

fn level(count: Int, top: Int) -> Int { height - count * height / top }

fn staircase(catches: [Int], end: Int, top: Int) -> Text {
  var path = "M0 {height}"
  for earlier, at in catches { path.add("H{at * width / end}V{level(earlier + 1, top)}") }
  path + "H{width}"
}

expect staircase([], 1000, 20) == "M0 200H400"
expect staircase([250, 500], 1000, 20) == "M0 200H100V190H200V180H400"
