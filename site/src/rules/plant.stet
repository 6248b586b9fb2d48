// How each plant makes and serves its nectar.
import ./dawn { Gains }
import ./milestones
import ./nectar { Amount, Nectar, drop }
import ./places { Pitcher, Seat, Site, most_pitchers }
import ./ticks

// A rival has one pitcher, and oozes onto it all day, whoever is there.
table rival_brew_rate(site: Site) -> Amount {
  :rajah       => 2
  :macrophylla => 1
  :lowii       => 3
  else         => 2
}

// This is 0.1 drop a second.
const tenth = drop / 10 / ticks.per_second

pub fn first_supply(site: Site, gains: Gains) -> Nectar {
  if site != :yours { return Nectar(drop / 2, drop / 2) }
  Nectar(if gains.has(site, :deep_well) { 30 * drop } else { 15 * drop }, drop / 2)
}

pub fn pitcher_count(site: Site, caught: Size) -> Int {
  claim 1 <= result <= most_pitchers
  claim every pitcher: Pitcher {
    (pitcher < result) == is_open(Seat { site, pitcher }, caught)
  }

  if site == :yours { milestones.pitcher_count(caught) } else { 1 }
}

pub fn brew_rate(site: Site, caught: Size, gains: Gains) -> Amount {
  // Every plant brews, but none fast enough to keep a shrew licking for ever.
  claim 0 < result < nectar.lick

  if site == :yours {
    sap = if gains.has(site, :rich_sap) { tenth } else { 0 }
    milestones.brew_rate(milestones.pitcher_count(caught)) + sap
  } else {
    rival_brew_rate(site) + 2 * tenth * gains.spurts_of(site)
  }
}

pub proof fn each_pitcher_brews_faster(less: Size, more: Size, gains: Gains) {
  require pitcher_count(:yours, less) < pitcher_count(:yours, more)
  claim brew_rate(:yours, less, gains) < brew_rate(:yours, more, gains)
}

expect [0, 2, 6, 12].map(caught => brew_rate(:yours, caught, Gains {})) == [4, 5, 6, 8]

test "Rich sap speeds up only you, and a spurt only its own rival" {
  gains = Gains { growths: [:rich_sap], spurts: [:lowii, :macrophylla, :lowii] }
  expect Site.all.map(site => brew_rate(site, 0, Gains {})) == [4, 3, 2, 1, 2]
  expect Site.all.map(site => brew_rate(site, 0, gains)) == [5, 7, 2, 3, 2]
}

pub spec fn is_open(seat: Seat, caught: Int) -> Bool {
  if seat.site == :yours {
    caught >= milestones.catch_to_open(seat.pitcher)
  } else {
    seat.pitcher == 0
  }
}

// This is what's on a lid once its plant has had its turn, from what the plant had `before`.
pub spec fn lid_after_flow(
  before: Nectar,
  seat: Seat,
  caught: Size,
  gains: Gains,
  held: [Int],
) -> Int {
  claim if seat.site == :yours and not (held.has(seat.pitcher) and is_open(seat, caught)) {
    result == before.lids[seat.pitcher]
  }

  spare = spare_for(seat.pitcher, before, seat.site, caught, gains, held)
  before.lids[seat.pitcher] + min(thirst(before, seat, caught, held), spare)
}

// If the reserve is short, the pitchers are served in order.
spec fn spare_for(
  pitcher: Int,
  before: Nectar,
  site: Site,
  caught: Size,
  gains: Gains,
  held: [Int],
) -> Int {
  decreases max(pitcher, 0)
  claim result >= 0

  previous = Pitcher.of(pitcher - 1)
    else return min(before.reserve + brew_rate(site, caught, gains), before.capacity)
  spare = spare_for(previous, before, site, caught, gains, held)
  max(spare - thirst(before, Seat { site, pitcher: previous }, caught, held), 0)
}

// A rival's pitcher always oozes, and one of yours only while it's open and held.
spec fn thirst(supply: Nectar, seat: Seat, caught: Size, held: [Int]) -> Int {
  is_oozing = is_open(seat, caught) and (seat.site != :yours or held.has(seat.pitcher))
  if is_oozing {
    min(nectar.ooze_rate, supply.lid_capacity - supply.lids[seat.pitcher])
  } else {
    0
  }
}

// Runs a plant for one tick. `held` has the pitchers whose buttons the player is holding.
pub fn flow(edit supply: Nectar, site: Site, caught: Size, gains: Gains, held: [Int]) {
  spec room = old supply.capacity - old supply.reserve
  claim supply.brewed == old supply.brewed + min(brew_rate(site, caught, gains), room)
  claim supply.licked == old supply.licked
  claim if site == :yours and held.is_empty() { supply.lids == old supply.lids }
  claim every pitcher: Pitcher {
    supply.lids[pitcher] == lid_after_flow(old supply, Seat { site, pitcher }, caught, gains, held)
  }

  supply.brew(brew_rate(site, caught, gains))
  for pitcher in 0..pitcher_count(site, caught) {
    invariant supply.reserve == spare_for(pitcher, old supply, site, caught, gains, held)
    invariant every other: Pitcher {
      supply.lids[other]
        == if other < pitcher {
          lid_after_flow(old supply, Seat { site, pitcher: other }, caught, gains, held)
        } else {
          old supply.lids[other]
        }
    }

    if site != :yours or held.has(pitcher) { supply.ooze(pitcher) }
  }
}
