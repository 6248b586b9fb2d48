// How each plant makes and serves its nectar.
import ./growth
import ./nectar { Amount, Nectar, drop }
import ./places { Site, most_pitchers }

// A rival has one pitcher, and oozes onto it all day, whoever is there.
table rival_brew_rate(site: Site) -> Amount {
  :rajah       => 2
  :macrophylla => 1
  :lowii       => 3
  else         => 2
}

pub fn first_supply(site: Site) -> Nectar {
  if site == :yours { Nectar(15 * drop, drop / 2) } else { Nectar(drop / 2, drop / 2) }
}

pub fn pitcher_count(site: Site, earned: Size) -> Int {
  claim 1 <= result <= most_pitchers

  if site == :yours { growth.pitcher_count(earned) } else { 1 }
}

pub fn brew_rate(site: Site, earned: Size) -> Amount {
  // Every plant brews, but none fast enough to keep a shrew licking for ever.
  claim 0 < result < nectar.lick

  if site == :yours {
    growth.brew_rate(growth.pitcher_count(earned))
  } else {
    rival_brew_rate(site)
  }
}

// Runs a plant for one tick. `held` has the pitchers whose buttons the player is holding.
pub fn flow(edit supply: Nectar, site: Site, earned: Size, held: [Int]) {
  spec room = old supply.capacity - old supply.reserve
  claim supply.brewed == old supply.brewed + min(brew_rate(site, earned), room)
  claim supply.licked == old supply.licked
  claim if site == :yours and held.is_empty() { supply.lids == old supply.lids }

  supply.brew(brew_rate(site, earned))
  for pitcher in 0..pitcher_count(site, earned) {
    if site != :yours or held.has(pitcher) { supply.ooze(pitcher) }
  }
}
