// How each plant makes and serves its nectar.
import ./growth
import ./nectar { Amount, Nectar, drop }
import ./places { Pitcher, Seat, Site, most_pitchers }

// A rival has one pitcher, and oozes onto it all day, whoever is there.
table rival_brew_rate(site: Site) -> Amount {
  :rajah       => 2
  :macrophylla => 1
  :lowii       => 3
  else         => 2
}

pub fn first_supply(site: Site) -> Nectar {
  if site == :yours { Nectar(15 * drop, drop / 2) } else { Nectar(drop / 2, drop / 2) }
}

pub fn pitcher_count(site: Site, earned: Size) -> Int {
  claim 1 <= result <= most_pitchers
  claim every pitcher: Pitcher {
    (pitcher < result) == is_open(Seat { site, pitcher }, earned)
  }

  if site == :yours { growth.pitcher_count(earned) } else { 1 }
}

pub fn brew_rate(site: Site, earned: Size) -> Amount {
  // Every plant brews, but none fast enough to keep a shrew licking for ever.
  claim 0 < result < nectar.lick

  if site == :yours {
    growth.brew_rate(growth.pitcher_count(earned))
  } else {
    rival_brew_rate(site)
  }
}

pub proof fn each_pitcher_brews_faster(less: Size, more: Size) {
  require pitcher_count(:yours, less) < pitcher_count(:yours, more)
  claim brew_rate(:yours, less) < brew_rate(:yours, more)
}

expect [0, 2, 6, 12].map(earned => brew_rate(:yours, earned)) == [4, 5, 6, 8]

pub spec fn is_open(seat: Seat, caught: Int) -> Bool {
  if seat.site == :yours { caught >= growth.price(seat.pitcher) } else { seat.pitcher == 0 }
}

// This is what's on a lid once its plant has had its turn, from what the plant had `before`.
pub spec fn lid_after_flow(before: Nectar, seat: Seat, caught: Size, held: [Int]) -> Int {
  claim if seat.site == :yours and not (held.has(seat.pitcher) and is_open(seat, caught)) {
    result == before.lids[seat.pitcher]
  }

  spare = spare_for(seat.pitcher, before, seat.site, caught, held)
  before.lids[seat.pitcher] + min(thirst(before, seat, caught, held), spare)
}

// If the reserve is short, the pitchers are served in order.
spec fn spare_for(pitcher: Int, before: Nectar, site: Site, caught: Size, held: [Int]) -> Int {
  decreases max(pitcher, 0)
  claim result >= 0

  previous = Pitcher.of(pitcher - 1)
    else return min(before.reserve + brew_rate(site, caught), before.capacity)
  spare = spare_for(previous, before, site, caught, held)
  max(spare - thirst(before, Seat { site, pitcher: previous }, caught, held), 0)
}

// A rival's pitcher always oozes, and one of yours only while it's open and held.
spec fn thirst(supply: Nectar, seat: Seat, caught: Size, held: [Int]) -> Int {
  is_oozing = is_open(seat, caught) and (seat.site != :yours or held.has(seat.pitcher))
  if is_oozing {
    min(nectar.ooze_rate, supply.lid_capacity - supply.lids[seat.pitcher])
  } else {
    0
  }
}

// Runs a plant for one tick. `held` has the pitchers whose buttons the player is holding.
pub fn flow(edit supply: Nectar, site: Site, earned: Size, held: [Int]) {
  spec room = old supply.capacity - old supply.reserve
  claim supply.brewed == old supply.brewed + min(brew_rate(site, earned), room)
  claim supply.licked == old supply.licked
  claim if site == :yours and held.is_empty() { supply.lids == old supply.lids }
  claim every pitcher: Pitcher {
    supply.lids[pitcher] == lid_after_flow(old supply, Seat { site, pitcher }, earned, held)
  }

  supply.brew(brew_rate(site, earned))
  for pitcher in 0..pitcher_count(site, earned) {
    invariant supply.reserve == spare_for(pitcher, old supply, site, earned, held)
    invariant every other: Pitcher {
      supply.lids[other]
        == if other < pitcher {
          lid_after_flow(old supply, Seat { site, pitcher: other }, earned, held)
        } else {
          old supply.lids[other]
        }
    }

    if site != :yours or held.has(pitcher) { supply.ooze(pitcher) }
  }
}
