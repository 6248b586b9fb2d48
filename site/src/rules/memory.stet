// What a shrew remembers of the plants, and how it chooses between them. Nothing here can see a
// real plant, so a choice can only come from distances and from the shrew's own visits.
import json { Json }
import ./places { Distance, Place, Site, distance }

// A reward is counted in licks. No shrew is any more impressed by a visit beyond this many.
pub const greatest_reward = 100

// This is what a shrew expects of every plant that it hasn't tried.
pub const hope = 25

// Even a plant that gave nothing keeps this much appeal, so that it can win a shrew back.
const curiosity = 6

pub type Reward = Int where 0 <= it <= greatest_reward
pub type Memory { rewards: Map<Site, Reward> = Map() }
pub Memory is Json

pub fn Memory.new() -> Memory {
  claim every site: Site { result.recall(site) is none }

  Memory {}
}

// Returns none for a plant that the shrew has never sat on.
pub fn Memory.recall(self, site: Site) -> Reward? { @rewards.get(site) }

// A shrew is quick to notice generosity and slow to forget it. A good visit moves what it expects
// of that plant half of the way to what it was given, and a poor one moves it only a quarter.
pub fn Memory.record(edit self, site: Site, licks: Size) {
  spec given = min(licks, greatest_reward)
  spec before = old @recall(site) else hope
  claim @recall(site)
    == (if given > before { (before + given) / 2 } else { (3 * before + given) / 4 })

  // A shrew never thinks less of a plant for a treat, nor more of it for a snub.
  claim @recall(site) is some(after) and min(before, given) <= after <= max(before, given)
  claim every other: Site { other == site or @recall(other) == old @recall(other) }

  expected = @recall(site) else hope
  surprise = min(licks, greatest_reward) - expected
  @rewards[site] = expected + surprise.floor_div(if surprise > 0 { 2 } else { 4 })
}

fn appeal(remembered: Reward?, away: Distance) -> Int {
  claim 1 <= result <= 1200

  (curiosity + (remembered else hope)) * 1000 / (away + 100)
}

pub proof fn generosity_never_hurts(less: Reward, more: Reward, away: Distance) {
  claim if less < more { appeal(less, away) <= appeal(more, away) }
}

pub proof fn distance_never_helps(remembered: Reward?, near: Distance, far: Distance) {
  claim if near < far { appeal(remembered, far) <= appeal(remembered, near) }
}

// A plant's chance of being the next stop is its share of all the tickets.
pub fn Memory.tickets(self, from: Place, site: Site) -> Int {
  claim if from == :plant(site) { result == 0 } else { result > 0 }

  if from == :plant(site) { 0 } else { appeal(@recall(site), distance(from, :plant(site))) }
}

// Whichever shrews and plants are compared, a better memory or a shorter way never has fewer
// tickets. So nothing else counts, and a plant that hasn't been tried is as good as `hope`.
pub proof fn only_memory_and_distance_count(
  memory: Memory,
  from: Place,
  site: Site,
  other: Memory,
  other_from: Place,
  other_site: Site,
) {
  require from != :plant(site)
  require (memory.recall(site) else hope) >= (other.recall(other_site) else hope)
  require distance(from, :plant(site)) <= distance(other_from, :plant(other_site))
  claim memory.tickets(from, site) >= other.tickets(other_from, other_site)
}

// Even from the far side of the clearing, two more licks are worth a ticket.
pub proof fn generosity_helps(fonder: Memory, cooler: Memory, from: Place, site: Site) {
  require from != :plant(site)
  require (fonder.recall(site) else hope) >= (cooler.recall(site) else hope) + 2
  claim fonder.tickets(from, site) > cooler.tickets(from, site)
}

// The tickets are numbered from 0, plant by plant.
spec fn Memory.first_ticket(self, from: Place, site: Site) -> Int {
  Site.all[..Int(site)].sum(earlier => @tickets(from, earlier))
}

// Draws the next stop. `roll` should be random, and much larger than the number of tickets.
pub fn Memory.choose(self, from: Place, roll: Size) -> Site {
  claim from != :plant(result)

  // The roll picks a ticket, and the plant that holds it wins.
  spec drawn = roll % Site.all.sum(site => @tickets(from, site))
  claim 0 <= drawn - @first_ticket(from, result) < @tickets(from, result)

  var ticket = roll % Site.all.sum(site => @tickets(from, site))
  for site in Site.all {
    invariant ticket >= 0

    if ticket < @tickets(from, site) { return site }
    ticket -= @tickets(from, site)
  }

  panic("every ticket belongs to a plant")
}
