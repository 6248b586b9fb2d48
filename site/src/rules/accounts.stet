// The figures in the report at the end of a day or a season.
import fields
import ./forest { Forest }
import ./milestones
import ./places { Site }
import ./season { Season }
import ./shrew { Shrew, Visit }

// One shrew's dealings with the player's plant.
pub data Account { shrew: Text, visits: Int, licks: Int, paid: Int }
pub Account is fields.Fields

// One plant's catch on each day of a season.
pub data Tally { plant: Text, first: Int, second: Int, third: Int, fourth: Int, in_all: Int }
pub Tally is fields.Fields

pub type Verdict = flowered | beat_the_rivals | outdone

fn visits_to_you(shrew: Shrew) -> List<Visit> {
  shrew.visits.filter(visit => visit.seat.site == :yours)
}

pub fn account_of(shrew: Shrew) -> Account {
  visits = visits_to_you(shrew)
  licks = visits.sum(visit => visit.licks)
  Account { shrew: shrew.name.label, visits: visits.size, licks, paid: shrew.paid_to(:yours) }
}

pub fn all_droppings(forest: Forest) -> Int { forest.shrews.sum(shrew => shrew.gut.droppings.size) }

// Returns the percentage of the player's nectar that went on visits that paid, if any was licked.
pub fn well_spent(forest: Forest) -> Int? {
  var served = 0, repaid = 0
  for shrew in forest.shrews {
    for visit in visits_to_you(shrew) {
      served += visit.licks
      if shrew.paid_during(visit) { repaid += visit.licks }
    }
  }

  if served == 0 { none } else { repaid * 100 / served }
}

// Returns the plants with the best first. The player has to beat a rival outright to pass it.
pub fn standings(forest: Forest) -> List<Site> {
  Site.all.sorted_by(site => (-forest.caught(site), site == :yours))
}

pub fn verdict(forest: Forest) -> Verdict {
  if forest.caught(:yours) >= milestones.catch_to_flower { return :flowered }
  if standings(forest)[0] == :yours { :beat_the_rivals } else { :outdone }
}

// Returns the plants in the order of `standings`, but by the whole season's catch.
pub fn tallies(finished: Season) -> List<Tally> {
  Site.all.sorted_by(site => (-finished.caught(site), site == :yours)).map(site => {
    [first, second, third, fourth] =
      finished.days.map(day => day.caught[Int(site)]) else panic("a finished season has four days")
    Tally { plant: site.label, first, second, third, fourth, in_all: finished.caught(site) }
  })
}
