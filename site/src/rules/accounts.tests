import ./players { Style, play_day }

test "the accounts agree with a tally that's kept while watching the pitchers" {
  style = each(Style.choosy, Style.feeds_everyone)
  var forest = Forest(2), visits = 0, repaid = 0
  var licks = List.filled(8, 0), has_paid = List.filled(8, false)
  while not forest.is_over() {
    before = copy forest.shrews
    forest.step(players.presses(forest, style))
    for i, shrew in forest.shrews {
      if before[i].doing.seat()?.site != :yours { continue }
      if shrew.paid_to(:yours) > before[i].paid_to(:yours) { has_paid[i] = true }
      if shrew.doing is :seated(visit) {
        licks[i] = visit.licks
      } else {
        visits += 1
        if has_paid[i] { repaid += licks[i] }
        has_paid[i] = false
      }
    }
  }

  served = forest.supply(:yours).licked / 10
  accounts = forest.shrews.map(shrew => account_of(shrew))
  expect accounts.sum(account => account.visits) == visits
  expect accounts.sum(account => account.licks) == served
  expect accounts.sum(account => account.paid) == forest.caught(:yours)
  expect well_spent(forest) == repaid * 100 / served
}

test "the verdict follows the catch" {
  expect verdict(play_day(5, :frugal)) == :flowered
  expect verdict(play_day(5, :never_lets_go)) == :beat_the_rivals
  expect verdict(play_day(5, :idle)) == :outdone and well_spent(play_day(5, :idle)) is none
}

test "a tie isn't a win" { expect verdict(Forest(1)) == :outdone }
