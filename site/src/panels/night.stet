// The part of a night's report that looks ahead, with the rival that grew and the growths for sale.
import ../game
import ../rules/growth { Growth }
import ../rules/nectar
import ../rules/plant
import ../rules/season { Season }

pub view Night(current: Season) {
  <section class="night" aria-labelledby="purse">
    <p class="rival-news">{rival_news(current)}</p>
    <h3 id="purse">"Grow overnight. Your purse holds " <strong>{current.purse()}</strong> "."</h3>
    <ul class="growths">
      for offer in Growth.all { <Offer current={current} offer={offer}/> }
    </ul>
  </section>
}

fn rival_news(current: Season) -> Text {
  rival = current.days[current.days.size - 1].best_rival()
  rate = nectar.in_drops_a_second(plant.brew_rate(rival, 0, current.gains()))
  "{rival.label} was the day's best rival and has grown. It now brews {rate} drop a second."
}

view Offer(current: Season, offer: Growth) {
  <li class.owned={current.owns(offer)}>
    <strong>{offer.label}</strong>
    <small>{offer.effect}</small>
    <button
      aria-label={
        if current.owns(offer) {
          "{offer.label}: owned"
        } else {
          "{offer.label}: buy for {offer.cost}"
        }
      }
      disabled={not current.can_buy(offer)}
      on.click={game.buy(offer)}
    >
      if current.owns(offer) { "Owned" } else { "Buy for {offer.cost}" }
    </button>
  </li>
}
