// The part of a night's report that looks ahead, with the rival that grew and the growths for sale.
import ../rules/growth { Growth }
import ../rules/nectar
import ../rules/plant
import ../rules/season { Season }
import ../seasons

pub view Night(current: Season) {
  <section class="night" aria-labelledby="purse">
    <p class="rival-news">{rival_news(current)}</p>
    <h3 id="purse">
      "Grow overnight. " <span>"Your purse holds " <strong>{current.purse()}</strong> "."</span>
    </h3>
    <ul class="growths">
      for offer in Growth.all { <Offer current={current} offer={offer}/> }
    </ul>
  </section>
}

fn rival_news(current: Season) -> Text {
  rival = current.days[current.days.size - 1].best_rival()
  rate = nectar.in_drops_a_second(plant.brew_rate(rival, 0, current.gains()))
  "{rival.label} was the day's best rival and has grown. It now brews {rate} drop a second."
}

view Offer(current: Season, offer: Growth) {
  live is_owned = current.owns(offer)

  fn press(is_by_key: Bool) {
    if @is_owned { seasons.give_back(offer) } else { seasons.buy(offer) }

    // The keyboard moves to the button that replaces this one. That can scroll the report, so after
    // a click or a tap the focus is left to fall on the card.
    if is_by_key { Window.focus("offer-{offer.name}") }
  }

  <li class.owned={@is_owned} tabindex="-1">
    <strong>{offer.label}</strong>
    <small>{offer.effect}</small>
    if @is_owned { <span class="owned-mark">"Owned"</span> }
    // The key replaces the button at each press, so Stet drops the rest of a double click or tap.
    <button
      id="offer-{offer.name}"
      key={@is_owned}
      aria-label="{offer.label}: {if @is_owned { "give back" } else { "buy" }} for {offer.cost}"
      disabled={not @is_owned and not current.can_buy(offer)}
      on.click={press(event.click_count == 0)}
    >
      if @is_owned { "Give back for {offer.cost}" } else { "Buy for {offer.cost}" }
    </button>
  </li>
}
