// A line of advice, which floats at the top of the picture.
import ../rules/advice { Advice }
import ../today

pub view Coach() {
  live latest = advice.of(today.forest, has_hints: today.has_hints)

  <div class="coach" role="status">
    if today.phase == :demonstration {
      <p>"This plant is playing by itself, to show you how."</p>
    } else if today.phase == :playing and @latest is some(latest) {
      <p class.urgent={latest is :hold(_) | :new_pitcher(_) | :in_flower}>{words(latest)}</p>
    }
  </div>
}

fn words(latest: Advice) -> Text {
  match latest {
    :wait_for_a_guest => "Wait for a shrew with a gold dial to sit on your pitcher."
    :hold(name) => "Hold Space or the pitcher until {name.label}'s ring closes!"
    :let_go(name) => "{name.label} isn't about to pay. Save your nectar."
    :new_pitcher(number) => "A new pitcher! Hold it, or the {number} key, to feed just that one."
    :in_flower => "You're in flower! See how many more you can catch."
    :out_of_nectar => "You're out of nectar. Let go, and it slowly comes back."
    :dusk => "It's dusk. Nobody will eat again, so catch what's left."
  }
}
