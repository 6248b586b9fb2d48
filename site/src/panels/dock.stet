// The nectar gauge, and a button for each pitcher that says who is on it.
import browser
import ../controls
import ../rules/milestones
import ../rules/nectar
import ../rules/outlook
import ../rules/places { Pitcher, Seat, most_pitchers }
import ../rules/shrew { Shrew, Visit }
import ../scene/dial { Dial }
import ../seasons
import ../today

pub view Dock() {
  <section class="dock" aria-label="Your pitchers" inert={today.phase != :playing}>
    <Gauge/>
    for pitcher in 0..most_pitchers { <OozeButton pitcher={pitcher}/> }
  </section>
}

view Gauge() {
  live supply = today.forest.supply(:yours)
  live drops = @supply.reserve / nectar.drop

  <div class="gauge" class.low={@drops < 2}>
    <p>"Nectar " <strong>{@drops.with_noun("drop", "drops")}</strong></p>
    <div class="bar"><div style.width="{@supply.reserve * 100 / @supply.capacity}%"></div></div>
    <small>"A drop keeps a shrew for a second."</small>
  </div>
}

view OozeButton(pitcher: Pitcher) {
  live is_grown = pitcher < today.forest.pitcher_count(:yours)
  live guest = today.forest.guest(Seat { site: :yours, pitcher })
  live is_ready = @guest is some(shrew) and outlook.of(shrew, today.forest.now) == :ready

  <button
    class="ooze plain"
    class.ready={today.has_hints and @is_ready}
    aria-label="Ooze pitcher {pitcher + 1}"
    aria-describedby="pitcher-{pitcher}"
    aria-pressed={@is_grown and today.held.has(pitcher)}
    disabled={not @is_grown}
    on.mount={controls.make_holdable(element, pitcher)}
    on.keydown.enter={controls.hold_by_key(event, :one(pitcher))}
  >
    <kbd>{pitcher + 1}</kbd>
    <span class="occupant" id="pitcher-{pitcher}">
      if @guest is some(shrew) {
        <Guest shrew={shrew} now={today.forest.now}/>
      } else if @is_grown and today.phase == :over {
        <span><strong>"Closed"</strong><small>"Until dawn"</small></span>
      } else if @is_grown {
        <span><strong>"Vacant"</strong><small>"Hold to ooze"</small></span>
      } else {
        <span>
          <strong>"Bud"</strong>
          <small>
            "Opens at {milestones.catch_to_open(pitcher)}"
            if seasons.current is not none { " in all" }
          </small>
        </span>
      }
    </span>
  </button>
}

view Guest(shrew: Shrew, now: Int) {
  :seated(visit) = shrew.doing else return

  <svg viewBox="-22 -22 44 44" aria-hidden="true"><Dial shrew={shrew} now={now}/></svg>
  <span>
    <strong style.color={shrew.name.color}>{shrew.name.label}</strong>
    <small>{prospects(shrew, visit, now)}</small>
  </span>
  <span class="patience" style.width="{100 - visit.dry_ticks * 100 / visit.patience()}%"></span>
}

fn prospects(shrew: Shrew, visit: Visit, now: Int) -> Text {
  if shrew.paid_during(visit) { return "Paid. Let go!" }
  if not today.has_hints { return "Takes {shrew.name.delay_seconds}s" }
  match outlook.of(shrew, now) {
    :ready => "Nearly ready!"
    :early => "Too soon"
    :empty => "Already went"
  }
}
