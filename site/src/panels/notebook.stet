// A line for each shrew, with its delay, what it's doing, and what it remembers of each plant.
import ../rules/memory { Memory, Reward, greatest_reward }
import ../rules/nectar
import ../rules/places { Site }
import ../rules/shrew { Activity, Shrew }
import ../scene/dial { Dial }
import ../today

pub view Notebook() {
  <aside class="side notebook" aria-label="Field notes">
    <header>
      <hgroup>
        <h2>"Field notes"</h2><p>"The bars show the nectar that each shrew expects."</p>
      </hgroup>
      <div class="memory" aria-hidden="true">
        for site in Site.all { <span class="legend plant-{site.name}">{site.label}</span> }
      </div>
    </header>
    <ul>
      for shrew in today.forest.shrews key shrew.name {
        <Entry shrew={shrew} now={today.forest.now}/>
      }
    </ul>
  </aside>
}

view Entry(shrew: Shrew, now: Int) {
  <li id="notes-{shrew.name.name}" class.away={shrew.doing is :asleep | :home}>
    <svg viewBox="-22 -22 44 44"><Dial shrew={shrew} now={now}/></svg>
    <div>
      <p>
        <strong style.color={shrew.name.color}>{shrew.name.label}</strong>
        " takes {shrew.name.delay_seconds}s"
      </p>
      <small>{whereabouts(shrew.doing)}</small>
    </div>
    <Memories memory={shrew.memory}/>
  </li>
}

view Memories(memory: Memory) {
  <div class="memory">
    for site in Site.all {
      reward = memory.recall(site)
      <span class="plant-{site.name}" role="img" aria-label="{site.label}: {describe(reward)}">
        if reward is some(licks) {
          <i style.height="{licks * 100 / greatest_reward}%"></i>
        } else {
          "?"
        }
      </span>
    }
  </div>
}

fn describe(reward: Reward?) -> Text {
  licks = reward else return "never visited"
  "{nectar.in_drops(licks)} drops"
}

fn whereabouts(doing: Activity) -> Text {
  match doing {
    :asleep => "Still asleep"
    :home => "Home for the night"
    :eating(_, _) => "Eating a berry"
    :waiting(site, _) => "Queuing for {called(site)}"
    :seated(visit) => "Sitting on {called(visit.seat.site)}"
    :running(trip) => match trip.to {
      :plant(site) => "Heading for {called(site)}"
      :bush(_) => "Off to eat"
      :nest => "Going home"
    }
  }
}

fn called(site: Site) -> Text {
  if site == :yours { "you" } else { site.label }
}
