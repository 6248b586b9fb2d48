// The report at the end of a day. Each kind of nightfall has its own, which lists what it holds.
import extra/data_table
import widgets/dialog
import ../game
import ../rules/accounts { Account, Verdict }
import ../rules/forest { Forest }
import ../rules/milestones
import ../rules/nectar
import ../rules/nightfall { Nightfall }
import ../rules/season { Season }
import ../saved/bests
import ../today
import ./harvest { Harvest }
import ./mode_switch { ModeSwitch }
import ./night { Night }
import ./race { Race }
import ./save_warning { SaveWarning }

pub view Report(nightfall: Nightfall, forest: Forest) {
  <dialog.AlertDialog class="report" aria-labelledby="verdict" on.close={today.look_around()}>
    match nightfall {
      :single_day => <SingleDayReport forest={forest}/>
      :season_night(current) => <SeasonNightReport forest={forest} current={current}/>
      :season_end(finished) => <SeasonEndReport forest={forest} finished={finished}/>
    }
    <footer>
      <div class="warning-room"><SaveWarning spot={:in_report}/></div>
      <button on.click={today.look_around()}>"Look around"</button>
      <MainButton nightfall={nightfall}/>
    </footer>
  </dialog.AlertDialog>
}

view SingleDayReport(forest: Forest) {
  caught = forest.caught(:yours)

  <Heading forest={forest}><p>{moral(caught)}</p></Heading>
  <Figures forest={forest}><BestDay caught={caught}/></Figures>
  <Details forest={forest}/>
  <div class="row"><ModeSwitch/><BackButton/></div>
}

view SeasonNightReport(forest: Forest, current: Season) {
  caught = forest.caught(:yours)

  <Heading forest={forest}>
    if caught < milestones.catch_to_flower { <p>{moral(caught)}</p> }
    <p class="seed-news">{seed_news(current)}</p>
  </Heading>
  <Figures forest={forest}><SeasonCatch played={current}/></Figures>
  <Night current={current}/>
  <Details forest={forest}/>
  <div class="row"><BackButton/></div>
}

view SeasonEndReport(forest: Forest, finished: Season) {
  <Harvest finished={finished}/>
  <h3>"Day {season.length}: {headline(accounts.verdict(forest))}"</h3>
  <Figures forest={forest}><SeasonCatch played={finished}/></Figures>
  <Details forest={forest}/>
  <div class="row"><ModeSwitch/><BackButton/></div>
}

pub view MainButton(nightfall: Nightfall, ...button) {
  <button class="primary" on.click={game.play_on(nightfall)} ...>
    match nightfall {
      :single_day => "Play another day"
      :season_night(current) => "Start day {current.day_number() + 1}"
      :season_end(_) => "New season"
    }
  </button>
}

view BackButton() {
  <button class="link plain" on.click={game.go_to_opening_page()}>
    "Back to the opening page"
  </button>
}

view Heading(forest: Forest, children: view()) {
  <hgroup>
    <h2 id="verdict" tabindex="-1" autofocus>{headline(accounts.verdict(forest))}</h2>
    children()
  </hgroup>
}

table headline(verdict: Verdict) -> Str {
  :flowered        => "You flowered!"
  :beat_the_rivals => "The best seat on the mountain"
  :outdone         => "A lean day"
}

fn moral(caught: Int) -> Text {
  short = milestones.catch_to_flower - caught
  if short <= 0 {
    return "Your seedlings will owe it all to good timing and regular customers."
  }

  "You were {short.with_noun("dropping", "droppings")} short of flowering. Save your nectar for the shrews that are nearly ready."
}

fn seed_news(current: Season) -> Text {
  if current.shortfall() == 0 { return "You have enough droppings to set seed." }
  more = current.shortfall().with_noun("more dropping", "more droppings")
  if current.days_left() == 1 { return "To set seed, it takes {more} on the last day." }
  "To set seed, it takes {more}, or {current.daily_need()} a day."
}

// These are the day's own three, and then the one that the report adds.
view Figures(forest: Forest, children: view()) {
  <dl class="stats">
    <div>
      <dt>"Droppings caught"</dt>
      <dd>"{forest.caught(:yours)} of {accounts.all_droppings(forest)}"</dd>
    </div>
    <div>
      <dt>"Drops of nectar served"</dt>
      <dd>{nectar.in_drops(forest.supply(:yours).licked / nectar.lick)}</dd>
    </div>
    <div>
      <dt>"Nectar that paid off"</dt>
      <dd>
        if accounts.well_spent(forest) is some(percent) { "{percent}%" } else { "–" }
      </dd>
    </div>
    children()
  </dl>
}

view BestDay(caught: Size) {
  is_new_best = bests.day.is_new_best(caught, today.has_hints)

  <div class.new-best={is_new_best}>
    <dt>
      if is_new_best { "A new best!" } else { "Your best" }
    </dt>
    <dd>{bests.day.best(today.has_hints)}</dd>
  </div>
}

view SeasonCatch(played: Season) {
  <div>
    <dt>"The season's catch"</dt><dd>"{played.caught(:yours)} of {season.catch_to_set_seed}"</dd>
  </div>
}

view Details(forest: Forest) {
  <div class="details">
    <Race forest={forest}/>
    <GuestBook rows={forest.shrews.map(shrew => accounts.account_of(shrew))}/>
  </div>
}

view GuestBook(rows: List<Account>) {
  live columns = [
    data_table.column("shrew", "Guest"),
    data_table.column("visits", "Visits", numeric: true),
    data_table.column("licks", "Nectar", numeric: true),
    data_table.column("paid", "Paid", numeric: true),
  ]
  live table = data_table.table(rows, row => row.shrew, @columns, default_sort: "-paid")

  <data_table.Table table={@table} label="Guest book" cards={false}>
    view cell(row, field) {
      if field == "licks" { {nectar.in_drops(row.licks)} } else { {@table.cell_text(row, field)} }
    }
  </data_table.Table>
}
