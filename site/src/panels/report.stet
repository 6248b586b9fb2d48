// The report at the end of a day.
import extra/data_table
import widgets/dialog
import ../game
import ../rules/accounts { Account, Verdict }
import ../rules/forest { Forest }
import ../rules/growth
import ../rules/nectar
import ../rules/season { Season }
import ../saved/bests
import ./harvest { Harvest }
import ./mode_switch { ModeSwitch }
import ./night { Night }
import ./race { Race }
import ./save_warning { SaveWarning }
import ./season_choices

table headline(verdict: Verdict) -> Str {
  :flowered        => "You flowered!"
  :beat_the_rivals => "The best seat on the mountain"
  :outdone         => "A lean day"
}

pub view Report(forest: Forest) {
  live earned = forest.earned(:yours)

  <dialog.AlertDialog class="report" aria-labelledby="verdict" on.close={game.look_around()}>
    if game.season is some(current) and current.is_finished() {
      <Harvest finished={current}/>
      <h3>"Day {season.length}: {headline(accounts.verdict(forest))}"</h3>
    } else {
      <hgroup>
        <h2 id="verdict" tabindex="-1" autofocus>{headline(accounts.verdict(forest))}</h2>
        if @earned < growth.flower_price or game.season is none { <p>{moral(@earned)}</p> }
        if game.season is some(current) { <p class="seed-news">{seed_news(current)}</p> }
      </hgroup>
    }
    <dl class="stats">
      <div><dt>"Droppings caught"</dt><dd>"{@earned} of {accounts.all_droppings(forest)}"</dd></div>
      <div>
        <dt>"Drops of nectar served"</dt>
        <dd>{nectar.in_drops(forest.supply(:yours).licked / nectar.lick)}</dd>
      </div>
      <div>
        <dt>"Nectar that paid off"</dt>
        <dd>
          if accounts.well_spent(forest) is some(percent) { "{percent}%" } else { "–" }
        </dd>
      </div>
      if game.season is some(current) {
        <div>
          <dt>"The season's catch"</dt><dd>"{current.caught(:yours)} of {season.seed_price}"</dd>
        </div>
      } else {
        is_new_best = bests.day.is_new_best(@earned, game.has_hints)
        <div class.new-best={is_new_best}>
          <dt>
            if is_new_best { "A new best!" } else { "Your best" }
          </dt>
          <dd>{bests.day.best(game.has_hints)}</dd>
        </div>
      }
    </dl>
    if game.season is some(current) and not current.is_finished() { <Night current={current}/> }
    <div class="details">
      <Race forest={forest}/>
      <GuestBook rows={forest.shrews.map(shrew => accounts.account_of(shrew))}/>
    </div>
    <div class="row">
      if game.season?.is_finished() != false { <ModeSwitch/> }
      <button class="link plain" on.click={game.go_to_opening_page()}>
        "Back to the opening page"
      </button>
    </div>
    <footer>
      <div class="warning-room"><SaveWarning spot={:in_report}/></div>
      <button on.click={game.look_around()}>"Look around"</button>
      <MainButton/>
    </footer>
  </dialog.AlertDialog>
}

pub view MainButton(...button) {
  <button class="primary" on.click={play_on()} ...>
    match game.season {
      none => "Play another day"
      some(current) if current.is_finished() => "New season"
      some(current) => "Start day {current.day_number() + 1}"
    }
  </button>
}

fn play_on() {
  match game.season {
    none => game.start()
    some(current) if current.is_finished() => season_choices.ask_to_start_season()
    some(_) => game.start_next_day()
  }
}

fn moral(earned: Int) -> Text {
  short = growth.flower_price - earned
  if short <= 0 {
    return "Your seedlings will owe it all to good timing and regular customers."
  }

  "You were {short.with_noun("dropping", "droppings")} short of flowering. Save your nectar for the shrews that are nearly ready."
}

fn seed_news(current: Season) -> Text {
  if current.shortfall() == 0 { return "You have enough droppings to set seed." }
  more = current.shortfall().with_noun("more dropping", "more droppings")
  if current.days_left() == 1 { return "To set seed, it takes {more} on the last day." }
  "To set seed, it takes {more}, or {current.daily_need()} a day."
}

view GuestBook(rows: List<Account>) {
  live columns = [
    data_table.column("shrew", "Guest"),
    data_table.column("visits", "Visits", numeric: true),
    data_table.column("licks", "Nectar", numeric: true),
    data_table.column("paid", "Paid", numeric: true),
  ]
  live table = data_table.table(rows, row => row.shrew, @columns, default_sort: "-paid")

  <data_table.Table table={@table} label="Guest book" cards={false}>
    view cell(row, field) {
      if field == "licks" { {nectar.in_drops(row.licks)} } else { {@table.cell_text(row, field)} }
    }
  </data_table.Table>
}
