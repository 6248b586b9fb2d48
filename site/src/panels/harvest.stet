// The part of the last report that looks back on the whole season.
import extra/data_table
import ../rules/accounts { Tally }
import ../rules/season { Season }
import ../saved/bests

pub view Harvest(finished: Season) {
  caught = finished.caught(:yours)
  is_new_best = bests.season.is_new_best(caught, finished.has_hints)

  <hgroup>
    <h2 id="verdict" tabindex="-1" autofocus>
      if finished.has_set_seed() { "You set seed!" } else { "No seed this season" }
    </h2>
    <p>
      "You caught {caught} in all, and it takes {season.catch_to_set_seed} to set seed. "
      <strong class="best" class.new-best={is_new_best}>
        if is_new_best {
          "That's a new best season!"
        } else {
          "Your best season brought {bests.season.best(finished.has_hints)}."
        }
      </strong>
    </p>
  </hgroup>
  <Tallies rows={accounts.tallies(finished)}/>
}

view Tallies(rows: List<Tally>) {
  live columns = [
    data_table.column("plant", "Plant", sortable: false),
    data_table.column("first", "Day 1", sortable: false, numeric: true),
    data_table.column("second", "Day 2", sortable: false, numeric: true),
    data_table.column("third", "Day 3", sortable: false, numeric: true),
    data_table.column("fourth", "Day 4", sortable: false, numeric: true),
    data_table.column("in_all", "In all", sortable: false, numeric: true),
  ]
  live table = data_table.table(rows, row => row.plant, @columns)

  <data_table.Table table={@table} label="The season's catches" cards={false} class="tallies"/>
}
