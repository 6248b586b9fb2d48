// The season that this tab is playing. Every change to it goes through the save, and the tab gives
// way if another has got there first.
import widgets/dialog
import ./rules/forest { Forest }
import ./rules/growth { Growth }
import ./rules/replay
import ./rules/season { Season }
import ./saved/season_save
import ./saved/settings
import ./today

// This is none on the opening page, and in a single day.
pub var current: Season? = none

// This tab had to leave its last season, because another had moved it on or replaced it.
pub var was_overtaken = false

pub action ask_to_start() {
  skip if running

  while season_save.find_unfinished_in_storage_or_tab() is some(left) {
    is_sure = await dialog.confirm(
      "Replace your unfinished season?",
      detail: standing(left),
      accept: "Replace it",
      decline: "Keep it",
      is_destructive: true,
    )
    if not is_sure { return }

    // Another tab may have saved meanwhile, and a yes is only for the season that was named.
    if season_save.find_unfinished_in_storage_or_tab() == left { break }
  }

  start()
}

pub fn standing(left: Season) -> Text {
  time = if left.is_night { "The night after day" } else { "Dawn on day" }
  mode = if left.has_hints { "" } else { ", in naturalist mode" }
  "{time} {left.day_number()} of {season.length}, with {left.caught(:yours)} caught{mode}."
}

fn start() {
  fresh = Season(today.choose_seed(), not settings.is_naturalist)
  season_save.replace_with(fresh)
  @current = fresh
  show_dawn(fresh)
}

pub fn continue_saved() {
  season_save.read_again()
  left = season_save.unfinished_in_this_tab else return
  @current = left
  day = replay.resume(left) else panic("a season is saved or read only if it can be resumed")
  today.show(day, left.has_hints)
}

pub fn show_dawn(played: Season) { today.show(Forest.at(played.dawn()), played.has_hints) }

pub fn end_day(day: Forest) { change(it => it.end_day(day)) }

pub fn buy(growth: Growth) { change(it => it.buy(growth)) }

pub fn give_back(growth: Growth) { change(it => it.give_back(growth)) }

pub fn start_next_day() {
  change(it => it.begin_day())
  if @current is some(played) { show_dawn(played) }
}

pub fn leave() {
  @current = none
  @was_overtaken = false
}

// Does nothing unless this tab is in a season, and may leave it in none.
fn change(make_change: fn(edit Season)) {
  was = @current else return
  var next = copy was
  make_change(edit next)
  if season_save.move_on(was, next) { @current = next } else { give_way() }
}

fn give_way() {
  @current = none
  @was_overtaken = true
  today.show_demonstration()
}

// This spares the player from finishing a day that can't count.
task watch_other_tabs {
  run while @current is some(played)
    and not played.is_finished()
    and season_save.in_this_tab is some(latest)
    and latest != played

  give_way()
}
