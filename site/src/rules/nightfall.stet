// The three ways in which a day can end, each of which has its own report.
import ./season { Season }

pub type Nightfall = single_day | season_night(Season) | season_end(Season)

// `played` is the season with that day counted, or none after a single day.
pub fn of(played: Season?) -> Nightfall {
  match played {
    none => :single_day
    some(finished) if finished.is_finished() => :season_end(finished)
    some(current) => :season_night(current)
  }
}
