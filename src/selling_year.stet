// Works out what a product's supplied seasons mean for one run.
import ./calendar { Span }
import ./demand { longest_year }
import ./history { Week }

// The seasons of a product, while they apply.
pub data Seasons {
  have_run_out: Bool,  // the last one given has finished
}

// `seasons` are joined, and earliest first. Returns none if they don't apply.
pub fn applying_seasons(seasons: [Span], last_week: Week) -> Seasons? {
  latest = try seasons.last()
  if last_week - latest.last > longest_year { return none }
  Seasons { have_run_out: latest.last <= last_week }
}
