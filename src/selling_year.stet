// Works out what a product's supplied seasons mean for one run. Its year ends with a season, and
// not with the run, so it holds each season just once, wherever Easter falls.
import ./calendar { Span }
import ./demand { Total, longest_year, shortest_year, weeks_in_year }
import ./history { Shelf, Week }

// The seasons of a product, while they apply.
pub data Seasons {
  counted: SellingYear?,  // none until a season has had a day on the shelf
  have_run_out: Bool,     // the last one given has finished
}

// The 52 weeks that end with the counted season.
pub data SellingYear {
  season: Span,
  season_weeks: Size = 0,  // of all the seasons in it, even those that are empty or still to come
  in_season: Total = Total {},
  other_units: Size = 0,
}

// `seasons` are joined, and earliest first. Returns none if they don't apply.
pub fn applying_seasons(seasons: [Span], shelves: Map<Week, Shelf>, last_week: Week) -> Seasons? {
  latest = try seasons.last()
  if last_week - latest.last > longest_year { return none }

  Seasons {
    counted: counted_season(seasons, shelves, last_week)
      .map(season => year_ending(season, seasons, shelves)),
    have_run_out: latest.last <= last_week,
  }
}

// `shelves` has no week after `last_week`, so a stocked season that hasn't finished is running.
fn counted_season(seasons: [Span], shelves: Map<Week, Shelf>, last_week: Week) -> Span? {
  stocked = seasons.filter(season => was_stocked(season, shelves))
  stocked.last_where(season => season.last <= last_week) else stocked.first()
}

fn was_stocked(season: Span, shelves: Map<Week, Shelf>) -> Bool {
  for week in season.first..=season.last {
    if shelves.has(week) { return true }
  }

  false
}

fn year_ending(counted: Span, seasons: [Span], shelves: Map<Week, Shelf>) -> SellingYear {
  var year = SellingYear { season: counted }
  for week in counted.last + 1 - weeks_in_year..counted.last + 1 {
    sold = if shelves.get(week) is some(shelf) {
      Total { units: shelf.units, days: shelf.days }
    } else {
      Total {}
    }

    // A season that ended a short year earlier is the same one, a year before. It counts nowhere.
    if seasons.any(season => season.holds(week) and counted.last - season.last < shortest_year) {
      year.season_weeks += 1
      year.in_season.add(sold)
    } else if not seasons.any(season => season.holds(week)) {
      year.other_units += sold.units
    }
  }

  year
}
