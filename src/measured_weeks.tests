// Measures a list of weeks, for demand.tests and season_score.tests.
import ./demand { Demand, measure }
import ./helpers { filled_history, row }
import ./weeks { Week, start_of }

// Measures weeks of (units, days), oldest first and numbered from 0. No days means an empty shelf.
pub fn measured(weeks: [(Int, Int)], promoted: [Week] = []) -> Demand {
  last_week = Week(weeks.size - 1)
  rows = List.filled_by(weeks.size, at => {
    (units, days) = weeks[at]
    row("a", units, "{start_of(Week(at))}", days)
  })

  history = filled_history(rows, [], start_of(last_week))
  measure(history.records[history.item("GDL", "a")], Set.of(promoted), [], none, last_week)
}

pub fn full_weeks(units: [Int]) -> List<(Int, Int)> { units.map(sold => (sold, 7)) }

// A year of full weeks that sells `peak` a week in its last eight, and `usual` in the others.
pub fn year_with_peak(usual: Int, peak: Int) -> List<(Int, Int)> {
  full_weeks(List.filled(44, usual) + List.filled(8, peak))
}
