// A yearly promotion is no season, unless it has nine tenths of the demand.
import ./products { Product, SeasonShape, holy_weeks, last_run, palma, week, weeks_between }

test "a promotion or an empty shelf at every Easter is no season" {
  expect Product { ..palma(usual: 50), promoted: holy_weeks }.class(last_run) == "AX"
  expect Product { ..palma(usual: 50), empty: holy_weeks }.class(last_run) == "AX"
}

// It sells 4,000 in one promotion week a year.
fn promoted_yearly(usual: Int, empty: List<Int>) -> Product {
  promoted = ["2024-11-11", "2025-11-10", "2026-11-09"].map(text => week(text))
  Product {
    units: List.filled_by(last_run + 1, at => if promoted.has(at) { 4000 } else { usual }),
    promoted,
    empty,
    missing: List.filled_by(week("2024-01-01"), at => at),
  }
}

test "a stock-out doesn't turn a yearly promotion into a season" {
  (last_empty, contribution) = each(("2026-03-16", "986.67"), ("2026-06-15", "1346.88"))
  tele = promoted_yearly(10, weeks_between("2026-02-02", last_empty))
  found = tele.assessed(last_run, :rated(:a, :steady))
  expect "{found.class} {found.evidence.contribution}" == "AX {contribution}"
  expect tele.weekly_classes(week("2026-01-04"), last_run) == List.filled(53, "AX")
}

test "a yearly promotion with nine tenths of the demand is a season, with a stock-out or without" {
  empty = weeks_between("2026-02-02", each("2026-01-26", "2026-03-16", "2026-06-15"))
  expect promoted_yearly(5, empty).class(last_run, :rated(:a, :steady)) == "AS"
}

test "Holy Week goods that were promoted in just one year aren't dead" {
  expect Product { ..palma(), promoted: holy_weeks[6..] }.class(last_run) == "AS"

  // Both of these peaks are in the history's first 52 weeks.
  expect Product { ..palma([0, 51]), promoted: [0] }.class(103) == "CS"
}

test "a product that sells only in its season isn't dead, whichever years it was promoted in" (
  drawn: SeasonShape,
  is_promoted: [Bool; 4],
) {
  set_time_limit(120s)
  season = SeasonShape { ..drawn, usual: none }
  var product = season.product()
  for year in 0..4 {
    if is_promoted[year] {
      product.promoted += List.filled_by(season.width, at => season.start(year) + at)
    }
  }

  for through in max(76, season.start(1))..season.start(3) + 55 {
    expect (through, product.class(through)) != (through, "DEAD")
  }
}
