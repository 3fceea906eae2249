// A clear season is S in every week, and peaks that are out of step never are.
import random
import ./products { Product, SeasonShape, Usual, WeekOfYear, holy_weeks, last_run, palma, week }

test "Holy Week goods are seasonal in each week of December" {
  through = each("2026-12-06", "2026-12-13", "2026-12-20", "2026-12-27", "2027-01-03")
  expect palma().class(week(through)) == "AS"
}

test "Holy Week goods have 55 weeks, and the margin, until they're dead" {
  found = palma().assessed(last_run)
  expect found.evidence.contribution == 192.31 and found.evidence.demand.variation == 500.00
  expect found.distances.days_until_dead == 119
  expect palma().assessed(week("2025-04-06"), :rated(:a, :seasonal)).distances.days_until_dead == 21
}

test "Holy Week goods stay seasonal through two years of weekly runs" {
  classes = palma().weekly_classes(week("2025-01-05"), last_run)
  expect classes.size == 105 and classes.filter(class => not class.ends_with("S")) == []
  expect palma(usual: 50).weekly_classes(week("2025-01-05"), last_run) == List.filled(105, "AS")
}

test "a peak that's ten weeks early, or comes once, or stops, doesn't keep a product alive" {
  expect palma(holy_weeks[..6] + [week("2026-01-26"), week("2026-02-02")]).class(last_run) == "DEAD"
  expect palma(holy_weeks[6..]).class(last_run) == "DEAD"
  expect palma(holy_weeks[..6]).class(last_run, :rated(:a, :seasonal)) == "DEAD"
}

test "114 weeks of history find a late season, and 104 keep one that was found" {
  for through in week("2025-01-05")..=last_run {
    longer = Product { ..palma(), empty: List.filled_by(max(0, through + 1 - 114), at => at) }
    shorter = Product { ..palma(), empty: List.filled_by(through + 1 - 104, at => at) }
    expect (through, longer.assessed(through).class.pattern()) == (through, :seasonal)
    expect (through, shorter.assessed(through, :rated(:a, :seasonal)).class.pattern())
      == (through, :seasonal)
  }
}

test "a good year between two ordinary ones doesn't lose the season while it's under way" {
  var product = palma()
  for at in holy_weeks[2..4] { product.units[at] = 1500 }
  expect product.weekly_classes(week("2025-01-05"), last_run).all(class => class.ends_with("S"))
}

test "goods for both Easter and Christmas are seasonal, though only one of the peaks moves" {
  cod = palma(holy_weeks + [50, 51, 102, 103, 154, 155, 206, 207], usual: each(0, 50))
  expect cod.weekly_classes(week("2025-01-05"), last_run) == List.filled(105, "AS")
}

// No earlier report is given, so the margin can't hide a week in which the season is lost.
test "a clear season is S in every week, until the next peak is overdue" (season: SeasonShape) {
  set_time_limit(120s)
  product = season.product()

  // It takes two peaks and 77 weeks of history, and a little more if the peaks are broad.
  first = max(season.start(1) + season.width, 72 + max(season.width, 4))
  for through in first..season.start(3) + 55 {
    expect (through, product.assessed(through).class.pattern()) == (through, :seasonal)
  }
}

test "a season that stops is dead after 55 quiet weeks, as its report said" (drawn: SeasonShape) {
  season = SeasonShape { ..drawn, usual: none }
  product = season.product()
  last_sale = season.start(3) + season.width - 1
  for quiet_weeks in 45..=55 {
    found = product.assessed(last_sale + quiet_weeks, :rated(:a, :seasonal))
    expect (quiet_weeks, found.distances.days_until_dead) == (quiet_weeks, 7 * (56 - quiet_weeks))
  }

  expect product.class(last_sale + 56, :rated(:a, :seasonal)) == "DEAD"
  expect product.class(last_sale + 54) == "CS" and product.class(last_sale + 55) == "DEAD"
}

type OutOfStep = Int where 10 <= it <= 18
type AnyWidth = Int where 1 <= it <= 30

test "peaks that are ten weeks or more out of step are never S" (
  first_start: WeekOfYear,
  by_weeks: OutOfStep,
  is_late: Bool,
  width: AnyWidth,
  usual: Usual?,
) {
  set_time_limit(120s)
  gap = if is_late { 52 + by_weeks } else { 52 - by_weeks }
  product = Product {
    units: List.filled_by(200, at => if (at + first_start) % gap < width {
      500
    } else {
      usual else 0
    }),
  }

  expect product.weekly_classes(76, 199).filter(class => class.ends_with("S")) == []
}

// Says whether the peaks that have begun by this week make a clear season, as NOTES.md defines it.
fn SeasonShape.is_clear(self, through: Int) -> Bool {
  most_percent = match @width {
    1..=5 => 200
    6..=10 => 175
    else => 150
  }

  for year, height in @heights {
    if @start(year) > through { break }
    if @width == 1 and height < 15 * (@usual else 0) { return false }
    before = @heights[max(0, year - 1)]
    if 100 * max(before, height) > most_percent * min(before, height) { return false }
  }

  true
}

// These are first runs. A season that isn't clear may lose its S, but still isn't dead.
test "a clear season is S in every week, through noise and empty weeks" (
  season: SeasonShape,
  seed: u32,
) {
  set_time_limit(120s)
  var rng = random.new(seed)
  product = season.product().roughened(edit rng)
  for through in max(season.start(1) + season.width, 104)..season.start(3) + 55 {
    class = product.assessed(through).class
    expect (through, class) != (through, :dead)
    if season.is_clear(through) { expect (through, class.pattern()) == (through, :seasonal) }
  }
}

// With its noise, the last peak is 2.4 times the one before, and its score falls to 69.94 in one
// week. It isn't a clear season, so only weekly runs stay S.
test "the margin holds a broad season that more than doubled, through empty weeks" {
  season = SeasonShape {
    first_start: 2,
    shifts: [2, 1, 0],
    width: 13,
    heights: [300, 300, 300, 598],
    usual: none,
  }

  var rng = random.new(7)
  classes = season.product().roughened(edit rng).weekly_classes(104, season.start(3) + 54)
  expect classes.filter(class => not class.ends_with("S")) == []
}

// A long search found these two, and they show why `is_clear` has each of its limits.
test "a one-week peak that's only ten times the usual sales can score under 70" {
  season = SeasonShape {
    first_start: 33,
    shifts: [2, -3, 1],
    width: 1,
    heights: [300; 4],
    usual: 30,
  }

  var rng = random.new(2884757981)
  expect season.product().roughened(edit rng).assessed(181).evidence.demand.season_score == 59.38
  expect not season.is_clear(181) and SeasonShape { ..season, usual: 20 }.is_clear(181)
}

test "a broad season that halves can score nothing" {
  season = SeasonShape {
    first_start: 44,
    shifts: [3, -3, 0],
    width: 13,
    heights: [600, 300, 378, 300],
    usual: 14,
  }

  var rng = random.new(1927092606)
  expect season.product().roughened(edit rng).assessed(112).evidence.demand.season_score == 0.00
  expect not season.is_clear(112) and SeasonShape { ..season, width: 5 }.is_clear(112)
}
