// Runs the library week after week on one product, as the planners do, to see that its season
// holds.
import random
import time
import ./calendar
import ./classes { Class }
import ./facts { EarlierClass, Facts, Margin, Promotion }
import ./history { History, Item, Sales }
import ./ranking { Pesos }
import ./stock_classes { Assessment, classify }
import ./successors { Successors }

// Weeks are numbered from the one that begins on this Monday.
const start = time.Date { year: 2023, month: 1, day: 2 }

fn day(week: Int) -> time.Date { time.Date.from_day_number(start.day_number() + 7 * week) }

fn week(date: Str) -> Int {
  ((time.Date.parse(date) else panic("that's a date")).day_number() - start.day_number()) / 7
}

// `units` has what each week sells if the shelf is full. It is, apart from the `empty` weeks and
// those in `part_days`. The `missing` weeks have no row.
data Product {
  units: List<Int>,
  promoted: List<Int> = [],
  empty: List<Int> = [],
  missing: List<Int> = [],
  part_days: Map<Int, Int> = Map(),
  seasons: List<calendar.Season> = [],
}

fn Product.assessed(self, through: Int, previous: Class = :unrated) -> Assessment {
  var history = History(day(through), Successors([]))
  for at, units in @units {
    if @missing.has(at) { continue }
    days = if @empty.has(at) { 0 } else { @part_days.get(at) else 7 }
    history.add(Sales {
      warehouse: "GDL",
      product: "PALMA",
      week: day(at),
      units: u32(units * days / 7),
      days_in_stock: days,
    })
  }

  facts = Facts {
    margins: [Margin { product: "PALMA", margin: 10 }],
    promotions: @promoted.map(at => Promotion { product: "PALMA", week: day(at) }),
    previous: [EarlierClass { warehouse: "GDL", product: "PALMA", class: previous }],
    seasons: @seasons,
  }

  classify(history, facts)[Item { warehouse: "GDL", product: "PALMA" }]
}

fn Product.class(self, through: Int, previous: Class = :unrated) -> Text {
  "{@assessed(through, previous).class}"
}

// The class in each week from `first` to `last`, when each run is given the report before it.
fn Product.weekly_classes(self, first: Int, last: Int) -> List<Text> {
  var classes = List<Text>(), previous: Class = :unrated
  for through in first..=last {
    previous = @assessed(through, previous).class
    classes.push("{previous}")
  }

  classes
}

// The two weeks before each Easter from 2023 to 2026.
const holy_weeks: List<Int> = ["2023-03-27", "2024-03-18", "2025-04-07", "2026-03-23"].flat_map(
  date => List.filled_by(2, at => week(date) + at)
)

const last_run = week("2027-01-03")

fn palma(peak_weeks: [Int] = holy_weeks, usual: Int = 0) -> Product {
  Product {
    units: List.filled_by(last_run + 1, at => if peak_weeks.has(at) { 500 } else { usual }),
  }
}

test "Holy Week goods are seasonal in each week of December" {
  through = each("2026-12-06", "2026-12-13", "2026-12-20", "2026-12-27", "2027-01-03")
  expect palma().class(week(through)) == "AS"
}

test "Holy Week goods have 55 weeks, and the margin, until they're dead" {
  found = palma().assessed(last_run)
  expect found.evidence.contribution == 192.31 and found.evidence.demand.variation == 500.00
  expect found.distances.days_until_dead == 119
  expect palma().assessed(week("2025-04-06"), :rated(:a, :seasonal)).distances.days_until_dead == 21
}

test "Holy Week goods stay seasonal through two years of weekly runs" {
  classes = palma().weekly_classes(week("2025-01-05"), last_run)
  expect classes.size == 105 and classes.filter(class => not class.ends_with("S")) == []
  expect palma(usual: 50).weekly_classes(week("2025-01-05"), last_run) == List.filled(105, "AS")
}

test "a peak that's ten weeks early, or comes once, or stops, doesn't keep a product alive" {
  expect palma(holy_weeks[..6] + [week("2026-01-26"), week("2026-02-02")]).class(last_run) == "DEAD"
  expect palma(holy_weeks[6..]).class(last_run) == "DEAD"
  expect palma(holy_weeks[..6]).class(last_run, :rated(:a, :seasonal)) == "DEAD"
}

test "a promotion or an empty shelf at every Easter is no season" {
  expect Product { ..palma(usual: 50), promoted: holy_weeks }.class(last_run) == "AX"
  expect Product { ..palma(usual: 50), empty: holy_weeks }.class(last_run) == "AX"
}

// It sells 4,000 in one promotion week a year.
fn promoted_yearly(usual: Int, empty: List<Int>) -> Product {
  promoted = ["2024-11-11", "2025-11-10", "2026-11-09"].map(date => week(date))
  Product {
    units: List.filled_by(last_run + 1, at => if promoted.has(at) { 4000 } else { usual }),
    promoted,
    empty,
    missing: List.filled_by(week("2024-01-01"), at => at),
  }
}

test "a stock-out doesn't turn a yearly promotion into a season" {
  (last_empty, contribution) = each(("2026-03-16", "986.67"), ("2026-06-15", "1346.88"))
  tele = promoted_yearly(10, weeks_between("2026-02-02", last_empty))
  found = tele.assessed(last_run, :rated(:a, :steady))
  expect "{found.class} {found.evidence.contribution}" == "AX {contribution}"
  expect tele.weekly_classes(week("2026-01-04"), last_run) == List.filled(53, "AX")
}

test "a yearly promotion with nine tenths of the demand is a season, with a stock-out or without" {
  empty = weeks_between("2026-02-02", each("2026-01-26", "2026-03-16", "2026-06-15"))
  expect promoted_yearly(5, empty).class(last_run, :rated(:a, :steady)) == "AS"
}

test "114 weeks of history find a late season, and 104 keep one that was found" {
  for through in week("2025-01-05")..=last_run {
    longer = Product { ..palma(), empty: List.filled_by(max(0, through + 1 - 114), at => at) }
    shorter = Product { ..palma(), empty: List.filled_by(through + 1 - 104, at => at) }
    expect (through, longer.assessed(through).class.pattern()) == (through, :seasonal)
    expect (through, shorter.assessed(through, :rated(:a, :seasonal)).class.pattern())
      == (through, :seasonal)
  }
}

test "a good year between two ordinary ones doesn't lose the season while it's under way" {
  var product = palma()
  for at in holy_weeks[2..4] { product.units[at] = 1500 }
  expect product.weekly_classes(week("2025-01-05"), last_run).all(class => class.ends_with("S"))
}

test "Holy Week goods that were promoted in just one year aren't dead" {
  expect Product { ..palma(), promoted: holy_weeks[6..] }.class(last_run) == "AS"

  // Both of these peaks are in the history's first 52 weeks.
  expect Product { ..palma([0, 51]), promoted: [0] }.class(103) == "CS"
}

test "goods for both Easter and Christmas are seasonal, though only one of the peaks moves" {
  cod = palma(holy_weeks + [50, 51, 102, 103, 154, 155, 206, 207], usual: each(0, 50))
  expect cod.weekly_classes(week("2025-01-05"), last_run) == List.filled(105, "AS")
}

type WeekOfYear = Int where 0 <= it < 52
type Shift = Int where -3 <= it <= 3
type Width = Int where 1 <= it <= 13
type Height = Int where 300 <= it <= 600
type Usual = Int where 0 <= it <= 30

// Four years of a season. Each peak has its own height, and comes up to three weeks earlier
// or later than the one before.
data Season {
  first_start: WeekOfYear,
  shifts: [Shift; 3],
  width: Width,
  heights: [Height; 4],
  usual: Usual?,  // none if it sells nothing in the other weeks
}

fn Season.start(self, year: Int) -> Int { @first_start + 52 * year + @shifts[..year].sum() }

// The history goes on for 60 weeks after the last peak.
fn Season.product(self) -> Product {
  var units = List<Int>.filled(@start(3) + @width + 60, @usual else 0)
  for year, height in @heights {
    for at in @start(year)..@start(year) + @width { units[at] = height }
  }

  Product { units }
}

// No earlier report is given, so the margin can't hide a week in which the season is lost.
test "a clear season is S in every week, until the next peak is overdue" (season: Season) {
  set_time_limit(120s)
  product = season.product()

  // It takes two peaks and 77 weeks of history, and a little more if the peaks are broad.
  first = max(season.start(1) + season.width, 72 + max(season.width, 4))
  for through in first..season.start(3) + 55 {
    expect (through, product.assessed(through).class.pattern()) == (through, :seasonal)
  }
}

test "a season that stops is dead after 55 quiet weeks, as its report said" (drawn: Season) {
  season = Season { ..drawn, usual: none }
  product = season.product()
  last_sale = season.start(3) + season.width - 1
  for quiet_weeks in 45..=55 {
    found = product.assessed(last_sale + quiet_weeks, :rated(:a, :seasonal))
    expect (quiet_weeks, found.distances.days_until_dead) == (quiet_weeks, 7 * (56 - quiet_weeks))
  }

  expect product.class(last_sale + 56, :rated(:a, :seasonal)) == "DEAD"
  expect product.class(last_sale + 54) == "CS" and product.class(last_sale + 55) == "DEAD"
}

test "a product that sells only in its season isn't dead, whichever years it was promoted in" (
  drawn: Season,
  is_promoted: [Bool; 4],
) {
  set_time_limit(120s)
  season = Season { ..drawn, usual: none }
  var product = season.product()
  for year in 0..4 {
    if is_promoted[year] {
      product.promoted += List.filled_by(season.width, at => season.start(year) + at)
    }
  }

  for through in max(76, season.start(1))..season.start(3) + 55 {
    expect (through, product.class(through)) != (through, "DEAD")
  }
}

type OutOfStep = Int where 10 <= it <= 18
type AnyWidth = Int where 1 <= it <= 30

test "peaks that are ten weeks or more out of step are never S" (
  first_start: WeekOfYear,
  by_weeks: OutOfStep,
  is_late: Bool,
  width: AnyWidth,
  usual: Usual?,
) {
  set_time_limit(120s)
  gap = if is_late { 52 + by_weeks } else { 52 - by_weeks }
  product = Product {
    units: List.filled_by(200, at => if (at + first_start) % gap < width {
      500
    } else {
      usual else 0
    }),
  }

  expect product.weekly_classes(76, 199).filter(class => class.ends_with("S")) == []
}

// Moves each week's sales by up to a quarter. Apart from the peaks, one week in ten is empty and
// one in ten runs out early.
fn Product.roughened(self, edit rng: random.Rng) -> Product {
  var rough = self
  for at, units in @units {
    rough.units[at] = units * (75 + rng.below(51)) / 100
    if units >= 300 { continue }
    match rng.below(10) {
      0 => rough.empty.push(at)
      1 => rough.part_days[at] = 1 + rng.below(6)
      else => {}
    }
  }

  rough
}

// Says whether the peaks that have begun by this week make a clear season, as NOTES.md defines it.
fn Season.is_clear(self, through: Int) -> Bool {
  most_percent = match @width {
    1..=5 => 200
    6..=10 => 175
    else => 150
  }

  for year, height in @heights {
    if @start(year) > through { break }
    if @width == 1 and height < 15 * (@usual else 0) { return false }
    before = @heights[max(0, year - 1)]
    if 100 * max(before, height) > most_percent * min(before, height) { return false }
  }

  true
}

// These are first runs. A season that isn't clear may lose its S, but still isn't dead.
test "a clear season is S in every week, through noise and empty weeks" (
  season: Season,
  seed: u32,
) {
  set_time_limit(120s)
  var rng = random.new(seed)
  product = season.product().roughened(edit rng)
  for through in max(season.start(1) + season.width, 104)..season.start(3) + 55 {
    class = product.assessed(through).class
    expect (through, class) != (through, :dead)
    if season.is_clear(through) { expect (through, class.pattern()) == (through, :seasonal) }
  }
}

// With its noise, the last peak is 2.4 times the one before, and its score falls to 69.94 in one
// week. It isn't a clear season, so only weekly runs stay S.
test "the margin holds a broad season that more than doubled, through empty weeks" {
  season = Season {
    first_start: 2,
    shifts: [2, 1, 0],
    width: 13,
    heights: [300, 300, 300, 598],
    usual: none,
  }

  var rng = random.new(7)
  classes = season.product().roughened(edit rng).weekly_classes(104, season.start(3) + 54)
  expect classes.filter(class => not class.ends_with("S")) == []
}

// A long search found these two, and they show why `is_clear` has each of its limits.
test "a one-week peak that's only ten times the usual sales can score under 70" {
  season = Season { first_start: 33, shifts: [2, -3, 1], width: 1, heights: [300; 4], usual: 30 }
  var rng = random.new(2884757981)
  expect season.product().roughened(edit rng).assessed(181).evidence.demand.season_score == 59.38
  expect not season.is_clear(181) and Season { ..season, usual: 20 }.is_clear(181)
}

test "a broad season that halves can score nothing" {
  season = Season {
    first_start: 44,
    shifts: [3, -3, 0],
    width: 13,
    heights: [600, 300, 378, 300],
    usual: 14,
  }

  var rng = random.new(1927092606)
  expect season.product().roughened(edit rng).assessed(112).evidence.demand.season_score == 0.00
  expect not season.is_clear(112) and Season { ..season, width: 5 }.is_clear(112)
}

// The week of Easter Sunday, by the Gregorian rule, for a year from 1900 to 2099.
fn easter_week(year: Int) -> Int {
  moon = (19 * (year % 19) + 24) % 30
  full_moon = moon - Int(moon == 29 or (moon == 28 and year % 19 > 10))
  day_after = time.Date { year, month: 3, day: 22 }.day_number() + full_moon
  (day_after - start.day_number()) / 7
}

test easter_week {
  2024 => week("2024-03-31")
  2025 => week("2025-04-20")
  2038 => week("2038-04-25")
  2049 => week("2049-04-18")
}

type Year = Int where 2023 <= it <= 2095

// The shelf may also be empty for any one stretch of up to two years, apart from the peaks.
test "Holy Week goods are never dead, in any years, through noise and empty weeks" (
  first: Year,
  seed: u32,
) {
  set_time_limit(120s)
  var rng = random.new(seed)
  easters = List.filled_by(5, at => easter_week(first + at) - week("{first}-01-08"))
  units =
    List.filled_by(easters[4], at => if easters.has(at) or easters.has(at + 1) { 500 } else { 0 })
  var product = Product { units }.roughened(edit rng)
  emptied = max(0, rng.below(200) - 50)
  for at in emptied..emptied + rng.below(104) {
    if units.get(at) == 0 { product.empty.push(at) }
  }

  expect product.weekly_classes(easters[1], easters[4] - 1).find("DEAD") == none
  for through in easters[1]..easters[4] by 3 {
    expect (through, product.class(through)) != (through, "DEAD")
  }
}

// Its shelf was empty from its first season to its second, so there's too little to score.
const restocked = Product {
  ..palma(holy_weeks[..4]),
  empty: List.filled_by(holy_weeks[2] - holy_weeks[1] - 1, at => holy_weeks[1] + 1 + at),
}

test "Holy Week goods that weren't stocked between their first two seasons aren't dead" {
  found = restocked.assessed(holy_weeks[3] + 30)
  expect found.class == :rated(:a, :erratic) and found.evidence.demand.season_score is none
  expect found.distances.days_until_dead == 7 * 26 and found.reasons.has(:may_be_seasonal)
}

test "a season that can't be scored still ends, and needs a peak that came back" {
  expect restocked.class(holy_weeks[3] + 54) == "CZ"
    and restocked.class(holy_weeks[3] + 55) == "DEAD"
  expect Product { ..restocked, units: palma(holy_weeks[2..4]).units }.class(holy_weeks[3] + 26)
    == "DEAD"

  // A steady seller has no peak, though it sold a year before too.
  steady = Product { units: List.filled(70, 50) }.assessed(69)
  expect steady.evidence.demand.season_score is none and steady.distances.days_until_dead == 189
}

// The weeks in which it's DEAD, in weekly runs from its second Easter.
fn Product.dead_weeks(self) -> List<Int> {
  classes = @weekly_classes(holy_weeks[3], last_run)
  List
    .filled_by(classes.size, at => holy_weeks[3] + at)
    .filter(through => classes[through - holy_weeks[3]] == "DEAD")
}

test "Holy Week goods aren't dead because of one large order" {
  var product = palma()
  product.units[week(each("2024-12-02", "2025-05-26"))] = 1500
  expect product.dead_weeks() == []
}

test "Holy Week goods aren't dead because one Easter was ten times as good" {
  var product = palma()
  for at in holy_weeks[4..6] { product.units[at] = 5000 }
  expect product.dead_weeks() == []
}

test "Holy Week goods aren't dead because they sold out on the first day" {
  product = Product {
    ..palma(),
    part_days: Map.of_pairs([(holy_weeks[4], 1)]),
    empty: [holy_weeks[5]],
  }

  expect product.dead_weeks() == []
}

test "goods for both Easter and Christmas aren't dead before they can be scored" {
  cod = palma(holy_weeks + [50, 51, 102, 103, 154, 155, 206, 207])
  expect Product { ..cod, empty: List.filled_by(28, at => 16 + at) }.dead_weeks() == []
}

fn weeks_between(first: Str, last: Str) -> List<Int> {
  List.filled_by(week(last) + 1 - week(first), at => week(first) + at)
}

// Its rows go on into May 2027, with no sale at that Easter.
fn palma_from(first: Str, other_units: Int) -> Product {
  var units = palma().units + List.filled(20, 0)
  for date in ["2025-07-07", "2025-11-17"] { units[week(date)] = other_units }
  Product { units, missing: List.filled_by(week(first), at => at) }
}

fn Product.expect_rated_until_overdue(self, contribution: Pesos) {
  found = @assessed(last_run, each(Class.unrated, :dead))
  expect found.class is :rated(_, _) and found.evidence.contribution == contribution

  classes = @weekly_classes(week("2026-04-05"), week("2027-03-28"))
  expect classes.filter(class => Class.read(class)?.pattern() is none) == []
  expect @class(week("2027-05-02")) == "DEAD"
}

test "Holy Week goods aren't dead because of two other orders" {
  palma_from("2024-01-01", 1000).expect_rated_until_overdue(192.31)
}

// A day's sales are a seventh of 21.
test "Holy Week goods aren't dead because of two stray sales on an empty shelf" {
  stocked = palma_from("2025-04-07", 21)
  between = weeks_between("2025-04-21", "2026-03-16")
  Product {
    ..stocked,
    missing: stocked.missing + between.filter(at => stocked.units[at] == 0),
    part_days: Map.of(between, at => (at, 1)),
  }.expect_rated_until_overdue(243.90)
}

test "a flat seller whose first weeks come round again has no yearly peak" {
  selling = weeks_between("2025-01-06", "2026-06-01")
  arroz = Product {
    units: List.filled_by(last_run + 1, at => if selling.has(at) { 100 } else { 0 }),
    missing: List.filled_by(selling[0], at => at),
  }

  expect arroz.class(last_run) == "DEAD"
}

// A run of sales that has nothing to do with Easter, such as a large order or Christmas.
data Burst {
  weeks_after: Int where 1 <= it <= 40,
  width: Int where 1 <= it <= 8,
  units: u16,
  is_promoted: Bool,
}

// One Holy Week, and what else was sold in the year before it.
data Easter {
  units: Int where 100 <= it <= 10_000,
  days_in_stock: Int where 1 <= it <= 7,
  is_promoted: Bool,
  burst: Burst?,
}

// Its history ends just before one more Easter, and has a stray sale in one week in twenty.
fn easter_goods(weeks: [Int], easters: [Easter], edit rng: random.Rng) -> Product {
  var product = Product { units: List.filled_by(weeks[easters.size], _ => Int(rng.below(20) == 0)) }
  for year, easter in easters {
    for at in weeks[year] - 1..=weeks[year] {
      product.units[at] = easter.units
      product.part_days[at] = easter.days_in_stock
      if easter.is_promoted { product.promoted.push(at) }
    }

    burst = easter.burst else continue
    first = weeks[year] - 2 - burst.weeks_after - burst.width
    for at in max(0, first + 1)..first + 1 + burst.width {
      product.units[at] = Int(burst.units)
      if burst.is_promoted { product.promoted.push(at) }
    }
  }

  product
}

fn easter_weeks(first: Year, count: Int) -> List<Int> {
  List.filled_by(count, at => easter_week(first + at) - week("{first}-01-08"))
}

test "goods that sell well every Easter are never dead, whatever their season score" (
  first: Year,
  easters: [Easter; 4],
  seed: u32,
) {
  set_time_limit(120s)
  var rng = random.new(seed)
  weeks = easter_weeks(first, 5)
  product = easter_goods(weeks, easters, edit rng)
  expect product.weekly_classes(weeks[1], weeks[4] - 1).find("DEAD") == none
}

// The last report may be of any age, so it may say anything. The rows may stop after any Easter.
test "goods that sold well at two Easters aren't dead, however seldom the report is run" (
  first: Year,
  easters: [Easter; 4],
  previous: Class,
  seed: u32,
) {
  set_time_limit(120s)
  var rng = random.new(seed)
  weeks = easter_weeks(first, 5)
  stocked = easter_goods(weeks, easters, edit rng)
  easter = weeks[1 + rng.below(3)]
  sold_out = Product { ..stocked, units: stocked.units[..=easter] }

  // The wait is 55 weeks, and the margin takes one.
  for through in easter..easter + 54 {
    for product in [stocked, sold_out] {
      expect (through, product.class(through, :dead)) != (through, "DEAD")
      expect (through, product.class(through, previous)) != (through, "DEAD")
    }
  }
}

// It sells well at the middle two of four Easters, and in up to two other weeks of each year. Its
// rows start at any time up to the first of those, and from none to all of its unsold weeks are
// empty.
fn seldom_ordered(easters: [Int], edit rng: random.Rng) -> Product {
  var product = Product {
    units: List.filled(easters[3], 0),
    missing: List.filled_by(rng.below(easters[1]), at => at),
  }

  for year in 0..3 {
    for _ in 0..min(2, rng.below(6)) {
      at = easters[year] + 1 + rng.below(easters[year + 1] - easters[year] - 1)
      product.units[at] = 7 << rng.below(20)
    }
  }

  for easter in easters[1..3] {
    for at in easter - rng.below(2)..=easter { product.units[at] = 100 + rng.below(10_000) }
  }

  empty_quarters = rng.below(5)
  for at in 0..easters[3] {
    is_empty = product.units[at] == 0 and rng.below(4) < empty_quarters
    product.part_days[at] = if is_empty { 0 } else { min(7, 1 + rng.below(14)) }
  }

  product
}

// A product that was DEAD is the hardest to keep alive, as it has the margin to clear.
test "two other selling weeks a year never spoil Easter, whatever their size, dates or days" (
  first: Year,
  seed: u32,
) {
  set_time_limit(120s)
  var rng = random.new(seed)
  easters = easter_weeks(first, 4)
  for _ in 0..10 {
    product = seldom_ordered(easters, edit rng)
    for through in [easters[2] + rng.below(49), easters[3] - 2] {
      found = product.assessed(through, :dead)
      expect (through, found.class) != (through, :dead)
      expect found.evidence.demand.waits.yearly_peak > found.evidence.demand.quiet_days
    }
  }
}

test "Holy Week goods aren't dead because their shelf was empty one Easter" {
  product = Product { ..palma(), empty: holy_weeks[4..6] }
  expect product.dead_weeks() == []
  expect product.assessed(holy_weeks[5] + 10).reasons.has(:missed_season)
  expect not product.assessed(holy_weeks[7] + 10).reasons.has(:missed_season)
}

// The shelf is empty for a season, and for some weeks on each side.
data Shortage { weeks_before: Int where 0 <= it <= 8, weeks_after: Int where 0 <= it <= 8 }

fn Shortage.weeks(self, first: Int, last: Int) -> List<Int> {
  List.filled_by(@weeks_before + last + 1 - first + @weeks_after, at => first - @weeks_before + at)
}

// It's only run from the second Easter that had stock, as one season doesn't show that it's yearly.
test "goods that sell well at every Easter with stock are never dead" (
  first: Year,
  easters: [Easter; 4],
  shortages: [Shortage?; 3],
  seed: u32,
) {
  set_time_limit(120s)
  var rng = random.new(seed)
  weeks = easter_weeks(first, 5)
  var product = easter_goods(weeks, easters, edit rng), stocked = List<Int>()
  for at, easter in weeks[1..4] {
    if shortages[at] is some(shortage) {
      product.empty += shortage.weeks(easter - 1, easter)
    } else {
      stocked.push(easter)
    }
  }

  second = stocked.first() else return
  expect product.weekly_classes(second, weeks[4] - 1).find("DEAD") == none
}

// Each run has only the last 114 weeks, so the peaks that showed the season drop out of it.
test "a season that was out of stock has another year, and no more" (
  drawn: Season,
  shortage: Shortage,
) {
  set_time_limit(120s)
  season = Season { ..drawn, usual: none }
  last_sale = season.start(2) + season.width - 1
  missed = shortage.weeks(season.start(3), season.start(3) + season.width - 1)
  units = season.product().units + List.filled(20, 0)
  var previous: Class = :unrated
  for through in last_sale..season.start(3) + 55 {
    forgotten = List.filled_by(max(0, through + 1 - 114), at => at)
    previous = Product { units, empty: forgotten + missed }.assessed(through, previous).class
    expect (through, previous) != (through, :dead)
  }

  expect Product { units, empty: missed }.class(missed[missed.size - 1] + 56, previous) == "DEAD"
}

// Its rows begin in 2025, and its second Easter is so much better that it doesn't score as a
// season.
fn growing_palma(first_easter: Int = 20) -> Product {
  var units = palma(holy_weeks[6..]).units + List.filled(20, 0)
  for at in holy_weeks[4..6] { units[at] = first_easter }
  Product { units, missing: List.filled_by(week("2025-01-06"), at => at) }
}

test "goods that were dead before their second Easter are revived by it, a year later" {
  expect growing_palma().class(week("2026-01-04")) == "DEAD"

  found = growing_palma().assessed(last_run, each(Class.dead, Class.unrated))
  expect found.class == :rated(:a, :erratic) and found.distances.days_until_dead == 119
}

test "a yearly peak revives a product until the margin at the end of its wait" {
  revived = growing_palma().assessed(week("2027-04-11"), :dead)
  expect revived.evidence.demand.quiet_days == 371
  expect revived.class == :rated(:c, :erratic) and revived.distances.days_until_dead == 21

  held = growing_palma().assessed(week("2027-04-18"), :dead)
  expect held.evidence.demand.quiet_days == 378
  expect held.class == :dead and held.reasons.has(:held_by_margin)
}

test "a single peak doesn't revive a product" {
  expect growing_palma(first_easter: 0).class(last_run, :dead) == "DEAD"
}

test "goods that haven't been stocked since their second Easter don't stay dead" {
  sold_out = Product { ..growing_palma(), units: growing_palma().units[..=holy_weeks[7]] }
  previous = each(Class.dead, Class.unrated)
  expect sold_out.class(holy_weeks[7] + 52, previous) == "UNRATED"
  expect sold_out.class(holy_weeks[7] + 51, previous) == "AZ"
  expect sold_out.assessed(holy_weeks[7] + 52, :dead).reasons
    == [:absent_all_year, :may_be_seasonal]
}

// README.md gives this limit. With no weeks before them, its last steady sales look like a peak.
test "dropping old weeks can revive a product with no new sale" {
  product = Product { units: List.filled(60, 50) + List.filled(51, 0) + [2] + List.filled(30, 0) }
  expect product.class(141, :dead) == "DEAD"
  expect Product { ..product, missing: List.filled_by(50, at => at) }.class(141, :dead) == "AZ"
}

test "one missing row gives seasonal goods that have stopped another year" {
  seasons = ["2023-11-13", "2024-11-11"].flat_map(date => List.filled_by(6, at => week(date) + at))
  through = week("2026-03-01")
  pino = Product { units: List.filled_by(through + 1, at => if seasons.has(at) { 200 } else { 0 }) }
  expect pino.class(through) == "DEAD"

  found = Product { ..pino, missing: [week("2025-12-01")] }.assessed(through)
  expect found.class == :rated(:c, :seasonal) and found.distances.days_until_dead == 308
}

// The other harm. It may fade away, and may end with a clearance sale.
test "a product that sold all year is dead 26 weeks after it stops" (
  weeks: HistoryWeeks,
  fades: Bool,
  clearance: u16?,
  seed: u32,
) {
  var rng = random.new(seed)
  var units =
    List.filled_by(weeks, at => 20 + rng.below(20) + if fades { 9 * (weeks - at) } else { 0 })
  if clearance is some(sold) { units.push(1 + Int(sold) / 200) }
  product = Product { units: units + List.filled(26, 0) }
  expect product.class(units.size + 24) != "DEAD" and product.class(units.size + 25) == "DEAD"
}

// Kinds of demand with no season. Each week sells `usual`, and one in `one_in` sells up to `most`
// units more.
table Noise | usual: Int | one_in: Int | most: Int {
  mild      | 50         | 1           | 100
  wide      | 0          | 1           | 200
  slow      | 0          | 2           | 3
  stray     | 0          | 10          | 1
  patchy    | 0          | 2           | 200
  lumpy     | 0          | 4           | 200
  rare      | 0          | 10          | 200
  spiky     | 20         | 10          | 200
}

fn Noise.product(self, weeks: Int, edit rng: random.Rng) -> Product {
  var product = Product { units: [] }
  for _ in 0..weeks {
    product.units.push(@usual + if rng.below(@one_in) == 0 { 1 + rng.below(@most) } else { 0 })
  }

  product
}

// Draws a product, and says whether it's S in a first run.
fn Noise.is_lucky(self, weeks: Int, is_rough: Bool, edit rng: random.Rng) -> Bool {
  var product = @product(weeks, edit rng)
  if is_rough { product = product.roughened(edit rng) }
  product.assessed(weeks - 1).class.pattern() == :seasonal
}

// Counts how many of 1,000 products are.
fn lucky_count(noise: Noise, weeks: Int, is_rough: Bool) -> Int {
  var rng = random.new(1), count = 0
  for _ in 0..1000 { count += Int(noise.is_lucky(weeks, is_rough, edit rng)) }
  count
}

type HistoryWeeks = Int where 1 <= it <= 160

test "mild noise and small counts are never S" (seed: u32, weeks: HistoryWeeks, is_rough: Bool) {
  var rng = random.new(seed)
  for noise in [Noise.mild, :slow] {
    expect (noise, noise.is_lucky(weeks, is_rough, edit rng)) == (noise, false)
  }
}

// Luck can't be ruled out for demand that comes in lumps. These limits are today's counts and about
// a tenth more, for 90 weeks and for three years. The seed is fixed, so only a change can move
// them.
test "lumps pass for a season no more often than they do today" {
  set_time_limit(120s)
  (noise, is_rough, young_limit, old_limit) = each(
    (Noise.wide, false, 0, 0),
    (Noise.wide, true, 0, 0),
    (Noise.stray, false, 0, 0),
    (Noise.stray, true, 0, 0),
    (Noise.patchy, false, 11, 2),
    (Noise.patchy, true, 36, 11),
    (Noise.lumpy, false, 41, 15),
    (Noise.lumpy, true, 80, 53),
    (Noise.rare, false, 124, 53),
    (Noise.rare, true, 200, 170),
    (Noise.spiky, false, 56, 14),
    (Noise.spiky, true, 96, 81),
  )

  expect lucky_count(noise, 90, is_rough) <= young_limit
  expect lucky_count(noise, 156, is_rough) <= old_limit
}

// This is the least history that's scored, so there are few periods for luck to have to match.
test "wide noise is seldom S, even with 78 weeks of history" {
  expect lucky_count(:wide, 78, is_rough: true) <= 4
}

// Counts how many of 1,000 products aren't DEAD when they stopped after three years.
fn lingering_count(noise: Noise, quiet_weeks: Int, is_rough: Bool) -> Int {
  var rng = random.new(1), count = 0
  for _ in 0..1000 {
    var product = Product {
      units: noise.product(156, edit rng).units + List.filled(quiet_weeks, 0),
    }

    if is_rough { product = product.roughened(edit rng) }
    count += Int(product.class(155 + quiet_weeks) != "DEAD")
  }

  count
}

// As above, each limit is at most about a tenth more than today's count.
test "lumps that have stopped pass for a yearly peak no more often than they do today" {
  set_time_limit(120s)
  (noise, quiet_weeks, is_rough, limit) = each(
    (Noise.stray, 32, false, 0),
    (Noise.patchy, 32, false, 8),
    (Noise.lumpy, 32, false, 46),
    (Noise.rare, 32, false, 345),
    (Noise.rare, 45, false, 185),
    (Noise.rare, 55, false, 0),
    (Noise.mild, 66, true, 0),
    (Noise.rare, 66, true, 650),
  )

  expect lingering_count(noise, quiet_weeks, is_rough) <= limit
}

// Goods that are in the calendar for the last `length` weeks before each of five real Easters.
fn lent_goods(easters: [Int], length: Int, units: fn(Bool) -> Int) -> Product {
  Product {
    units: List.filled_by(
      easters[4] + 1,
      at => units(easters.any(easter => 0 <= easter - at < length)),
    ),
    seasons: easters.map(easter => calendar.Season {
      product: "PALMA",
      from: day(easter + 1 - length),
      to: day(easter),
    }),
  }
}

fn five_easters(edit rng: random.Rng) -> List<Int> {
  first = 2024 + rng.below(72)
  List.filled_by(5, at => easter_week(first + at) - week("{first}-01-08"))
}

test "with a calendar, contribution only moves as a stocked season ends" (seed: u32) {
  var rng = random.new(seed)
  easters = five_easters(edit rng)
  length = 1 + rng.below(7)
  var product =
    lent_goods(easters, length, is_in_season => rng.below(if is_in_season { 900 } else { 9 }))

  // One Easter may be missed altogether, and other weeks may be empty in season or out of it.
  missed = easters[rng.below(5)]
  for at in 0..=easters[4] {
    if 0 <= missed - at < length or (not easters.has(at) and rng.below(3) == 0) {
      product.empty.push(at)
    }
  }

  // The missed one may still have had leftovers, unsold, for up to six days in all.
  for _ in 0..rng.below(7) {
    at = missed - rng.below(length)
    product.empty.retain(other => other != at)
    product.units[at] = 0
    product.part_days.increment(at)
  }

  ends = easters.filter(easter => easter != missed)
  for at, end in ends[..ends.size - 1] {
    settled = product.assessed(end).evidence.contribution
    next = ends[at + 1]
    for through in [end + 1, end + 1 + rng.below(next - end - 1), end + 49, next - 1] {
      expect product.assessed(through).evidence.contribution == settled
    }
  }
}

test "with a calendar, the same season earns the same, whenever it is and however empty" (
  seed: u32,
) {
  var rng = random.new(seed)
  easters = five_easters(edit rng)
  length = 1 + rng.below(7)
  var product = lent_goods(easters, length, is_in_season => if is_in_season { 364 } else { 0 })
  for at in 0..=easters[4] {
    product.part_days[at] = if easters.has(at) { 1 + rng.below(7) } else { rng.below(8) }
  }

  for through in easters[0]..=easters[4] by 5 {
    expect product.assessed(through).evidence.contribution.units == 7000 * length
  }
}
