// Made-up products for this folder's tests, which run the library on one product week after week,
// as the planners do.
import random
import time
import /src/calendar { Season }
import /src/classes { Class }
import /src/facts { EarlierClass, Promotion }
import /src/helpers { Case, date }
import /src/history { Sales }
import /src/stock_classes { Assessment }

// Weeks are numbered from the one that begins on this Monday.
const start = time.Date { year: 2023, month: 1, day: 2 }

pub fn monday(week: Int) -> time.Date { time.Date.from_day_number(start.day_number() + 7 * week) }

pub fn week(text: Str) -> Int { (date(text).day_number() - start.day_number()) / 7 }

pub fn weeks_between(first: Str, last: Str) -> List<Int> {
  List.filled_by(week(last) + 1 - week(first), at => week(first) + at)
}

// `units` has what each week sells if the shelf is full. It is, apart from the `empty` weeks and
// those in `part_days`. The `missing` weeks have no row.
pub data Product {
  units: List<Int>,
  promoted: List<Int> = [],
  empty: List<Int> = [],
  missing: List<Int> = [],
  part_days: Map<Int, Int> = Map(),
  seasons: List<Season> = [],
}

pub fn Product.assessed(self, through: Int, previous: Class = :unrated) -> Assessment {
  var sales = List<Sales>()
  for at, units in @units {
    if @missing.has(at) { continue }
    days = if @empty.has(at) { 0 } else { @part_days.get(at) else 7 }
    sales.push(Sales {
      warehouse: "GDL",
      product: "PALMA",
      week: monday(at),
      units: units * days / 7,
      days_in_stock: days,
    })
  }

  Case {
    product: "PALMA",
    sales,
    promotions: @promoted.map(at => Promotion { product: "PALMA", week: monday(at) }),
    previous: [EarlierClass { warehouse: "GDL", product: "PALMA", class: previous }],
    seasons: @seasons,
    through: monday(through),
  }.assessed()
}

pub fn Product.class(self, through: Int, previous: Class = :unrated) -> Text {
  "{@assessed(through, previous).class}"
}

// The class in each week from `first` to `last`, when each run is given the report before it.
pub fn Product.weekly_classes(self, first: Int, last: Int) -> List<Text> {
  var classes = List<Text>(), previous: Class = :unrated
  for through in first..=last {
    previous = @assessed(through, previous).class
    classes.push("{previous}")
  }

  classes
}

// Moves each week's sales by up to a quarter. Apart from the peaks, one week in ten is empty and
// one in ten runs out early.
pub fn Product.roughened(self, edit rng: random.Rng) -> Product {
  var rough = self
  for at, units in @units {
    rough.units[at] = units * (75 + rng.below(51)) / 100
    if units >= 300 { continue }
    match rng.below(10) {
      0 => rough.empty.push(at)
      1 => rough.part_days[at] = 1 + rng.below(6)
      else => {}
    }
  }

  rough
}

// The two weeks before each Easter from 2023 to 2026.
pub const holy_weeks: List<Int> = ["2023-03-27", "2024-03-18", "2025-04-07", "2026-03-23"].flat_map(
  text => List.filled_by(2, at => week(text) + at)
)

pub const last_run = week("2027-01-03")

pub fn palma(peak_weeks: [Int] = holy_weeks, usual: Int = 0) -> Product {
  Product {
    units: List.filled_by(last_run + 1, at => if peak_weeks.has(at) { 500 } else { usual }),
  }
}

pub type WeekOfYear = Int where 0 <= it < 52
type Shift = Int where -3 <= it <= 3
type Width = Int where 1 <= it <= 13
type Height = Int where 300 <= it <= 600
pub type Usual = Int where 0 <= it <= 30

// Four years of a season. Each peak has its own height, and comes up to three weeks earlier
// or later than the one before.
pub data SeasonShape {
  first_start: WeekOfYear,
  shifts: [Shift; 3],
  width: Width,
  heights: [Height; 4],
  usual: Usual?,  // none if it sells nothing in the other weeks
}

pub fn SeasonShape.start(self, year: Int) -> Int {
  @first_start + 52 * year + @shifts[..year].sum()
}

// The history goes on for 60 weeks after the last peak.
pub fn SeasonShape.product(self) -> Product {
  var units = List<Int>.filled(@start(3) + @width + 60, @usual else 0)
  for year, height in @heights {
    for at in @start(year)..@start(year) + @width { units[at] = height }
  }

  Product { units }
}

// The week of Easter Sunday, by the Gregorian rule, for a year from 1900 to 2099.
fn easter_week(year: Int) -> Int {
  moon = (19 * (year % 19) + 24) % 30
  full_moon = moon - Int(moon == 29 or (moon == 28 and year % 19 > 10))
  day_after = time.Date { year, month: 3, day: 22 }.day_number() + full_moon
  (day_after - start.day_number()) / 7
}

test easter_week {
  2024 => week("2024-03-31")
  2025 => week("2025-04-20")
  2038 => week("2038-04-25")
  2049 => week("2049-04-18")
}

pub type Year = Int where 2023 <= it <= 2095

// Real Easters from the year `first` on, in weeks from the start of that year.
pub fn easter_weeks(first: Year, count: Int) -> List<Int> {
  List.filled_by(count, at => easter_week(first + at) - week("{first}-01-08"))
}
