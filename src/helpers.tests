// What the tests share: dates, rows of input, and a Case, which runs the library on them.
import time
import ./calendar { Delisting, Season }
import ./classes { Class, Policy }
import ./demand { Demand }
import ./facts { EarlierClass, Facts, Margin, Promotion }
import ./history { History, Item, Sales }
import ./peaks { Waits }
import ./ranking { Pesos }
import ./record { Units }
import ./stock_classes { Assessment, classify }
import ./successors { Code, Replacement, Successors }
import ./weeks { Days, Total }

pub fn date(text: Str) -> time.Date { time.Date.read(text) else panic("that's a date") }

// A day in a numbered week, for the tests in which the calendar's own dates don't matter.
pub fn day(week: Int) -> time.Date { time.Date.from_day_number(20_000 + 7 * week) }

pub fn class_named(name: Str) -> Class { Class.read(name) else panic("that's a class") }

pub fn row(product: Code, units: Units, week: Str, days: Days = 7) -> Sales {
  Sales { warehouse: "GDL", product, week: date(week), units, days_in_stock: days }
}

// The same row for each Monday from `first` to `last`.
pub fn sells(product: Code, units: Units, first: Str, last: Str, days: Days = 7) -> List<Sales> {
  date(first)
    .through(date(last))
    .filter(week => week == week.monday())
    .map(week => row(product, units, "{week}", days))
}

pub fn link(old_code: Code, new_code: Code) -> Replacement { Replacement { old_code, new_code } }

pub fn season(product: Code, from: Str, to: Str, warehouse: Code? = none) -> Season {
  Season { product, from: date(from), to: date(to), warehouse }
}

pub fn delisting(product: Code, week: Str, warehouse: Code? = none) -> Delisting {
  Delisting { product, week: date(week), warehouse }
}

pub fn filled_history(rows: [Sales], links: [Replacement], through: time.Date) -> History {
  var history = History(through, Successors(links))
  for sales in rows { history.add(sales) }
  history
}

// One run of the library, and the product in GDL that a test asks about.
pub data Case {
  product: Code,
  sales: List<Sales>,
  margin: Pesos? = 10,
  other_margins: List<Margin> = [],
  has_cafe: Bool = false,  // CAFE sells 100 in every week from 2024, at 10 pesos a unit.
  links: List<Replacement> = [],
  promotions: List<Promotion> = [],
  previous: List<EarlierClass> = [],
  seasons: List<Season> = [],
  delistings: List<Delisting> = [],
  policy: Policy = Policy {},
  through: time.Date = date("2027-01-03"),
}

pub fn Case.plus(self, rows: [Sales]) -> Case { Case { ..self, sales: @sales + rows } }
pub fn Case.on(self, through: Str) -> Case { Case { ..self, through: date(through) } }

// Adds a row to the last report, for the product or else for another code.
pub fn Case.was(self, class: Str, code: Code? = none) -> Case {
  earlier = EarlierClass {
    warehouse: "GDL",
    product: code else @product,
    class: class_named(class),
  }

  Case { ..self, previous: @previous + [earlier] }
}

pub fn Case.classified(self) -> Map<Item, Assessment> {
  var rows = List<Sales>(), margins = copy @other_margins
  if @margin is some(margin) { margins.push(Margin { product: @product, margin }) }
  if @has_cafe {
    rows += sells("CAFE", 100, "2024-01-01", "{@through}")
    margins.push(Margin { product: "CAFE", margin: 10 })
  }

  facts = Facts {
    margins,
    promotions: @promotions,
    previous: @previous,
    seasons: @seasons,
    delistings: @delistings,
  }

  classify(filled_history(rows + @sales, @links, @through), facts, @policy)
}

pub fn Case.assessed(self, product: Code? = none, warehouse: Code = "GDL") -> Assessment {
  @classified()[Item { warehouse, product: product else @product }]
}

// The class, any rank, and the contribution, as in "AX #1 9000.00".
pub fn Case.summary(self, product: Code? = none, warehouse: Code = "GDL") -> Text {
  found = @assessed(product, warehouse)
  rank = if found.place is some(place) { " #{place.rank}" } else { "" }
  "{found.class}{rank} {found.evidence.contribution}"
}

pub fn Case.reasons(self) -> Text { @assessed().reasons.map(reason => "{reason}").join("; ") }

// The measures of a steady seller with two years on the shelf, for tests that begin from measures.
pub const seller = Demand {
  year: Total { units: 520, days: 364 },
  age_days: 728,
  shelf_days: 728,
  absent_weeks: 0,
  quiet_days: 0,
  promoted_weeks: 0,
  has_sold: true,
  variation: 10.00,
  season_score: 0.00,
  waits: Waits {},
}
