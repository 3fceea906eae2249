// The selling calendar that planners supply: each product's seasons, and when it's delisted.
import csv
import time
import ./demand { weeks_in_year }
import ./facts { Scope }
import ./history { Item, Week, week_of }
import ./successors { Code, Successors }

// One season, in whole weeks from the one that holds `from` to the one that holds `to`. With no
// warehouse, it holds in those where the code has no season of its own.
pub data Season { product: Code, from: time.Date, to: time.Date, warehouse: Code? = none }
pub Season is csv.Csv

// With no warehouse, it holds in those where the code has no delisting of its own.
pub data Delisting { product: Code, week: time.Date, warehouse: Code? = none }
pub Delisting is csv.Csv

pub type CalendarError = backward_season(Code) | long_season(Item) | two_delistings(Code)

pub CalendarError is Shown {
  fn text(self) -> Text {
    match self {
      :backward_season(product) => "{product} has a season that ends before it begins"
      :long_season(item) =>
        "{item.product} has a season of over {weeks_in_year} weeks in {item.warehouse}"
      :two_delistings(product) => "{product} has two different delisting weeks"
    }
  }
}

// The weeks of a season, including both ends.
pub data Span { first: Week, last: Week }

pub fn Span.holds(self, week: Week) -> Bool { @first <= week <= @last }

// The calendar, ready to be looked up by a product's current code.
pub type Calendar {
  seasons: Map<Scope, List<Season>> = Map(),
  seasons_given_for: Set<Scope> = Set(),  // by each row's own code, even one that was replaced
  delistings: Map<Scope, Week> = Map(),
}

pub fn Calendar.new(seasons: [Season], delistings: [Delisting], successors: Successors) -> Calendar
    fails CalendarError {
  var calendar = Calendar {}
  for row in seasons {
    if row.to < row.from { fail :backward_season(row.product) }
    scope = Scope { product: successors.current(row.product), warehouse: row.warehouse }
    calendar.seasons.get_or_insert(scope, []).push(row)
    calendar.seasons_given_for.add(Scope { ..scope, product: row.product })
  }

  for row in delistings {
    scope = Scope { product: row.product, warehouse: row.warehouse }
    week = week_of(row.week)
    if calendar.delistings.get_or_insert(scope, week) != week { fail :two_delistings(row.product) }
  }

  calendar
}

// Returns the joined seasons of all of a product's codes, earliest first.
pub fn Calendar.seasons_of(self, item: Item) -> List<Span> fails CalendarError {
  general = (@seasons.get(Scope.everywhere(item)) else []).filter(
    row => not @seasons_given_for.has(Scope { product: row.product, warehouse: item.warehouse })
  )
  rows = general + (@seasons.get(Scope.local(item)) else [])
  seasons = joined(rows.map(row => Span { first: week_of(row.from), last: week_of(row.to) }))
  if seasons.any(season => season.last - season.first >= weeks_in_year) { fail :long_season(item) }
  seasons
}

// Joins the spans that overlap or touch.
fn joined(spans: [Span]) -> List<Span> {
  var found = List<Span>()
  for span in spans.sorted_by(span => span.first) {
    if found.last() is some(latest) and span.first <= latest.last + 1 {
      found[found.size - 1] = Span { ..latest, last: max(latest.last, span.last) }
    } else {
      found.push(span)
    }
  }

  found
}

// Returns the week of a delisting that has begun. A replaced code's is never used.
pub fn Calendar.delisted_from(self, item: Item, last_week: Week) -> Week? {
  week = try (@delistings.get(Scope.local(item)) else @delistings.get(Scope.everywhere(item)))
  if week <= last_week { week } else { none }
}
