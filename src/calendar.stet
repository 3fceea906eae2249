// The selling calendar that planners supply: each product's seasons, and when it's delisted.
import csv
import time
import ./history { Item }
import ./scope { Scope }
import ./successors { Code, Successors }
import ./weeks { Week, week_of, weeks_in_year }

// One season, in whole weeks from the one that holds `from` to the one that holds `to`. With no
// warehouse, it holds in those where the code has no season of its own.
pub data Season { product: Code, from: time.Date, to: time.Date, warehouse: Code? = none }
pub Season is csv.Csv

// With no warehouse, it holds in those where the code has no delisting of its own.
pub data Delisting { product: Code, week: time.Date, warehouse: Code? = none }
pub Delisting is csv.Csv

pub type CalendarError = backward_season(Code) | long_season(Item) | two_delistings(Code)

pub CalendarError is Shown {
  fn text(self) -> Text {
    match self {
      :backward_season(product) => "{product} has a season that ends before it begins"
      :long_season(item) =>
        "{item.product} has a season of over {weeks_in_year} weeks in {item.warehouse}"
      :two_delistings(product) => "{product} has two different delisting weeks"
    }
  }
}

// The weeks of a season, including both ends.
pub data Span { first: Week, last: Week }

pub fn Span.holds(self, week: Week) -> Bool { @first <= week <= @last }

// The calendar, ready to be looked up by a product's current code.
pub type Calendar {
  seasons: Map<Scope, List<Season>> = Map(),
  seasons_given_for: Set<Scope> = Set(),  // by each row's own code, even one that was replaced
  delistings: Map<Scope, Week> = Map(),
}

pub fn Calendar.new(seasons: [Season], delistings: [Delisting], successors: Successors) -> Calendar
    fails CalendarError {
  claim if succeeds {
    result.has_seasons(seasons, successors) and result.has_delistings(delistings)
  }

  claim fails == has_bad_rows(seasons, delistings)

  var calendar = Calendar {}
  for at, row in seasons {
    invariant calendar.has_seasons(seasons[..at], successors)
    invariant every done in seasons[..at] { done.from <= done.to }

    if row.to < row.from { fail :backward_season(row.product) }
    scope = Scope { product: successors.current(row.product), warehouse: row.warehouse }
    calendar.seasons.get_or_insert(scope, []).push(row)
    calendar.seasons_given_for.add(Scope { ..scope, product: row.product })
  }

  for at, row in delistings {
    invariant calendar.has_delistings(delistings[..at])

    scope = Scope { product: row.product, warehouse: row.warehouse }
    week = week_of(row.week)
    if calendar.delistings.get_or_insert(scope, week) != week { fail :two_delistings(row.product) }
  }

  calendar
}

// A season ends before it begins, or one code has two delisting weeks for the same place.
pub spec fn has_bad_rows(seasons: [Season], delistings: [Delisting]) -> Bool {
  (any row in seasons { row.to < row.from }) or any one in delistings, other in delistings {
    one.product == other.product
      and one.warehouse == other.warehouse
      and week_of(one.week) != week_of(other.week)
  }
}

pub spec fn Calendar.has_seasons(self, rows: [Season], successors: Successors) -> Bool {
  (every row in rows {
    week_of(row.from) <= week_of(row.to)
      and @seasons_given_for.has(Scope { product: row.product, warehouse: row.warehouse })
      and @seasons.get(Scope { product: successors.current(row.product), warehouse: row.warehouse })
        is some(found)
      and found.has(row)
  })
    and (every scope, found in @seasons {
      every row in found {
        rows.has(row)
          and successors.current(row.product) == scope.product
          and row.warehouse == scope.warehouse
      }
    })
    and every scope in @seasons_given_for {
      any row in rows {
        row.product == scope.product and row.warehouse == scope.warehouse
      }
    }
}

pub spec fn Calendar.has_delistings(self, rows: [Delisting]) -> Bool {
  (every row in rows {
    @delistings.get(Scope { product: row.product, warehouse: row.warehouse }) == week_of(row.week)
  })
    and every scope, _ in @delistings {
      any row in rows {
        row.product == scope.product and row.warehouse == scope.warehouse
      }
    }
}

// Returns the joined seasons of all of a product's codes, earliest first.
pub fn Calendar.seasons_of(
  self,
  item: Item,
  given: ProofOnly<List<Season>>,
  successors: ProofOnly<Successors>,
) -> List<Span> fails CalendarError {
  proved require @has_seasons(given, successors)

  claim if succeeds {
    are_joined(result) and are_seasons_of(result, item, given, successors)
  }

  claim if succeeds {
    every season in result { season.last - season.first < 52 }
  }

  claim if fails { has_long_season(item, given, successors) }

  rows = @rows_for(item, given, successors)
  seasons = joined(rows.map(row => Span { first: week_of(row.from), last: week_of(row.to) }))
  if seasons.any(season => season.last - season.first >= weeks_in_year) { fail :long_season(item) }
  seasons
}

fn Calendar.rows_for(
  self,
  item: Item,
  given: ProofOnly<List<Season>>,
  successors: ProofOnly<Successors>,
) -> List<Season> {
  proved require @has_seasons(given, successors)

  claim every row in result { given.has(row) and row.is_for(item, given, successors) }
  claim every row in given {
    if row.is_for(item, given, successors) { result.has(row) }
  }

  general = (@seasons.get(Scope.everywhere(item)) else []).filter(
    row => not @seasons_given_for.has(Scope { product: row.product, warehouse: item.warehouse })
  )
  general + (@seasons.get(Scope.local(item)) else [])
}

// A product has the seasons of all its codes. A code's own in a warehouse replace its general ones.
spec fn Season.is_for(self, item: Item, rows: [Season], successors: Successors) -> Bool {
  has_own = any row in rows { row.product == @product and row.warehouse == item.warehouse }
  successors.current(@product) == item.product
    and if has_own { @warehouse == item.warehouse } else { @warehouse is none }
}

spec fn is_in_season(week: Int, item: Item, rows: [Season], successors: Successors) -> Bool {
  any row in rows {
    row.is_for(item, rows, successors) and week_of(row.from) <= week <= week_of(row.to)
  }
}

pub spec fn are_seasons_of(
  spans: [Span],
  item: Item,
  rows: [Season],
  successors: Successors,
) -> Bool {
  every week: Int {
    covers(spans, week) == is_in_season(week, item, rows, successors)
  }
}

pub spec fn has_long_season(item: Item, rows: [Season], successors: Successors) -> Bool {
  any spans: List<Span> {
    are_seasons_of(spans, item, rows, successors)
      and any span in spans { span.last - span.first >= 52 }
  }
}

pub spec fn covers(spans: [Span], week: Int) -> Bool {
  any span in spans { span.first <= week <= span.last }
}

// Each has a week at least, and there's a week between it and the next.
pub spec fn are_joined(spans: [Span]) -> Bool {
  (every span in spans { span.first <= span.last })
    and every i in 0..spans.size, j in i + 1..spans.size { spans[i].last + 1 < spans[j].first }
}

// Joins the spans that overlap or touch.
fn joined(spans: [Span]) -> List<Span> {
  proved require every span in spans { span.first <= span.last }

  claim are_joined(result)
  claim every week: Int { covers(result, week) == covers(spans, week) }

  in_order = spans.sorted_by(span => span.first)
  var found = List<Span>()
  for at, span in in_order {
    invariant every done in found, later in in_order[at..] { done.first <= later.first }
    invariant every week: Int { covers(found, week) == covers(in_order[..at], week) }

    if found.last() is some(latest) and span.first <= latest.last + 1 {
      found[found.size - 1] = Span { ..latest, last: max(latest.last, span.last) }
    } else {
      found.push(span)
    }
  }

  found
}

// Returns the week of a delisting that has begun. A replaced code's is never used.
pub fn Calendar.delisted_from(self, item: Item, last_week: Week) -> Week? {
  claim every rows: List<Delisting> {
    if @has_delistings(rows) { is_delisted_from(result, item, rows, last_week) }
  }

  week = try (@delistings.get(Scope.local(item)) else @delistings.get(Scope.everywhere(item)))
  if week <= last_week { week } else { none }
}

pub spec fn is_delisted_from(found: Week?, item: Item, rows: [Delisting], last_week: Week) -> Bool {
  match found {
    some(week) => week <= last_week
      and any row in rows { row.is_for(item, rows) and week_of(row.week) == week }
    none => every row in rows {
      if row.is_for(item, rows) { week_of(row.week) > last_week }
    }
  }
}

// A product's delisting is its current code's, for its own warehouse or else for all of them.
pub spec fn Delisting.is_for(self, item: Item, rows: [Delisting]) -> Bool {
  has_own = any row in rows { row.product == @product and row.warehouse == item.warehouse }
  @product == item.product
    and if has_own { @warehouse == item.warehouse } else { @warehouse is none }
}
