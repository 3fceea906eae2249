// The selling calendar that planners supply: the week from which a product is delisted.
import csv
import time
import ./facts { Scope }
import ./history { Item, Week, week_of }
import ./successors { Code }

// With no warehouse, it holds in those where the code has no delisting of its own.
pub data Delisting { product: Code, week: time.Date, warehouse: Code? = none }
pub Delisting is csv.Csv

pub type CalendarError = two_delistings(Code)

pub CalendarError is Shown {
  fn text(self) -> Text {
    match self {
      :two_delistings(product) => "{product} has two different delisting weeks"
    }
  }
}

// The calendar, ready to be looked up by a product's current code.
pub type Calendar { delistings: Map<Scope, Week> = Map() }

pub fn Calendar.new(delistings: [Delisting]) -> Calendar fails CalendarError {
  var calendar = Calendar {}
  for row in delistings {
    scope = Scope { product: row.product, warehouse: row.warehouse }
    week = week_of(row.week)
    if calendar.delistings.get_or_insert(scope, week) != week { fail :two_delistings(row.product) }
  }

  calendar
}

// Returns the week of a delisting that has begun. A replaced code's is never used.
pub fn Calendar.delisted_from(self, item: Item, last_week: Week) -> Week? {
  week = try (@delistings.get(Scope.local(item)) else @delistings.get(Scope.everywhere(item)))
  if week <= last_week { week } else { none }
}
