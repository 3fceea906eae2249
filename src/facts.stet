// What planners supply beside the sales: margins, promotion weeks, earlier classes and a calendar.
import csv
import time
import ./calendar { Delisting, Season }
import ./classes { Class, all_classes }
import ./history { Item }
import ./ranking { Pesos }
import ./scope { Scope }
import ./successors { Code, Successors, trimmed }
import ./weeks { Week, week_of }

// What one unit earns. With no warehouse, it holds in those that have no margin of their own.
pub data Margin { product: Code, margin: Pesos, warehouse: Code? = none }
pub Margin is csv.Csv

// With no warehouse, the promotion ran in all of them.
pub data Promotion { product: Code, week: time.Date, warehouse: Code? = none }
pub Promotion is csv.Csv

pub data EarlierClass { warehouse: Code, product: Code, class: Class }
pub EarlierClass is csv.Csv

pub data Facts {
  margins: List<Margin>,
  promotions: List<Promotion> = [],
  previous: List<EarlierClass> = [],
  seasons: List<Season> = [],
  delistings: List<Delisting> = [],
}

// The same facts, with no spaces around their codes.
internal fn Facts.trimmed(self) -> Facts {
  Facts {
    margins: @margins.map(row => Margin {
      ..row,
      product: trimmed(row.product),
      warehouse: row.warehouse.map(trimmed),
    }),
    promotions: @promotions.map(row => Promotion {
      ..row,
      product: trimmed(row.product),
      warehouse: row.warehouse.map(trimmed),
    }),
    previous: @previous.map(row => EarlierClass {
      ..row,
      product: trimmed(row.product),
      warehouse: trimmed(row.warehouse),
    }),
    seasons: @seasons.map(row => Season {
      ..row,
      product: trimmed(row.product),
      warehouse: row.warehouse.map(trimmed),
    }),
    delistings: @delistings.map(row => Delisting {
      ..row,
      product: trimmed(row.product),
      warehouse: row.warehouse.map(trimmed),
    }),
  }
}

pub type Conflict = margins(Code) | classes(Item)

pub Conflict is Shown {
  fn text(self) -> Text {
    match self {
      :margins(product) => "{product} has two different margins"
      :classes(item) => "{item.product} has two different previous classes in {item.warehouse}"
    }
  }
}

// The facts, ready to be looked up by a product's current code.
pub type FactIndex {
  margins: Map<Scope, Pesos>,
  promotions: Map<Scope, Set<Week>>,
  classes: EarlierClasses,
}

// Each code's class in the last report, and the best that each successor could inherit.
data EarlierClasses { own: Map<Item, Class> = Map(), inherited: Map<Item, Class> = Map() }

pub fn FactIndex.new(facts: Facts, successors: Successors) -> FactIndex fails Conflict {
  claim if succeeds {
    every item: Item { result.answers_for(item, facts, successors) }
  }

  claim if fails { has_conflict(facts) }

  FactIndex {
    margins: index_margins(facts.margins),
    promotions: index_promotions(facts.promotions, successors),
    classes: index_classes(facts.previous, successors),
  }
}

fn index_margins(rows: [Margin]) -> Map<Scope, Pesos> fails Conflict {
  claim if succeeds { holds_margins(result, rows) }
  claim if fails { has_two_margins(rows) }

  var margins = Map<Scope, Pesos>()
  for at, row in rows {
    invariant holds_margins(margins, rows[..at])

    scope = Scope { product: row.product, warehouse: row.warehouse }
    if margins.get_or_insert(scope, row.margin) != row.margin { fail :margins(row.product) }
  }

  margins
}

spec fn holds_margins(margins: Map<Scope, Pesos>, rows: [Margin]) -> Bool {
  (every row in rows {
    margins.get(Scope { product: row.product, warehouse: row.warehouse }) == row.margin
  }) and every scope, _ in margins { has_margin(rows, scope.product, scope.warehouse) }
}

// An old code's promotions are filed under its successor.
fn index_promotions(rows: [Promotion], successors: Successors) -> Map<Scope, Set<Week>> {
  claim holds_promotions(result, rows, successors)

  var promotions = Map<Scope, Set<Week>>()
  for at, row in rows {
    invariant holds_promotions(promotions, rows[..at], successors)

    scope = Scope { product: successors.current(row.product), warehouse: row.warehouse }
    promotions.get_or_insert(scope, Set()).add(week_of(row.week))
  }

  promotions
}

spec fn holds_promotions(
  promotions: Map<Scope, Set<Week>>,
  rows: [Promotion],
  successors: Successors,
) -> Bool {
  every scope: Scope, week: Week {
    (promotions.get(scope) is some(weeks) and weeks.has(week)) == any row in rows {
      successors.current(row.product) == scope.product
        and row.warehouse == scope.warehouse
        and week_of(row.week) == week
    }
  }
}

fn index_classes(rows: [EarlierClass], successors: Successors) -> EarlierClasses fails Conflict {
  claim if succeeds { result.holds(rows, successors) }
  claim if fails { has_two_classes(rows) }

  var classes = EarlierClasses {}
  for at, row in rows {
    invariant classes.holds(rows[..at], successors)

    item = Item { warehouse: row.warehouse, product: row.product }
    if classes.own.get_or_insert(item, row.class) != row.class { fail :classes(item) }

    heir = Item { ..item, product: successors.current(row.product) }
    if heir != item {
      class = row.class.carried_on()
      edit inherited = classes.inherited.get_or_insert(heir, class)
      inherited = more_closely_managed(inherited, class)
    }
  }

  classes
}

spec fn EarlierClasses.holds(self, rows: [EarlierClass], successors: Successors) -> Bool {
  (every row in rows {
    @own.get(Item { warehouse: row.warehouse, product: row.product }) == row.class
  })
    and (every item, _ in @own {
      any row in rows { row.is_for(item) }
    })
    and every item: Item {
      match @inherited.get(item) {
        some(class) => is_best_inherited(class, item, rows, successors)
        none => every row in rows { not row.passes_to(item, successors) }
      }
    }
}

// Whatever is looked up for this product is what the rows say of it.
pub spec fn FactIndex.answers_for(self, item: Item, facts: Facts, successors: Successors) -> Bool {
  opaque
  is_margin(@margin(item), item, facts.margins)
    and is_previous(@previous(item), item, facts.previous, successors)
    and every week: Week {
      @has_promotion(item, week) == is_promoted(week, item, facts.promotions, successors)
    }
}

// One product has been given two margins for the same place, or two previous classes.
pub spec fn has_conflict(facts: Facts) -> Bool {
  has_two_margins(facts.margins) or has_two_classes(facts.previous)
}

spec fn has_two_margins(rows: [Margin]) -> Bool {
  any one in rows, other in rows {
    one.product == other.product and one.warehouse == other.warehouse and one.margin != other.margin
  }
}

spec fn has_two_classes(rows: [EarlierClass]) -> Bool {
  any one in rows, other in rows {
    one.product == other.product and one.warehouse == other.warehouse and one.class != other.class
  }
}

// A product's margin is its current code's, for its own warehouse or else for all of them.
pub spec fn is_margin(found: Pesos?, item: Item, rows: [Margin]) -> Bool {
  if has_margin(rows, item.product, item.warehouse) {
    every row in rows {
      if row.product == item.product and row.warehouse == item.warehouse { found == row.margin }
    }
  } else if has_margin(rows, item.product, none) {
    every row in rows {
      if row.product == item.product and row.warehouse is none { found == row.margin }
    }
  } else {
    found is none
  }
}

spec fn has_margin(rows: [Margin], product: Code, warehouse: Code?) -> Bool {
  any row in rows { row.product == product and row.warehouse == warehouse }
}

// A product was promoted whenever any of its codes was, in its warehouse or in all of them.
pub spec fn is_promoted(week: Week, item: Item, rows: [Promotion], successors: Successors) -> Bool {
  any row in rows {
    successors.current(row.product) == item.product
      and (row.warehouse is none or row.warehouse == item.warehouse)
      and week_of(row.week) == week
  }
}

// A product's previous class is the one in its own row. If it has none that stands, it's the best
// in the rows of the codes that it replaced.
pub spec fn is_previous(
  found: Class?,
  item: Item,
  rows: [EarlierClass],
  successors: Successors,
) -> Bool {
  if any row in rows { row.is_for(item) and row.stands(rows, successors) } {
    every row in rows {
      if row.is_for(item) { found == row.class }
    }
  } else if any row in rows { row.passes_to(item, successors) } {
    found is some(class) and is_best_inherited(class, item, rows, successors)
  } else if any row in rows { row.is_for(item) } {
    any row in rows { row.is_for(item) and found == row.class }
  } else {
    found is none
  }
}

// A rating always stands, and NEW or DEAD does unless a code that it replaced was rated.
pub spec fn EarlierClass.stands(self, rows: [EarlierClass], successors: Successors) -> Bool {
  item = Item { warehouse: @warehouse, product: @product }
  match @class {
    :rated(_, _) => true
    :new | :dead => not any row in rows {
      row.passes_to(item, successors) and row.class is :rated(_, _)
    }
    :unrated | :delisted => false
  }
}

spec fn is_best_inherited(
  class: Class,
  item: Item,
  rows: [EarlierClass],
  successors: Successors,
) -> Bool {
  (any row in rows {
    row.passes_to(item, successors) and row.class.carried_on() == class
  })
    and every row in rows {
      if row.passes_to(item, successors) { standing(class) <= standing(row.class) }
    }
}

spec fn EarlierClass.is_for(self, item: Item) -> Bool {
  @warehouse == item.warehouse and @product == item.product
}

spec fn EarlierClass.passes_to(self, item: Item, successors: Successors) -> Bool {
  @warehouse == item.warehouse
    and @product != item.product
    and successors.current(@product) == item.product
}

// The best class has the lowest number: AX, AY, AZ, AS, BX and so on.
spec fn standing(class: Class) -> Int {
  match class {
    :rated(importance, pattern) => 4 * Int(importance) + Int(pattern)
    :new => 12
    :dead => 13
    :unrated => 14
    :delisted => 15
  }
}

fn more_closely_managed(one: Class, other: Class) -> Class {
  claim result == if standing(one) <= standing(other) { one } else { other }

  all_classes().first_where(class => class == one or class == other)
    else panic("every class is in the list")
}

// A replaced code's margin is never used, since the successor is what's sold now.
pub fn FactIndex.margin(self, item: Item) -> Pesos? {
  @margins.get(Scope.local(item)) else @margins.get(Scope.everywhere(item))
}

pub fn FactIndex.promoted_weeks(self, item: Item) -> Set<Week> {
  claim every week: Week { result.has(week) == @has_promotion(item, week) }

  var weeks = Set<Week>()
  for scope in [Scope.local(item), Scope.everywhere(item)] {
    if @promotions.get(scope) is some(found) { weeks.add_all(found) }
  }

  weeks
}

spec fn FactIndex.has_promotion(self, item: Item, week: Week) -> Bool {
  (@promotions.get(Scope.local(item)) is some(own) and own.has(week))
    or (@promotions.get(Scope.everywhere(item)) is some(general) and general.has(week))
}

// A successor with no class of its own carries on from the codes that it replaced. So does one that
// was NEW or DEAD beside a rated one, since it was judged before the link was known.
pub fn FactIndex.previous(self, item: Item) -> Class? {
  inherited = @classes.inherited.get(item)
  own = @classes.own.get(item) else return inherited
  match own {
    :rated(_, _) => own
    :new | :dead => if inherited is some(:rated(_, _)) { inherited } else { own }
    :unrated | :delisted => inherited else own
  }
}
