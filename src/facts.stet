// What planners supply beside the sales: margins, promotion weeks and earlier classes.
import csv
import time
import ./classes { Class, all_classes }
import ./history { Item, Week, week_of }
import ./ranking { Pesos }
import ./successors { Code, Successors }

// What one unit earns. With no warehouse, it holds in those that have no margin of their own.
pub data Margin { product: Code, margin: Pesos, warehouse: Code? = none }
pub Margin is csv.Csv

// With no warehouse, the promotion ran in all of them.
pub data Promotion { product: Code, week: time.Date, warehouse: Code? = none }
pub Promotion is csv.Csv

pub data EarlierClass { warehouse: Code, product: Code, class: Class }
pub EarlierClass is csv.Csv

pub data Facts {
  margins: List<Margin>,
  promotions: List<Promotion> = [],
  previous: List<EarlierClass> = [],
}

pub type Conflict = margins(Code) | classes(Item)

pub Conflict is Shown {
  fn text(self) -> Text {
    match self {
      :margins(product) => "{product} has two different margins"
      :classes(item) => "{item.product} has two different previous classes in {item.warehouse}"
    }
  }
}

// A product in one warehouse, or in all of them.
data Scope { product: Code, warehouse: Code? }

fn Scope.local(item: Item) -> Scope { Scope { product: item.product, warehouse: item.warehouse } }
fn Scope.everywhere(item: Item) -> Scope { Scope { product: item.product, warehouse: none } }

// The facts, ready to be looked up by a product's current code.
pub type FactIndex {
  margins: Map<Scope, Pesos> = Map(),
  promotions: Map<Scope, Set<Week>> = Map(),
  own_classes: Map<Item, Class> = Map(),
  inherited_classes: Map<Item, Class> = Map(),
}

pub fn FactIndex.new(facts: Facts, successors: Successors) -> FactIndex fails Conflict {
  var index = FactIndex {}
  for row in facts.margins {
    scope = Scope { product: row.product, warehouse: row.warehouse }
    if index.margins.get_or_insert(scope, row.margin) != row.margin { fail :margins(row.product) }
  }

  for row in facts.promotions {
    scope = Scope { product: successors.current(row.product), warehouse: row.warehouse }
    index.promotions.get_or_insert(scope, Set()).add(week_of(row.week))
  }

  for row in facts.previous {
    item = Item { warehouse: row.warehouse, product: row.product }
    if index.own_classes.get_or_insert(item, row.class) != row.class { fail :classes(item) }

    heir = Item { ..item, product: successors.current(row.product) }
    if heir != item {
      edit inherited = index.inherited_classes.get_or_insert(heir, row.class)
      inherited = more_closely_managed(inherited, row.class)
    }
  }

  index
}

fn more_closely_managed(one: Class, other: Class) -> Class {
  all_classes().first_where(class => class == one or class == other)
    else panic("every class is in the list")
}

// A replaced code's margin is never used, since the successor is what's sold now.
pub fn FactIndex.margin(self, item: Item) -> Pesos? {
  @margins.get(Scope.local(item)) else @margins.get(Scope.everywhere(item))
}

pub fn FactIndex.promoted_weeks(self, item: Item) -> Set<Week> {
  var weeks = Set<Week>()
  for scope in [Scope.local(item), Scope.everywhere(item)] {
    if @promotions.get(scope) is some(found) { weeks.add_all(found) }
  }

  weeks
}

// A successor with no class of its own carries on from the codes that it replaced.
pub fn FactIndex.previous(self, item: Item) -> Class? {
  own = @own_classes.get(item)
  if own is none or own == :unrated { @inherited_classes.get(item) else own } else { own }
}
