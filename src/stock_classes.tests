import random
import time
import ./facts { EarlierClass, Margin, Promotion }
import ./history { Days, Sales }
import ./successors { Replacement, Successors }

// Weeks are numbered from 0, and every history here ends with week 103.
fn day(week: Int) -> time.Date { time.Date.from_day_number(20_000 + 7 * week) }

// The same sales in each week from `first` to `last`.
fn run(
  product: Code,
  first: Int,
  last: Int,
  units: u32,
  days: Days = 7,
  warehouse: Code = "GDL",
) -> List<Sales> {
  List.filled_by(last + 1 - first, at => Sales {
    warehouse,
    product,
    week: day(first + at),
    units,
    days_in_stock: days,
  })
}

// Every product earns a peso a unit.
const one_peso = Facts { margins: ["a", "b", "c"].map(product => Margin { product, margin: 1 }) }

// "old" is replaced by "a".
fn classified(
  rows: [Sales],
  given: Facts = one_peso,
  policy: Policy = Policy {},
) -> Map<Item, Assessment> {
  var history = History(day(103), Successors([Replacement { old_code: "old", new_code: "a" }]))
  for sales in rows { history.add(sales) }
  classify(history, given, policy)
}

fn classes(rows: [Sales], given: Facts = one_peso) -> Text {
  classified(rows, given).map((item, assessment) => "{item.product}={assessment.class}").join(" ")
}

test "each warehouse ranks its own products" {
  north = run("a", 0, 103, 80) + run("b", 0, 103, 15) + run("c", 0, 103, 5)
  south = run("a", 0, 103, 1, warehouse: "MID") + run("c", 0, 103, 9, warehouse: "MID")
  expect classes(north + south) == "a=AX b=BX c=CX a=BX c=AX"
}

test "contribution goes by margin, and not by units" {
  margins = [Margin { product: "a", margin: 0.10 }, Margin { product: "b", margin: 45 }]
  expect classes(run("a", 0, 103, 100) + run("b", 0, 103, 2), Facts { margins }) == "a=BX b=AX"
}

test "a good seller keeps its class through 40 weeks of empty shelves" {
  rows = run("a", 0, 63, 90) + run("b", 0, 103, 10)
  expect classes(rows + run("a", 64, 103, 0, days: 0)) == "a=AX b=BX"
  expect classes(rows) == "a=AX b=BX"

  // The same weeks with stock on the shelf are weeks without demand.
  expect classes(rows + run("a", 64, 103, 0)) == "a=DEAD b=AX"
}

test "a steady seller looks the same, however its shelf was emptied" (seed: u32, per_day: u8) {
  var rng = random.new(seed), rows = List<Sales>()
  daily_units = 1 + u32(per_day)
  while rows.size < 104 {
    days = if rng.below(2) == 0 { 0 } else { 1 + rng.below(7) }
    last = min(103, rows.size + rng.below(40))
    rows += run("a", rows.size, last, daily_units * u32(days), days)
  }

  found = classified(rows, a_was(:rated(:a, :steady)))[Item { warehouse: "GDL", product: "a" }]
  demand = found.evidence.demand
  expect found.class == :rated(:a, :steady) and demand.quiet_days == 0
  expect (demand.variation else 0) == 0 and (demand.season_score else 0) == 0
  if rows[52..].any(row => row.days_in_stock > 0) {
    expect found.evidence.contribution.units == 700 * Int(daily_units)
  }
}

test "a successor is neither new nor dead, and its old code has no class" {
  rows = run("old", 0, 100, 90) + run("a", 101, 103, 90) + run("b", 0, 103, 10)
  expect classes(rows) == "a=AX b=BX"

  evidence = classified(rows)[Item { warehouse: "GDL", product: "a" }].evidence
  expect evidence.contribution == 90 and evidence.replaced_codes == ["old"]
}

test "a successor keeps its old code's class inside the margin" {
  rows = run("old", 0, 103, 19) + run("b", 0, 103, 81)
  previous = [EarlierClass { warehouse: "GDL", product: "old", class: :rated(:a, :steady) }]
  expect classes(rows) == "a=BX b=AX"
  expect classes(rows, Facts { ..one_peso, previous }) == "a=AX b=AX"
}

test "a launch doesn't push others down" {
  expect classes(run("a", 100, 103, 9000) + run("b", 0, 103, 10)) == "a=NEW b=AX"
}

test "a promotion doesn't make a steady product erratic" {
  rows = run("a", 0, 102, 10) + run("a", 103, 103, 500)
  promotions = [Promotion { product: "a", week: day(103) }]
  expect classes(rows) == "a=AZ" and classes(rows, Facts { ..one_peso, promotions }) == "a=AX"
}

test "a seasonal product isn't dead between its seasons" {
  rows = run("a", 0, 7, 50) + run("a", 8, 51, 0) + run("a", 52, 59, 60) + run("a", 60, 103, 0)
  expect classes(rows) == "a=AS"
}

test "a product that's never on the shelf still has a class" {
  expect classes(run("x", 90, 103, 0, days: 0)) == "x=UNRATED"
  expect classes([]) == ""
}

test "every product that has sales but no margin is named" {
  rows = run("y", 0, 103, 1) + run("x", 0, 103, 1) + run("unsold", 0, 103, 0)
  expect classes(rows) fails MarginError.missing(["x", "y"])
}

test "a contribution that doesn't fit is refused" {
  margins = [Margin { product: "a", margin: 90_000_000_000_000_000 }]
  expect classes(run("a", 0, 103, 2), Facts { margins }) fails MarginError.too_large("a")
}

fn reasons_of_a(rows: [Sales], given: Facts = one_peso) -> Text {
  assessment = classified(rows, given)[Item { warehouse: "GDL", product: "a" }]
  assessment.reasons.map(reason => "{reason}").join("; ")
}

fn a_was(class: Class) -> Facts {
  Facts { ..one_peso, previous: [EarlierClass { warehouse: "GDL", product: "a", class }] }
}

test "the reasons say what was measured, set aside and added" {
  promotions = [Promotion { product: "old", week: day(60) }]
  expect reasons_of_a(run("old", 0, 100, 10), Facts { ..one_peso, promotions })
    == "ranks 1, behind 0.00% of contribution; weekly demand varies by 0.00%; "
      + "1 promotion week left out of variation; judged on 343 days in stock; "
      + "off the shelf for the last 3 weeks; includes the history of old"
}

test "the reasons say when the margin holds a class" {
  expect reasons_of_a(run("a", 0, 103, 19) + run("b", 0, 103, 81), a_was(:rated(:a, :steady)))
    == "ranks 2, behind 81.00% of contribution; weekly demand varies by 0.00%; held by the margin"
  expect reasons_of_a(run("a", 91, 103, 5), a_was(:new))
    == "first on the shelf 13 weeks ago; held by the margin"
}

test "the reasons say what couldn't be tested" {
  expect reasons_of_a(run("a", 60, 60, 5) + run("a", 61, 103, 0))
    == "no sale in its last 301 days on the shelf; too little history to test for a season"
  expect reasons_of_a(run("a", 0, 51, 5)) == "not on the shelf in the last 52 weeks"
  expect reasons_of_a(run("a", 103, 103, 5), a_was(:rated(:a, :steady)))
    .contains("too few ordinary weeks or sales to measure variation")
  expect reasons_of_a(run("a", 103, 103, 5), a_was(:rated(:a, :seasonal)))
    .contains("too little history to test for a season")
}

// The last report was made before "old" was linked to "a", so it has a row for each.
fn before_the_link(old_class: Class, own_class: Class) -> Facts {
  previous = [
    EarlierClass { warehouse: "GDL", product: "old", class: old_class },
    EarlierClass { warehouse: "GDL", product: "a", class: own_class },
  ]
  Facts { ..one_peso, previous }
}

test "a link that's supplied late doesn't leave a good seller dead" {
  // The old code was only stocked in its season, and the new one is waiting for its first.
  rows = run("old", 20, 21, 500) + run("old", 72, 73, 500) + run("a", 74, 103, 0)
  expect classes(rows) == "a=AZ"
  expect classes(rows, before_the_link(:rated(:a, :erratic), :dead)) == "a=AZ"
}

test "a link that's supplied late doesn't lose the margin" {
  rows = run("old", 0, 100, 19) + run("a", 101, 103, 19) + run("b", 0, 103, 81)
  expect classes(rows, before_the_link(:rated(:a, :steady), :new)) == "a=AX b=AX"
}

fn a_assessed(rows: [Sales], given: Facts = one_peso, policy: Policy = Policy {}) -> Assessment {
  classified(rows, given, policy)[Item { warehouse: "GDL", product: "a" }]
}

// Its only row has two days of stock, 17 weeks ago.
fn short_launch(units: u32) -> List<Sales> { run("a", 87, 87, units, days: 2) }

test "a launch is new until it has had both its weeks and seven days on the shelf" {
  given = each(one_peso, a_was(:new), a_was(:unrated))
  found = a_assessed(short_launch(0), given)
  expect found.class == :new and found.distances.days_until_rated == 5
  expect reasons_of_a(short_launch(0), given)
    == "first on the shelf 17 weeks ago; only 2 days on the shelf so far; "
      + "off the shelf for the last 16 weeks"

  young = a_assessed(run("a", 103, 103, 0, days: 2), given)
  expect young.class == :new and young.distances.days_until_rated == 91
  expect young.reasons == [:new(1), :barely_stocked(2)]
}

test "two good days don't push a steady seller down" {
  rows = short_launch(400) + run("b", 0, 103, 100)
  expect classes(rows) == "a=NEW b=AX"
  expect classified(rows).map((_, found) => found.place?.rank) == [none, 1]
}

test "the seventh day on the shelf rates a launch, under any code and however long ago" {
  code: Code = each("a", "old")
  week = each(86, 0)
  six_days = a_assessed(short_launch(400) + run(code, week, week, 0, days: 4), a_was(:new))
  expect six_days.class == :new and six_days.distances.days_until_rated == 1
  expect classes(short_launch(400) + run(code, week, week, 0, days: 5), a_was(:new)) == "a=AZ"
}

test "a launch's days aren't counted twice under two codes, and a sale counts as one" {
  expect a_assessed(short_launch(0) + run("old", 87, 87, 0, days: 5)).distances.days_until_rated
    == 2
  expect a_assessed(run("a", 80, 85, 1, days: 0)).distances.days_until_rated == 1
}

test "the seven days don't apply to a product that was rated or dead, or with no new weeks" {
  for found in [
    a_assessed(short_launch(0), a_was(:rated(:c, :erratic))),
    a_assessed(short_launch(0), policy: Policy { new_weeks: 0 }),
  ] {
    expect found.class == :rated(:c, :erratic) and found.distances.days_until_dead == 187
  }

  expect classes(short_launch(0), a_was(:dead)) == "a=DEAD"
  expect classes(short_launch(400), a_was(:dead)) == "a=AZ"
}

test "a launch that wasn't on the shelf all year keeps its class" {
  rows = run("a", 51, 51, 400, days: 2)
  expect classes(rows) == "a=UNRATED" and classes(rows, a_was(:new)) == "a=NEW"
  expect a_assessed(rows, a_was(:new)).distances == Distances {}
}
