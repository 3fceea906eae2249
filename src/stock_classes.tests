// Runs the library on two years of weeks that are numbered from 0 to 103.
import random
import ./facts { Margin, Promotion }
import ./helpers { Case, day, link }
import ./history { Sales }
import ./weeks { Days }

// The same sales in each week from `first` to `last`.
fn run(
  product: Code,
  first: Int,
  last: Int,
  units: u32,
  days: Days = 7,
  warehouse: Code = "GDL",
) -> List<Sales> {
  List.filled_by(last + 1 - first, at => Sales {
    warehouse,
    product,
    week: day(first + at),
    units,
    days_in_stock: days,
  })
}

// "old" is replaced by "a", and "a", "b" and "c" each earn a peso a unit.
fn case_of(sales: List<Sales>) -> Case {
  Case {
    product: "a",
    sales,
    margin: 1,
    other_margins: ["b", "c"].map(product => Margin { product, margin: 1 }),
    links: [link("old", "a")],
    through: day(103),
  }
}

fn Case.classes(self) -> Text {
  @classified().map((item, assessment) => "{item.product}={assessment.class}").join(" ")
}

test "each warehouse ranks its own products" {
  north = run("a", 0, 103, 80) + run("b", 0, 103, 15) + run("c", 0, 103, 5)
  south = run("a", 0, 103, 1, warehouse: "MID") + run("c", 0, 103, 9, warehouse: "MID")
  expect case_of(north + south).classes() == "a=AX b=BX c=CX a=BX c=AX"
}

test "contribution goes by margin, and not by units" {
  both = case_of(run("a", 0, 103, 100) + run("b", 0, 103, 2))
  other_margins = [Margin { product: "b", margin: 45 }]
  expect Case { ..both, margin: 0.10, other_margins }.classes() == "a=BX b=AX"
}

test "a good seller keeps its class through 40 weeks of empty shelves" {
  rows = run("a", 0, 63, 90) + run("b", 0, 103, 10)
  expect case_of(rows + run("a", 64, 103, 0, days: 0)).classes() == "a=AX b=BX"
  expect case_of(rows).classes() == "a=AX b=BX"

  // The same weeks with stock on the shelf are weeks without demand.
  expect case_of(rows + run("a", 64, 103, 0)).classes() == "a=DEAD b=AX"
}

test "a steady seller looks the same, however its shelf was emptied" (seed: u32, per_day: u8) {
  var rng = random.new(seed), rows = List<Sales>()
  daily_units = 1 + u32(per_day)
  while rows.size < 104 {
    days = if rng.below(2) == 0 { 0 } else { 1 + rng.below(7) }
    last = min(103, rows.size + rng.below(40))
    rows += run("a", rows.size, last, daily_units * u32(days), days)
  }

  found = case_of(rows).was("AX").assessed()
  demand = found.evidence.demand
  expect found.class == :rated(:a, :steady) and demand.quiet_days == 0
  expect (demand.variation else 0) == 0 and (demand.season_score else 0) == 0
  if rows[52..].any(row => row.days_in_stock > 0) {
    expect found.evidence.contribution.units == 700 * Int(daily_units)
  }
}

test "a successor is neither new nor dead, and its old code has no class" {
  rows = run("old", 0, 100, 90) + run("a", 101, 103, 90) + run("b", 0, 103, 10)
  expect case_of(rows).classes() == "a=AX b=BX"

  evidence = case_of(rows).assessed().evidence
  expect evidence.contribution == 90 and evidence.replaced_codes == ["old"]
}

test "a successor keeps its old code's class inside the margin" {
  rows = run("old", 0, 103, 19) + run("b", 0, 103, 81)
  expect case_of(rows).classes() == "a=BX b=AX"
  expect case_of(rows).was("AX", "old").classes() == "a=AX b=AX"
}

test "a launch doesn't push others down" {
  expect case_of(run("a", 100, 103, 9000) + run("b", 0, 103, 10)).classes() == "a=NEW b=AX"
}

test "a promotion doesn't make a steady product erratic" {
  rows = run("a", 0, 102, 10) + run("a", 103, 103, 500)
  promotions = [Promotion { product: "a", week: day(103) }]
  expect case_of(rows).classes() == "a=AZ"
  expect Case { ..case_of(rows), promotions }.classes() == "a=AX"
}

test "a seasonal product isn't dead between its seasons" {
  rows = run("a", 0, 7, 50) + run("a", 8, 51, 0) + run("a", 52, 59, 60) + run("a", 60, 103, 0)
  expect case_of(rows).classes() == "a=AS"
}

test "a product that's never on the shelf still has a class" {
  expect case_of(run("x", 90, 103, 0, days: 0)).classes() == "x=UNRATED"
  expect case_of([]).classes() == ""
}

test "every product that has sales but no margin is named" {
  rows = run("y", 0, 103, 1) + run("x", 0, 103, 1) + run("unsold", 0, 103, 0)
  expect case_of(rows).classes() fails MarginError.missing(["x", "y"])
}

test "a contribution that doesn't fit is refused" {
  dear = Case { ..case_of(run("a", 0, 103, 2)), margin: 90_000_000_000_000_000 }
  expect dear.classes() fails MarginError.too_large("a")
}

test "the reasons say what was measured, set aside and added" {
  promotions = [Promotion { product: "old", week: day(60) }]
  expect Case { ..case_of(run("old", 0, 100, 10)), promotions }.reasons()
    == "ranks 1, behind 0.00% of contribution; weekly demand varies by 0.00%; "
      + "1 promotion week left out of variation; judged on 343 days in stock; "
      + "off the shelf for the last 3 weeks; includes the history of old"
}

test "the reasons say when the margin holds a class" {
  expect case_of(run("a", 0, 103, 19) + run("b", 0, 103, 81)).was("AX").reasons()
    == "ranks 2, behind 81.00% of contribution; weekly demand varies by 0.00%; held by the margin"
  expect case_of(run("a", 91, 103, 5)).was("NEW").reasons()
    == "first on the shelf 13 weeks ago; held by the margin"
}

test "the reasons say what couldn't be tested" {
  expect case_of(run("a", 60, 60, 5) + run("a", 61, 103, 0)).reasons()
    == "no sale in its last 301 days on the shelf; too little history to test for a season"
  expect case_of(run("a", 0, 51, 5)).reasons() == "not on the shelf in the last 52 weeks"

  one_week = case_of(run("a", 103, 103, 5))
  expect one_week.was("AX")
    .reasons()
    .contains("too few ordinary weeks or sales to measure variation")
  expect one_week.was("AS").reasons().contains("too little history to test for a season")
}

// The last report was made before "old" was linked to "a", so it has a row for each.
fn Case.before_the_link(self, old_class: Str, own_class: Str) -> Case {
  @was(old_class, "old").was(own_class)
}

test "a link that's supplied late doesn't leave a good seller dead" {
  // The old code was only stocked in its season, and the new one is waiting for its first.
  rows = run("old", 20, 21, 500) + run("old", 72, 73, 500) + run("a", 74, 103, 0)
  expect case_of(rows).classes() == "a=AZ"
  expect case_of(rows).before_the_link("AZ", "DEAD").classes() == "a=AZ"
}

test "a link that's supplied late doesn't lose the margin" {
  rows = run("old", 0, 100, 19) + run("a", 101, 103, 19) + run("b", 0, 103, 81)
  expect case_of(rows).before_the_link("AX", "NEW").classes() == "a=AX b=AX"
}

// Its only row has two days of stock, 17 weeks ago.
fn short_launch(units: u32) -> List<Sales> { run("a", 87, 87, units, days: 2) }

test "a launch is new until it has had both its weeks and seven days on the shelf" {
  first_run = case_of(short_launch(0))
  launch = each(first_run, first_run.was("NEW"), first_run.was("UNRATED"))
  found = launch.assessed()
  expect found.class == :new and found.distances.days_until_rated == 5
  expect launch.reasons()
    == "first on the shelf 17 weeks ago; only 2 days on the shelf so far; "
      + "off the shelf for the last 16 weeks"

  young = Case { ..launch, sales: run("a", 103, 103, 0, days: 2) }.assessed()
  expect young.class == :new and young.distances.days_until_rated == 91
  expect young.reasons == [:new(1), :barely_stocked(2)]
}

test "two good days don't push a steady seller down" {
  rows = short_launch(400) + run("b", 0, 103, 100)
  expect case_of(rows).classes() == "a=NEW b=AX"
  expect case_of(rows).classified().map((_, found) => found.place?.rank) == [none, 1]
}

test "the seventh day on the shelf rates a launch, under any code and however long ago" {
  code: Code = each("a", "old")
  week = each(86, 0)
  six_days = case_of(short_launch(400) + run(code, week, week, 0, days: 4)).was("NEW").assessed()
  expect six_days.class == :new and six_days.distances.days_until_rated == 1
  expect case_of(short_launch(400) + run(code, week, week, 0, days: 5)).was("NEW").classes()
    == "a=AZ"
}

test "a launch's days aren't counted twice under two codes, and a sale counts as one" {
  shared_week = case_of(short_launch(0) + run("old", 87, 87, 0, days: 5))
  expect shared_week.assessed().distances.days_until_rated == 2
  expect case_of(run("a", 80, 85, 1, days: 0)).assessed().distances.days_until_rated == 1
}

test "the seven days don't apply to a product that was rated or dead, or with no new weeks" {
  for found in [
    case_of(short_launch(0)).was("CZ").assessed(),
    Case { ..case_of(short_launch(0)), policy: Policy { new_weeks: 0 } }.assessed(),
  ] {
    expect found.class == :rated(:c, :erratic) and found.distances.days_until_dead == 187
  }

  expect case_of(short_launch(0)).was("DEAD").classes() == "a=DEAD"
  expect case_of(short_launch(400)).was("DEAD").classes() == "a=AZ"
}

test "a launch that wasn't on the shelf all year keeps its class" {
  rows = run("a", 51, 51, 400, days: 2)
  expect case_of(rows).classes() == "a=UNRATED" and case_of(rows).was("NEW").classes() == "a=NEW"
  expect case_of(rows).was("NEW").assessed().distances == Distances {}
}
