// Compares the library with a slow model on made-up histories. The model works on the raw rows.
import random
import time
import ./classes { Class, Importance, Pattern }
import ./facts { EarlierClass, Facts, Margin, Promotion }
import ./history { History, Item, Sales }
import ./ranking { Pesos }
import ./stock_classes { Assessment, classify }
import ./successors { Code, Replacement, Successors }

const last_week = 103
const warehouses: List<Code> = ["GDL", "MTY"]
const codes: List<Code> = ["oldest", "old", "a", "b", "c", "d"]

const links: List<Replacement> = [
  Replacement { old_code: "old", new_code: "a" },
  Replacement { old_code: "oldest", new_code: "old" },
]

fn successor_of(code: Code) -> Code {
  if code.starts_with("old") { "a" } else { code }
}

fn day(week: Int) -> time.Date { time.Date.from_day_number(20_000 + 7 * week) }

data Row { warehouse: Code, code: Code, week: Int, units: Int, days: Int }
data World { rows: List<Row>, centavos: Map<Code, Int>, promoted_weeks: List<Int> }

// Each code starts, stops selling and runs out at its own times, and may have a season.
fn make_world(seed: u32) -> World {
  var rng = random.new(seed), rows = List<Row>()
  for warehouse in warehouses {
    for code in codes {
      first = max(0, rng.below(200) - 95)
      last_sale = rng.below(200)
      runs_out = rng.below(300)
      level = 1 + rng.below(20)
      is_seasonal = rng.below(4) == 0
      for week in first..=last_week + 1 {
        days = if week >= runs_out { 0 } else { min(7, rng.below(30)) }
        sells = week <= last_sale and week < runs_out and (not is_seasonal or week % 52 < 8)
        units = if sells { rng.below(1 + level * max(days, 1)) } else { 0 }
        rows.push(Row { warehouse, code, week, units, days })
      }
    }
  }

  var centavos = Map<Code, Int>()
  for code in codes { centavos[code] = rng.below(1000) - 50 }
  World { rows, centavos, promoted_weeks: [rng.below(104), 52 + rng.below(52)] }
}

fn classified(world: World, previous: List<EarlierClass> = []) -> Map<Item, Assessment> {
  var history = History(day(last_week), Successors(links))
  for row in world.rows {
    history.add(Sales {
      warehouse: row.warehouse,
      product: row.code,
      week: day(row.week),
      units: u32(row.units),
      days_in_stock: row.days,
    })
  }

  margins = world.centavos.map((product, amount) => Margin { product, margin: Pesos.units(amount) })
  promotions = world.promoted_weeks.map(week => Promotion { product: "old", week: day(week) })
  classify(history, Facts { margins, promotions, previous })
}

// The model. These are the weeks when an item was on the shelf, under any of its codes.
fn shelf_weeks(world: World, item: Item) -> List<Row> {
  own = world.rows.filter(
    row => row.warehouse == item.warehouse and successor_of(row.code) == item.product
  )
  var weeks = List<Row>()
  for week in 0..=last_week {
    rows = own.filter(row => row.week == week)
    units = rows.sum(row => row.units)
    days = rows.map(row => if row.units > 0 { max(row.days, 1) } else { row.days }).max() else 0
    if days > 0 {
      weeks.push(Row { warehouse: item.warehouse, code: item.product, week, units, days })
    }
  }

  weeks
}

fn last_year(weeks: [Row]) -> List<Row> { weeks.filter(row => row.week >= 52) }

fn weekly_centavos(world: World, item: Item) -> Int {
  year = last_year(shelf_weeks(world, item))
  if year.is_empty() { return 0 }
  earned = F64(7 * world.centavos[item.product] * year.sum(row => row.units))
  (earned / F64(year.sum(row => row.days))).round().to_int() else panic("it's small")
}

// Spreads each week's sales over its days, and takes the variation of the days.
fn model_variation(weeks: [Row]) -> F64? {
  if weeks.size < 4 or weeks.all(row => row.units == 0) { return none }
  days = weeks.flat_map(row => List.filled(row.days, F64(row.units) / F64(row.days)))
  mean = days.sum() / F64(days.size)
  100.0 * (days.sum(sold => (sold - mean) * (sold - mean)) / F64(days.size)).sqrt() / mean
}

// Returns the class of an item that isn't ranked.
fn unranked_class(weeks: [Row], is_seasonal: Bool) -> Class? {
  if last_year(weeks).is_empty() { return :unrated }
  if last_week - weeks[0].week < 12 { return :new }

  last_sale = weeks.last_where(row => row.units > 0)?.week else -1
  quiet_days = weeks.filter(row => row.week > last_sale).sum(row => row.days)
  if quiet_days >= if is_seasonal { 385 } else { 182 } { :dead } else { none }
}

// The season score is taken from the library, and has its own tests.
fn is_seasonal(assessment: Assessment) -> Bool {
  assessment.evidence.demand.season_score is some(score) and score >= 70
}

test "the classes and measures match the model" (seed: u32) {
  world = make_world(seed)
  found = classified(world)
  stocked = world.rows
    .filter(row => row.week <= last_week)
    .map(row => Item { warehouse: row.warehouse, product: successor_of(row.code) })
  expect Set.of(found.keys()) == Set.of(stocked)

  var earnings = Map<Item, Int>()
  for item, assessment in found {
    expect assessment.evidence.contribution.units == weekly_centavos(world, item)
    if unranked_class(shelf_weeks(world, item), is_seasonal(assessment)) is some(class) {
      expect assessment.class == class and assessment.place is none
    } else {
      earnings[item] = weekly_centavos(world, item)
    }
  }

  for item, own in earnings {
    rivals = earnings.filter_map(
      (other, amount) => if other.warehouse == item.warehouse and amount > 0 {
        amount
      } else {
        none
      }
    )
    ahead = 100 * rivals.filter(amount => amount > own).sum()
    importance: Importance = if ahead < 80 * rivals.sum() {
      :a
    } else if ahead < 95 * rivals.sum() {
      :b
    } else {
      :c
    }

    ordinary = last_year(shelf_weeks(world, item))
      .filter(row => item.product != "a" or not world.promoted_weeks.has(row.week))
    variation = found[item].evidence.demand.variation
    if model_variation(ordinary) is some(exact) {
      // It's reported to the nearest hundredth.
      expect variation is some(rounded) and (F64(rounded.units) - 100.0 * exact).abs() < 0.500001
    } else {
      expect variation is none
    }

    pattern: Pattern = match variation {
      _ if is_seasonal(found[item]) => :seasonal
      some(percent) if percent < 50 => :steady
      some(percent) if percent < 100 => :variable
      else => :erratic
    }

    expect found[item].class == :rated(importance, pattern)
  }
}

test "neither the order of the rows nor the empty weeks make a difference" (seed: u32) {
  world = make_world(seed)
  var rows = world.rows.filter(row => row.units > 0 or row.days > 0), rng = random.new(seed)
  rng.shuffle(edit rows)

  found = classified(world)
  for item, assessment in classified(World { ..world, rows }) {
    expect assessment.class == found[item].class and assessment.place == found[item].place
    expect assessment.evidence.demand == found[item].evidence.demand
  }
}

fn classes_of(assessments: Map<Item, Assessment>) -> List<EarlierClass> {
  assessments.map((item, assessment) => EarlierClass {
    warehouse: item.warehouse,
    product: item.product,
    class: assessment.class,
  })
}

test "a second run on the same data changes no class" (earlier_seed: u32, seed: u32) {
  world = make_world(seed)
  first = classes_of(classified(world, classes_of(classified(make_world(earlier_seed)))))
  expect classes_of(classified(world, first)) == first
}

test "the made-up histories reach every kind of class" {
  var seen = Set<Class>()
  for seed in 0..100 {
    seen.extend(classes_of(classified(make_world(u32(seed)))).map(row => row.class))
  }

  expect seen.size == 15
}
