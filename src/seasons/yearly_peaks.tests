// Goods whose peak comes back each year aren't dead while it's due, whatever their season score.
import random
import ./products {
  Product, SeasonShape, Year, easter_weeks, holy_weeks, last_run, palma, week, weeks_between,
}
import /src/classes { Class }
import /src/ranking { Pesos }

// The shelf may also be empty for any one stretch of up to two years, apart from the peaks.
test "Holy Week goods are never dead, in any years, through noise and empty weeks" (
  first: Year,
  seed: u32,
) {
  set_time_limit(120s)
  var rng = random.new(seed)
  easters = easter_weeks(first, 5)
  units =
    List.filled_by(easters[4], at => if easters.has(at) or easters.has(at + 1) { 500 } else { 0 })
  var product = Product { units }.roughened(edit rng)
  emptied = max(0, rng.below(200) - 50)
  for at in emptied..emptied + rng.below(104) {
    if units.get(at) == 0 { product.empty.push(at) }
  }

  expect product.weekly_classes(easters[1], easters[4] - 1).find("DEAD") == none
  for through in easters[1]..easters[4] by 3 {
    expect (through, product.class(through)) != (through, "DEAD")
  }
}

// Its shelf was empty from its first season to its second, so there's too little to score.
const restocked = Product {
  ..palma(holy_weeks[..4]),
  empty: List.filled_by(holy_weeks[2] - holy_weeks[1] - 1, at => holy_weeks[1] + 1 + at),
}

test "Holy Week goods that weren't stocked between their first two seasons aren't dead" {
  found = restocked.assessed(holy_weeks[3] + 30)
  expect found.class == :rated(:a, :erratic) and found.evidence.demand.season_score is none
  expect found.distances.days_until_dead == 7 * 26 and found.reasons.has(:may_be_seasonal)
}

test "a season that can't be scored still ends, and needs a peak that came back" {
  expect restocked.class(holy_weeks[3] + 54) == "CZ"
    and restocked.class(holy_weeks[3] + 55) == "DEAD"
  expect Product { ..restocked, units: palma(holy_weeks[2..4]).units }.class(holy_weeks[3] + 26)
    == "DEAD"

  // A steady seller has no peak, though it sold a year before too.
  steady = Product { units: List.filled(70, 50) }.assessed(69)
  expect steady.evidence.demand.season_score is none and steady.distances.days_until_dead == 189
}

// The weeks in which it's DEAD, in weekly runs from its second Easter.
fn Product.dead_weeks(self) -> List<Int> {
  classes = @weekly_classes(holy_weeks[3], last_run)
  List
    .filled_by(classes.size, at => holy_weeks[3] + at)
    .filter(through => classes[through - holy_weeks[3]] == "DEAD")
}

test "Holy Week goods aren't dead because of one large order" {
  var product = palma()
  product.units[week(each("2024-12-02", "2025-05-26"))] = 1500
  expect product.dead_weeks() == []
}

test "Holy Week goods aren't dead because one Easter was ten times as good" {
  var product = palma()
  for at in holy_weeks[4..6] { product.units[at] = 5000 }
  expect product.dead_weeks() == []
}

test "Holy Week goods aren't dead because they sold out on the first day" {
  product = Product {
    ..palma(),
    part_days: Map.of_pairs([(holy_weeks[4], 1)]),
    empty: [holy_weeks[5]],
  }

  expect product.dead_weeks() == []
}

test "goods for both Easter and Christmas aren't dead before they can be scored" {
  cod = palma(holy_weeks + [50, 51, 102, 103, 154, 155, 206, 207])
  expect Product { ..cod, empty: List.filled_by(28, at => 16 + at) }.dead_weeks() == []
}

// Its rows go on into May 2027, with no sale at that Easter.
fn palma_from(first: Str, other_units: Int) -> Product {
  var units = palma().units + List.filled(20, 0)
  for text in ["2025-07-07", "2025-11-17"] { units[week(text)] = other_units }
  Product { units, missing: List.filled_by(week(first), at => at) }
}

fn Product.expect_rated_until_overdue(self, contribution: Pesos) {
  found = @assessed(last_run, each(Class.unrated, :dead))
  expect found.class is :rated(_, _) and found.evidence.contribution == contribution

  classes = @weekly_classes(week("2026-04-05"), week("2027-03-28"))
  expect classes.filter(class => Class.read(class)?.pattern() is none) == []
  expect @class(week("2027-05-02")) == "DEAD"
}

test "Holy Week goods aren't dead because of two other orders" {
  palma_from("2024-01-01", 1000).expect_rated_until_overdue(192.31)
}

// A day's sales are a seventh of 21.
test "Holy Week goods aren't dead because of two stray sales on an empty shelf" {
  stocked = palma_from("2025-04-07", 21)
  between = weeks_between("2025-04-21", "2026-03-16")
  Product {
    ..stocked,
    missing: stocked.missing + between.filter(at => stocked.units[at] == 0),
    part_days: Map.of(between, at => (at, 1)),
  }.expect_rated_until_overdue(243.90)
}

test "a flat seller whose first weeks come round again has no yearly peak" {
  selling = weeks_between("2025-01-06", "2026-06-01")
  arroz = Product {
    units: List.filled_by(last_run + 1, at => if selling.has(at) { 100 } else { 0 }),
    missing: List.filled_by(selling[0], at => at),
  }

  expect arroz.class(last_run) == "DEAD"
}

// A run of sales that has nothing to do with Easter, such as a large order or Christmas.
data Burst {
  weeks_after: Int where 1 <= it <= 40,
  width: Int where 1 <= it <= 8,
  units: u16,
  is_promoted: Bool,
}

// One Holy Week, and what else was sold in the year before it.
data Easter {
  units: Int where 100 <= it <= 10_000,
  days_in_stock: Int where 1 <= it <= 7,
  is_promoted: Bool,
  burst: Burst?,
}

// Its history ends just before one more Easter, and has a stray sale in one week in twenty.
fn easter_goods(weeks: [Int], easters: [Easter], edit rng: random.Rng) -> Product {
  var product = Product { units: List.filled_by(weeks[easters.size], _ => Int(rng.below(20) == 0)) }
  for year, easter in easters {
    for at in weeks[year] - 1..=weeks[year] {
      product.units[at] = easter.units
      product.part_days[at] = easter.days_in_stock
      if easter.is_promoted { product.promoted.push(at) }
    }

    burst = easter.burst else continue
    first = weeks[year] - 2 - burst.weeks_after - burst.width
    for at in max(0, first + 1)..first + 1 + burst.width {
      product.units[at] = Int(burst.units)
      if burst.is_promoted { product.promoted.push(at) }
    }
  }

  product
}

test "goods that sell well every Easter are never dead, whatever their season score" (
  first: Year,
  easters: [Easter; 4],
  seed: u32,
) {
  set_time_limit(120s)
  var rng = random.new(seed)
  weeks = easter_weeks(first, 5)
  product = easter_goods(weeks, easters, edit rng)
  expect product.weekly_classes(weeks[1], weeks[4] - 1).find("DEAD") == none
}

// The last report may be of any age, so it may say anything. The rows may stop after any Easter.
test "goods that sold well at two Easters aren't dead, however seldom the report is run" (
  first: Year,
  easters: [Easter; 4],
  previous: Class,
  seed: u32,
) {
  set_time_limit(120s)
  var rng = random.new(seed)
  weeks = easter_weeks(first, 5)
  stocked = easter_goods(weeks, easters, edit rng)
  easter = weeks[1 + rng.below(3)]
  sold_out = Product { ..stocked, units: stocked.units[..=easter] }

  // The wait is 55 weeks, and the margin takes one.
  for through in easter..easter + 54 {
    for product in [stocked, sold_out] {
      expect (through, product.class(through, :dead)) != (through, "DEAD")
      expect (through, product.class(through, previous)) != (through, "DEAD")
    }
  }
}

// It sells well at the middle two of four Easters, and in up to two other weeks of each year. Its
// rows start at any time up to the first of those, and from none to all of its unsold weeks are
// empty.
fn seldom_ordered(easters: [Int], edit rng: random.Rng) -> Product {
  var product = Product {
    units: List.filled(easters[3], 0),
    missing: List.filled_by(rng.below(easters[1]), at => at),
  }

  for year in 0..3 {
    for _ in 0..min(2, rng.below(6)) {
      at = easters[year] + 1 + rng.below(easters[year + 1] - easters[year] - 1)
      product.units[at] = 7 << rng.below(20)
    }
  }

  for easter in easters[1..3] {
    for at in easter - rng.below(2)..=easter { product.units[at] = 100 + rng.below(10_000) }
  }

  empty_quarters = rng.below(5)
  for at in 0..easters[3] {
    is_empty = product.units[at] == 0 and rng.below(4) < empty_quarters
    product.part_days[at] = if is_empty { 0 } else { min(7, 1 + rng.below(14)) }
  }

  product
}

// A product that was DEAD is the hardest to keep alive, as it has the margin to clear.
test "two other selling weeks a year never spoil Easter, whatever their size, dates or days" (
  first: Year,
  seed: u32,
) {
  set_time_limit(120s)
  var rng = random.new(seed)
  easters = easter_weeks(first, 4)
  for _ in 0..10 {
    product = seldom_ordered(easters, edit rng)
    for through in [easters[2] + rng.below(49), easters[3] - 2] {
      found = product.assessed(through, :dead)
      expect (through, found.class) != (through, :dead)
      expect found.evidence.demand.waits.yearly_peak > found.evidence.demand.quiet_days
    }
  }
}

test "Holy Week goods aren't dead because their shelf was empty one Easter" {
  product = Product { ..palma(), empty: holy_weeks[4..6] }
  expect product.dead_weeks() == []
  expect product.assessed(holy_weeks[5] + 10).reasons.has(:missed_season)
  expect not product.assessed(holy_weeks[7] + 10).reasons.has(:missed_season)
}

// The shelf is empty for a season, and for some weeks on each side.
data Shortage { weeks_before: Int where 0 <= it <= 8, weeks_after: Int where 0 <= it <= 8 }

fn Shortage.weeks(self, first: Int, last: Int) -> List<Int> {
  List.filled_by(@weeks_before + last + 1 - first + @weeks_after, at => first - @weeks_before + at)
}

// It's only run from the second Easter that had stock, as one season doesn't show that it's yearly.
test "goods that sell well at every Easter with stock are never dead" (
  first: Year,
  easters: [Easter; 4],
  shortages: [Shortage?; 3],
  seed: u32,
) {
  set_time_limit(120s)
  var rng = random.new(seed)
  weeks = easter_weeks(first, 5)
  var product = easter_goods(weeks, easters, edit rng), stocked = List<Int>()
  for at, easter in weeks[1..4] {
    if shortages[at] is some(shortage) {
      product.empty += shortage.weeks(easter - 1, easter)
    } else {
      stocked.push(easter)
    }
  }

  second = stocked.first() else return
  expect product.weekly_classes(second, weeks[4] - 1).find("DEAD") == none
}

// Each run has only the last 114 weeks, so the peaks that showed the season drop out of it.
test "a season that was out of stock has another year, and no more" (
  drawn: SeasonShape,
  shortage: Shortage,
) {
  set_time_limit(120s)
  season = SeasonShape { ..drawn, usual: none }
  last_sale = season.start(2) + season.width - 1
  missed = shortage.weeks(season.start(3), season.start(3) + season.width - 1)
  units = season.product().units + List.filled(20, 0)
  var previous: Class = :unrated
  for through in last_sale..season.start(3) + 55 {
    forgotten = List.filled_by(max(0, through + 1 - 114), at => at)
    previous = Product { units, empty: forgotten + missed }.assessed(through, previous).class
    expect (through, previous) != (through, :dead)
  }

  expect Product { units, empty: missed }.class(missed[missed.size - 1] + 56, previous) == "DEAD"
}

// Its rows begin in 2025, and its second Easter is so much better that it doesn't score as a
// season.
fn growing_palma(first_easter: Int = 20) -> Product {
  var units = palma(holy_weeks[6..]).units + List.filled(20, 0)
  for at in holy_weeks[4..6] { units[at] = first_easter }
  Product { units, missing: List.filled_by(week("2025-01-06"), at => at) }
}

test "goods that were dead before their second Easter are revived by it, a year later" {
  expect growing_palma().class(week("2026-01-04")) == "DEAD"

  found = growing_palma().assessed(last_run, each(Class.dead, Class.unrated))
  expect found.class == :rated(:a, :erratic) and found.distances.days_until_dead == 119
}

test "a yearly peak revives a product until the margin at the end of its wait" {
  revived = growing_palma().assessed(week("2027-04-11"), :dead)
  expect revived.evidence.demand.quiet_days == 371
  expect revived.class == :rated(:c, :erratic) and revived.distances.days_until_dead == 21

  held = growing_palma().assessed(week("2027-04-18"), :dead)
  expect held.evidence.demand.quiet_days == 378
  expect held.class == :dead and held.reasons.has(:held_by_margin)
}

test "a single peak doesn't revive a product" {
  expect growing_palma(first_easter: 0).class(last_run, :dead) == "DEAD"
}

test "goods that haven't been stocked since their second Easter don't stay dead" {
  sold_out = Product { ..growing_palma(), units: growing_palma().units[..=holy_weeks[7]] }
  previous = each(Class.dead, Class.unrated)
  expect sold_out.class(holy_weeks[7] + 52, previous) == "UNRATED"
  expect sold_out.class(holy_weeks[7] + 51, previous) == "AZ"
  expect sold_out.assessed(holy_weeks[7] + 52, :dead).reasons
    == [:absent_all_year, :may_be_seasonal]
}

// README.md gives this limit. With no weeks before them, its last steady sales look like a peak.
test "dropping old weeks can revive a product with no new sale" {
  product = Product { units: List.filled(60, 50) + List.filled(51, 0) + [2] + List.filled(30, 0) }
  expect product.class(141, :dead) == "DEAD"
  expect Product { ..product, missing: List.filled_by(50, at => at) }.class(141, :dead) == "AZ"
}

test "one missing row gives seasonal goods that have stopped another year" {
  seasons = ["2023-11-13", "2024-11-11"].flat_map(text => List.filled_by(6, at => week(text) + at))
  through = week("2026-03-01")
  pino = Product { units: List.filled_by(through + 1, at => if seasons.has(at) { 200 } else { 0 }) }
  expect pino.class(through) == "DEAD"

  found = Product { ..pino, missing: [week("2025-12-01")] }.assessed(through)
  expect found.class == :rated(:c, :seasonal) and found.distances.days_until_dead == 308
}
