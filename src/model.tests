// Compares the library with a slow model on made-up histories. The model works on the raw rows.
import random
import time
import ./calendar { Delisting, Season }
import ./classes { Class, Importance, Pattern, Percent, Policy, Share, Variation, all_classes }
import ./facts { EarlierClass, Facts, Margin, Promotion }
import ./history { History, Item, Sales }
import ./peaks { Waits }
import ./ranking { Pesos, Place }
import ./season_model { StockedWeek, model_score, model_waits }
import ./stock_classes { Assessment, classify }
import ./successors { Code, Replacement, Successors }
import ./weeks { week_of }

const last_week = 155
const warehouses: List<Code> = ["GDL", "MTY"]
const codes: List<Code> = ["oldest", "old", "a", "b", "c", "d"]

const links: List<Replacement> = [
  Replacement { old_code: "old", new_code: "a" },
  Replacement { old_code: "oldest", new_code: "old" },
]

fn successor_of(code: Code) -> Code {
  if code.starts_with("old") { "a" } else { code }
}

fn day(week: Int) -> time.Date { time.Date.from_day_number(20_000 + 7 * week) }

data Row { warehouse: Code, code: Code, week: Int, units: Int, days: Int }

// A season's weeks, or in `first`, a delisting's.
data Entry { code: Code, warehouse: Code?, first: Int, last: Int }

data World {
  rows: List<Row>,
  centavos: Map<Code, Int>,
  promoted_weeks: List<Int>,
  seasons: List<Entry> = [],
  delistings: List<Entry> = [],
}

// Each code starts, stops selling and runs out at its own times, and may have a season.
fn make_world(seed: u32) -> World {
  var rng = random.new(seed), rows = List<Row>()
  for warehouse in warehouses {
    for code in codes {
      first = max(0, rng.below(300) - 143)
      last_sale = rng.below(300)
      runs_out = rng.below(450)
      level = 1 + rng.below(20)
      is_seasonal = rng.below(4) == 0
      for week in first..=last_week + 1 {
        days = if week >= runs_out { 0 } else { min(7, rng.below(30)) }
        sells = week <= last_sale and week < runs_out and (not is_seasonal or week % 52 < 8)
        units = if sells { rng.below(1 + level * max(days, 1)) } else { 0 }
        rows.push(Row { warehouse, code, week, units, days })
      }
    }
  }

  var centavos = Map<Code, Int>()
  for code in codes { centavos[code] = rng.below(1000) - 50 }

  // A year may have most or all of its season promoted, as well as a stray week.
  var promoted_weeks = List<Int>()
  for year in 0..3 {
    promoted_weeks.push(52 * year + rng.below(52))
    if rng.below(3) == 0 {
      promoted_weeks += List.filled_by(6 + rng.below(3), at => 52 * year + at)
    }
  }

  World { rows, centavos, promoted_weeks }
}

// All that a caller gives the library, apart from the policy.
data Inputs { links: List<Replacement>, sales: List<Sales>, facts: Facts }

fn inputs_of(world: World, previous: List<EarlierClass>) -> Inputs {
  sales = world.rows.map(row => Sales {
    warehouse: row.warehouse,
    product: row.code,
    week: day(row.week),
    units: row.units,
    days_in_stock: row.days,
  })

  margins = world.centavos.map((product, amount) => Margin { product, margin: Pesos.units(amount) })
  promotions = world.promoted_weeks.map(week => Promotion { product: "old", week: day(week) })
  seasons = world.seasons.map(row => Season {
    product: row.code,
    from: day(row.first),
    to: day(row.last),
    warehouse: row.warehouse,
  })

  delistings = world.delistings.map(row => Delisting {
    product: row.code,
    week: day(row.first),
    warehouse: row.warehouse,
  })

  Inputs { links, sales, facts: Facts { margins, promotions, previous, seasons, delistings } }
}

fn Inputs.classified(self, policy: Policy = Policy {}) -> Map<Item, Assessment> {
  var history = History(day(last_week), Successors(@links))
  for sales in @sales { history.add(sales) }
  classify(history, @facts, policy)
}

fn classified(
  world: World,
  previous: List<EarlierClass> = [],
  policy: Policy = Policy {},
) -> Map<Item, Assessment> {
  inputs_of(world, previous).classified(policy)
}

// The model. These are an item's rows, under any of its codes.
fn rows_of(world: World, item: Item) -> List<Row> {
  world.rows.filter(
    row => row.warehouse == item.warehouse and successor_of(row.code) == item.product
  )
}

// The weeks when it was on the shelf. Any positive row is a sale, whatever came back.
fn shelf_weeks(world: World, item: Item) -> List<StockedWeek> {
  own = rows_of(world, item)
  var weeks = List<StockedWeek>(), has_taken_over = false
  for week in 0..=last_week {
    rows = own.filter(row => row.week == week)
    if rows.any(row => row.code == item.product and row.units > 0) { has_taken_over = true }
    units = max(0, rows.sum(row => row.units))
    has_sale = rows.any(row => row.units > 0)
    in_stock = rows.filter(row => row.code == item.product or row.units > 0 or not has_taken_over)
    days = in_stock.map(row => max(row.days, Int(row.units > 0))).max() else 0
    if days > 0 { weeks.push(StockedWeek { week, units, days, has_sale }) }
  }

  weeks
}

fn last_year(weeks: [StockedWeek]) -> List<StockedWeek> {
  weeks.filter(row => row.week > last_week - 52)
}

// A contribution, and the total of the negative rows that count toward it.
data Earnings { centavos: Int = 0, returned: Int = 0 }

// The rows come to `units` over `divisor` a week.
fn earnings(rows: [Row], units: Int, divisor: Int, margin: Int) -> Earnings {
  returned = -rows.filter(row => row.units < 0).sum(row => row.units)
  if units <= 0 { return Earnings { returned } }
  centavos = (F64(units * margin) / F64(divisor)).round().to_int() else panic("it's small")
  Earnings { centavos, returned }
}

fn weekly_earnings(world: World, item: Item, weeks: [StockedWeek]) -> Earnings {
  rows = rows_of(world, item).filter(row => last_week - 52 < row.week <= last_week)
  days = last_year(weeks).sum(row => row.days)
  earnings(rows, 7 * rows.sum(row => row.units), days, world.centavos[item.product])
}

fn entries_for(entries: [Entry], code: Code, warehouse: Code) -> List<Entry> {
  own = entries.filter(row => row.code == code and row.warehouse == warehouse)
  if own.is_empty() {
    entries.filter(row => row.code == code and row.warehouse is none)
  } else {
    own
  }
}

fn is_delisted(world: World, item: Item) -> Bool {
  entries_for(world.delistings, item.product, item.warehouse).any(row => row.first <= last_week)
}

// Lists the weeks of each season, or no seasons if they don't apply.
fn model_seasons(world: World, item: Item) -> List<List<Int>> {
  entries = codes
    .filter(code => successor_of(code) == item.product)
    .flat_map(code => entries_for(world.seasons, code, item.warehouse))
  var seasons = List<List<Int>>()
  for week in -100..400 {
    if not entries.any(row => row.first <= week <= row.last) { continue }
    if not seasons.any(season => season.has(week - 1)) { seasons.push([]) }
    seasons[seasons.size - 1].push(week)
  }

  if seasons.any(season => end_of(season) + 55 >= last_week) { seasons } else { [] }
}

fn end_of(season: [Int]) -> Int { season[season.size - 1] }

// Returns the contribution by the calendar, if there's a counted season.
fn season_earnings(world: World, item: Item, weeks: [StockedWeek]) -> Earnings? {
  seasons = model_seasons(world, item)
  stocked = seasons.filter(season => {
    rows = weeks.filter(row => season.has(row.week))
    rows.any(row => row.has_sale) or rows.sum(row => row.days) >= 7
  })

  finished = stocked.filter(season => end_of(season) <= last_week)
  running = stocked.filter(season => season.has(last_week))
  end = end_of(try (finished.last() else running.last()))

  left_out = seasons.filter(season => end - end_of(season) >= 49).flat_map(season => copy season)
  year = List.filled_by(52, ago => end - ago).filter(week => not left_out.has(week))
  season_weeks = year.filter(week => seasons.any(season => season.has(week)))
  rows = rows_of(world, item).filter(row => year.has(row.week) and row.week <= last_week)
  in_season = rows.filter(row => season_weeks.has(row.week))
  others = rows.filter(row => not season_weeks.has(row.week))

  // Units are counted in parts of one, so that a half centavo is seen exactly.
  parts = weeks.filter(row => season_weeks.has(row.week)).sum(row => row.days)
  units =
    7 * season_weeks.size * in_season.sum(row => row.units) + parts * others.sum(row => row.units)
  earnings(rows, units, 52 * parts, world.centavos[item.product])
}

// Spreads each week's sales over its days, and takes the variation of the days.
fn model_variation(weeks: [StockedWeek]) -> F64? {
  if weeks.size < 4 or weeks.all(row => row.units == 0) { return none }
  days = weeks.flat_map(row => List.filled(row.days, F64(row.units) / F64(row.days)))
  mean = days.sum() / F64(days.size)
  100.0 * (days.sum(sold => (sold - mean) * (sold - mean)) / F64(days.size)).sqrt() / mean
}

const best_first: List<Text> =
  "AX AY AZ AS BX BY BZ BS CX CY CZ CS NEW DEAD UNRATED DELISTED".words().map(word => "{word}")

fn model_previous(report: [EarlierClass], item: Item) -> Class? {
  rows = report.filter(
    row => row.warehouse == item.warehouse and successor_of(row.product) == item.product
  )
  rated = rows.filter(row => row.class is :rated(_, _))
  known = if rated.is_empty() { rows.filter(row => row.class is :new | :dead) } else { rated }
  own = known.first_where(row => row.product == item.product)
  if own is some(row) { return row.class }

  // DELISTED is only shown for the product's own row, when there's nothing to inherit.
  best = try rows.min_by(row => best_first.find("{row.class}") else panic("that's a class"))
  is_inherited = rows.any(row => row.product != item.product)
  if best.class == :delisted and is_inherited { :unrated } else { best.class }
}

// A product that was on one side of a boundary has to go past it by the margin to change sides.
fn is_past(value: Int, boundary: Int, margin: Int, was_past: Bool?) -> Bool {
  was = was_past else return value >= boundary
  if was { boundary - value <= margin } else { value - boundary >= margin }
}

// Counts how many of two boundaries a percentage is past, given how many it was past before.
fn boundaries_past(value: Int, lower: Percent, upper: Percent, policy: Policy, was: Int?) -> Int {
  Int(is_past(value, lower.units, policy.margin.units, was.map(count => count >= 1)))
    + Int(is_past(value, upper.units, policy.margin.units, was.map(count => count >= 2)))
}

fn is_seasonal(score: Percent?, previous: Class, policy: Policy) -> Bool {
  was: Bool? = if previous is :new | :unrated { none } else { "{previous}".ends_with("S") }
  known = score else return was == true
  is_past(known.units, policy.season_score.units, policy.margin.units, was)
}

// Returns the class of an item that isn't ranked.
fn unranked_class(
  weeks: [StockedWeek],
  has_counted_season: Bool,
  season_wait_days: Int,
  peak_wait_days: Int,
  previous: Class,
  policy: Policy,
) -> Class? {
  last_sale = weeks.last_where(row => row.has_sale)?.week else -1
  quiet_days = weeks.filter(row => row.week > last_sale).sum(row => row.days)
  if last_year(weeks).is_empty() and not has_counted_season {
    is_peak_due = quiet_days + 7 * Int(policy.margin_weeks) < peak_wait_days
    return if previous == :dead and is_peak_due { :unrated } else { previous }
  }

  age = last_week + 1 - weeks[0].week
  if previous == :unrated and age < policy.new_weeks { return :new }
  if previous == :new and age < Int(policy.new_weeks) + policy.margin_weeks { return :new }
  if previous is :new | :unrated and policy.new_weeks != 0 and weeks.sum(row => row.days) < 7 {
    return :new
  }

  if previous == :dead and last_sale == -1 { return :dead }

  allowed_days = max(7 * Int(policy.dead_weeks), max(season_wait_days, peak_wait_days))
  was_dead: Bool? = if previous == :unrated { none } else { previous == :dead }
  if is_past(quiet_days, allowed_days, 7 * Int(policy.margin_weeks), was_dead) {
    :dead
  } else {
    none
  }
}

fn model_steadiness(variation: Percent?, previous: Class, policy: Policy) -> Pattern {
  patterns = [Pattern.steady, :variable, :erratic]
  was = patterns.find_where(pattern => previous.pattern() == pattern)
  known = variation else return patterns[was else 2]
  patterns[boundaries_past(known.units, policy.x_variation, policy.y_variation, policy, was)]
}

// Returns the variation that was reported, if it's the model's to the nearest hundredth.
fn checked_variation(
  world: World,
  item: Item,
  weeks: [StockedWeek],
  found: Assessment,
) -> Percent? {
  ordinary = last_year(weeks).filter(row => not promoted_weeks(world, item).has(row.week))
  variation = found.evidence.demand.variation
  if model_variation(ordinary) is some(exact) {
    expect variation is some(rounded) and (F64(rounded.units) - 100.0 * exact).abs() < 0.500001
  } else {
    expect variation is none
  }

  variation
}

fn promoted_weeks(world: World, item: Item) -> List<Int> {
  if item.product == "a" { world.promoted_weeks } else { [] }
}

// A product that's ranked, with all that's known of it before it's compared with the others.
data Contender { centavos: Int, previous: Class, pattern: Pattern }

fn compare_with_model(world: World, report: List<EarlierClass>, policy: Policy) {
  found = classified(world, report, policy)
  stocked = world.rows
    .filter(row => row.week <= last_week)
    .map(row => Item { warehouse: row.warehouse, product: successor_of(row.code) })
  expect Set.of(found.keys()) == Set.of(stocked)

  var contenders = Map<Item, Contender>()
  for item, assessment in found {
    weeks = shelf_weeks(world, item)
    by_season = season_earnings(world, item, weeks)
    Earnings { centavos, returned } = if is_delisted(world, item) {
      Earnings {}
    } else {
      by_season else weekly_earnings(world, item, weeks)
    }

    expect assessment.evidence.contribution.units == centavos
    expect assessment.reasons.filter(reason => reason is :returned(_))
      == if returned > 0 { [:returned(returned)] } else { [] }
    expect assessment.evidence.previous == model_previous(report, item)

    supplied = model_previous(report, item) else :unrated
    previous = if supplied == :delisted { Class.unrated } else { supplied }
    variation = checked_variation(world, item, weeks, assessment)

    score = model_score(weeks, promoted_weeks(world, item), last_week)
    expect assessment.evidence.demand.season_score == score
    (any_peak, yearly_peak) = model_waits(weeks, last_week)
    expect assessment.evidence.demand.waits == Waits { any_peak, yearly_peak }

    seasonal = not model_seasons(world, item).is_empty() or is_seasonal(score, previous, policy)
    season_wait = if seasonal { max(7 * 55, any_peak) } else { 0 }
    unranked =
      unranked_class(weeks, by_season is not none, season_wait, yearly_peak, previous, policy)
    if is_delisted(world, item) {
      expect assessment.class == :delisted and assessment.place is none
    } else if unranked is some(class) {
      expect assessment.class == class and assessment.place is none
    } else {
      pattern = if seasonal {
        Pattern.seasonal
      } else {
        model_steadiness(variation, previous, policy)
      }

      contenders[item] = Contender { centavos, previous, pattern }
    }
  }

  for item, own in contenders {
    rivals = contenders.filter_map((other, rival) => if other.warehouse == item.warehouse {
      rival.centavos
    } else {
      none
    })

    ahead = rivals.filter(amount => amount > own.centavos)
    share = if own.centavos > 0 {
      10_000 * ahead.sum() / rivals.sum(amount => max(amount, 0))
    } else {
      10_000
    }

    expect found[item].place == Place { rank: 1 + ahead.size, share_ahead: Share.units(share) }

    was = own.previous.importance().map(importance => Int(importance))
    importance = Importance.all[boundaries_past(share, policy.a_share, policy.b_share, policy, was)]
    expect found[item].class == :rated(importance, own.pattern)
  }
}

test "a first run's classes and measures match the model" (seed: u32) {
  set_time_limit(120s)
  compare_with_model(make_world(seed), [], Policy {})
}

// Most codes get a class, even those that have been replaced.
fn make_report(edit rng: random.Rng) -> List<EarlierClass> {
  var report = List<EarlierClass>()
  for warehouse in warehouses {
    for product in codes {
      // NEW, DEAD and UNRATED come up twice as often as the others.
      choices = all_classes() + [:new, :dead, :unrated]
      class = choices.get(rng.below(choices.size + 4)) else continue
      report.push(EarlierClass { warehouse, product, class })
    }
  }

  rng.shuffle(edit report)
  report
}

// The boundaries are where the made-up products are, and the margins wide enough to hold many.
fn make_policy(edit rng: random.Rng) -> Policy {
  a_share = rng.below(10_001)
  x_variation = rng.below(10_000)
  dead_weeks = 1 + rng.below(70)
  Policy {
    a_share: Share.units(a_share),
    b_share: Share.units(a_share + rng.below(10_001 - a_share)),
    x_variation: Variation.units(x_variation),
    y_variation: Variation.units(x_variation + rng.below(15_000)),
    season_score: Share.units(rng.below(10_001)),
    new_weeks: u16(rng.below(60)),
    dead_weeks: u16(dead_weeks),
    margin: Share.units(rng.below(3000)),
    margin_weeks: u16(rng.below(min(dead_weeks, 20))),
  }
}

// A policy that Stet generates tends to have its boundaries at the ends of their ranges.
test "a later run matches the model, whatever the policy" (seed: u32, extreme: Policy) {
  set_time_limit(120s)
  var rng = random.new(seed)
  policy = if rng.below(4) == 0 { extreme } else { make_policy(edit rng) }
  compare_with_model(make_world(u32(rng.below(1 << 32))), make_report(edit rng), policy)
}

test "a second run changes no class, whatever the policy and the earlier report" (seed: u32) {
  var rng = random.new(seed)
  policy = make_policy(edit rng)
  world = make_world(u32(rng.below(1 << 32)))
  first = classes_of(classified(world, make_report(edit rng), policy))
  expect classes_of(classified(world, first, policy)) == first
}

test "a peak near the start of a history matches the model" {
  var rng = random.new(4231217548)
  policy = if rng.below(4) == 0 { Policy {} } else { make_policy(edit rng) }
  compare_with_model(make_world(u32(rng.below(1 << 32))), make_report(edit rng), policy)
}

test "neither the order of the rows nor the empty weeks make a difference" (seed: u32) {
  world = make_world(seed)
  var rows = world.rows.filter(row => row.units > 0 or row.days > 0), rng = random.new(seed)
  rng.shuffle(edit rows)

  found = classified(world)
  for item, assessment in classified(World { ..world, rows }) {
    expect assessment.class == found[item].class and assessment.place == found[item].place
    expect assessment.evidence.demand == found[item].evidence.demand
  }
}

fn classes_of(assessments: Map<Item, Assessment>) -> List<EarlierClass> {
  assessments.map((item, assessment) => EarlierClass {
    warehouse: item.warehouse,
    product: item.product,
    class: assessment.class,
  })
}

test "a second run on the same data changes no class" (earlier_seed: u32, seed: u32) {
  world = make_world(seed)
  first = classes_of(classified(world, classes_of(classified(make_world(earlier_seed)))))
  expect classes_of(classified(world, first)) == first
}

// Each product has a few days on the shelf in three years, under any of its codes.
fn make_sparse_world(edit rng: random.Rng) -> World {
  world = make_world(u32(rng.below(1 << 32)))
  var rows = List<Row>()
  for row in world.rows {
    if rng.below(40) == 0 { rows.push(Row { ..row, days: rng.below(5) }) }
  }

  World { ..world, rows }
}

test "products that are seldom stocked match the model, and a second run changes none" (seed: u32) {
  var rng = random.new(seed)
  policy = Policy { ..make_policy(edit rng), new_weeks: each(0, 1, 13) }
  world = make_sparse_world(edit rng)
  report = make_report(edit rng)
  for previous in [report, []] {
    compare_with_model(world, previous, policy)
    first = classes_of(classified(world, previous, policy))
    expect classes_of(classified(world, first, policy)) == first
  }
}

test "the made-up histories reach every kind of class" {
  var seen = Set<Class>()
  for seed in 0..100 {
    seen.extend(classes_of(classified(make_world(u32(seed)))).map(row => row.class))
  }

  expect seen.size == 15
}

// Seasons come back a little early or late, and those of linked codes often touch. They stay within
// 45 weeks of the same date each year, so that they never join into one that's refused.
fn with_calendar(world: World, edit rng: random.Rng) -> World {
  var seasons = List<Entry>(), delistings = List<Entry>()
  offset = 52 - rng.below(40)
  places: List<Code?> = [none, "GDL", "MTY"]
  for code in codes {
    for warehouse in places {
      for _ in 0..max(0, rng.below(5) - 2) {
        start = offset + rng.below(27)
        first_year = rng.below(4) - 1
        for year in first_year..min(4, first_year + 1 + rng.below(5)) {
          first = 52 * year + start + rng.below(7)
          last = first + rng.below(13)
          if rng.below(5) > 0 { seasons.push(Entry { code, warehouse, first, last }) }
        }
      }

      if rng.below(8) == 0 {
        week = last_week + 2 - rng.below(8)
        delistings.push(Entry { code, warehouse, first: week, last: week })
      }
    }
  }

  rng.shuffle(edit seasons)
  World { ..world, seasons, delistings }
}

fn make_calendar_world(edit rng: random.Rng) -> World {
  world = if rng.below(3) == 0 {
    make_sparse_world(edit rng)
  } else {
    make_world(u32(rng.below(1 << 32)))
  }

  with_calendar(world, edit rng)
}

test "a run with a calendar matches the model, and a second run changes no class" (seed: u32) {
  set_time_limit(120s)
  var rng = random.new(seed)
  policy = if rng.below(2) == 0 { Policy {} } else { make_policy(edit rng) }
  world = make_calendar_world(edit rng)
  report = make_report(edit rng)
  compare_with_model(world, report, policy)
  first = classes_of(classified(world, report, policy))
  expect classes_of(classified(world, first, policy)) == first
}

test "the made-up calendars reach every kind of season" {
  var seen = Set<Text>(), rng = random.new(1)
  for _ in 0..40 {
    for _, found in classified(make_calendar_world(edit rng)) {
      demand = found.evidence.demand
      year = demand.selling_year()
      if found.class == :delisted { seen.add("delisted") }
      if demand.seasons is not none and year is none { seen.add("none counted") }
      counted = year else continue
      if counted.season.last > week_of(day(last_week)) { seen.add("running") }
      if counted.season_weeks > counted.season.last + 1 - counted.season.first {
        seen.add("several")
      }

      if demand.year.days == 0 and found.place is not none { seen.add("ranked off the shelf") }
      if found.class == :dead { seen.add("dead") }
    }
  }

  expect seen.keys().sorted().join(", ")
    == "dead, delisted, none counted, ranked off the shelf, running, several"
}

test "a delisted product's sales change nothing for the others" (seed: u32) {
  var rng = random.new(seed)
  world = make_calendar_world(edit rng)
  report = make_report(edit rng)
  rows = world.rows.map(row => {
    item = Item { warehouse: row.warehouse, product: successor_of(row.code) }
    if is_delisted(world, item) { Row { ..row, units: rng.below(100_000) } } else { row }
  })

  changed = classified(World { ..world, rows }, report)
  for item, found in classified(world, report) {
    expect changed[item].class == found.class
    if found.class != :delisted { expect changed[item] == found }
  }
}

test "a product with no calendar rows is measured as it is with no calendar" (seed: u32) {
  var rng = random.new(seed)
  world = make_calendar_world(edit rng)
  plain = classified(World { ..world, seasons: [], delistings: [] })
  for item, found in classified(world) {
    has_rows = (world.seasons + world.delistings).any(
      row => successor_of(row.code) == item.product
        and (row.warehouse else item.warehouse) == item.warehouse
    )
    if not has_rows { expect found.evidence == plain[item].evidence }
  }
}

// Each code has its own number and size of returns, which fall in empty weeks too. Some just cancel
// what another code sold that week.
fn with_returns(world: World, edit rng: random.Rng) -> World {
  habits = Map.of(codes, code => (code, (2 + rng.below(40), 1 << rng.below(10))))
  var rows = List<Row>(), sold = Map<(Item, Int), Int>()
  for row in world.rows {
    (one_in, most) = habits[row.code]
    item = Item { warehouse: row.warehouse, product: successor_of(row.code) }
    edit so_far = sold.get_or_insert((item, row.week), 0)
    units = if rng.below(one_in) > 0 {
      row.units
    } else if so_far > 0 and rng.below(2) == 0 {
      -so_far
    } else {
      -1 - rng.below(most)
    }

    so_far += units
    rows.push(Row { ..row, units })
  }

  World { ..world, rows }
}

test "a run with returns matches the model, and a second run changes no class" (seed: u32) {
  set_time_limit(120s)
  var rng = random.new(seed)
  policy = if rng.below(2) == 0 { Policy {} } else { make_policy(edit rng) }
  world = with_returns(make_calendar_world(edit rng), edit rng)
  report = make_report(edit rng)
  compare_with_model(world, report, policy)
  first = classes_of(classified(world, report, policy))
  expect classes_of(classified(world, first, policy)) == first
}

test "the made-up returns reach every kind of year" {
  var seen = Set<Text>(), rng = random.new(1)
  for _ in 0..40 {
    for _, found in classified(with_returns(make_calendar_world(edit rng), edit rng)) {
      demand = found.evidence.demand
      if demand.returned > 0 and demand.year.units > 0 { seen.add("some left") }
      if demand.has_sold and demand.year.units < 0 { seen.add("none left") }
      if demand.returned > 0 and demand.year.days == 0 { seen.add("off the shelf") }
      year = demand.selling_year() else continue
      if year.in_season.units < 0 < year.other_units { seen.add("season below zero") }
      if year.other_units < 0 < year.in_season.units { seen.add("others below zero") }
    }
  }

  expect seen.keys().sorted().join(", ")
    == "none left, off the shelf, others below zero, season below zero, some left"
}

test "the order of the rows makes no difference to returns" (seed: u32) {
  var rng = random.new(seed)
  world = with_returns(make_calendar_world(edit rng), edit rng)
  var rows = copy world.rows
  rng.shuffle(edit rows)
  expect classified(World { ..world, rows }) == classified(world)
}

test "a return never makes a product look more or less alive, or earn or lose more" (seed: u32) {
  var rng = random.new(seed)
  world = with_returns(make_calendar_world(edit rng), edit rng)
  rows = world.rows.map(row => Row { ..row, units: max(row.units, 0) })
  zeroed = classified(World { ..world, rows })
  for item, found in classified(world) {
    (demand, before) = (found.evidence.demand, zeroed[item].evidence.demand)
    expect demand.shelf_days == before.shelf_days and demand.has_sold == before.has_sold
    expect demand.quiet_days == before.quiet_days

    (now, was) = (found.evidence.contribution, zeroed[item].evidence.contribution)
    expect 0 <= now <= was or was <= now <= 0
  }
}

// The row is an old code's, has no sale, and comes no earlier than a sale of its successor there.
fn is_left_behind(row: Row, world: World) -> Bool {
  successor = successor_of(row.code)
  row.code != successor
    and row.units <= 0
    and world.rows.any(
      sale => sale.code == successor
        and sale.warehouse == row.warehouse
        and sale.units > 0
        and sale.week <= row.week
    )
}

test "once a successor has sold, its old codes' unsold stock makes no difference" (seed: u32) {
  set_time_limit(120s)
  var rng = random.new(seed)
  world = with_returns(make_calendar_world(edit rng), edit rng)
  report = make_report(edit rng)
  var rows = world.rows.map(row => if is_left_behind(row, world) {
    Row { ..row, days: rng.below(8) }
  } else {
    row
  })

  rng.shuffle(edit rows)
  expect classified(World { ..world, rows }, report) == classified(world, report)
}

fn padded(code: Code, edit rng: random.Rng) -> Code {
  spaces = ["", "", " ", "  ", "\t"]
  "{spaces[rng.below(5)]}{code}{spaces[rng.below(5)]}"
}

fn padded_if_given(code: Code?, edit rng: random.Rng) -> Code? { padded(try code, edit rng) }

fn Inputs.padded(self, edit rng: random.Rng) -> Inputs {
  Inputs {
    links: @links.map(link => Replacement {
      old_code: padded(link.old_code, edit rng),
      new_code: padded(link.new_code, edit rng),
    }),
    sales: @sales.map(row => Sales {
      ..row,
      warehouse: padded(row.warehouse, edit rng),
      product: padded(row.product, edit rng),
    }),
    facts: Facts {
      margins: @facts.margins.map(row => Margin {
        ..row,
        product: padded(row.product, edit rng),
        warehouse: padded_if_given(row.warehouse, edit rng),
      }),
      promotions: @facts.promotions.map(row => Promotion {
        ..row,
        product: padded(row.product, edit rng),
        warehouse: padded_if_given(row.warehouse, edit rng),
      }),
      previous: @facts.previous.map(row => EarlierClass {
        ..row,
        warehouse: padded(row.warehouse, edit rng),
        product: padded(row.product, edit rng),
      }),
      seasons: @facts.seasons.map(row => Season {
        ..row,
        product: padded(row.product, edit rng),
        warehouse: padded_if_given(row.warehouse, edit rng),
      }),
      delistings: @facts.delistings.map(row => Delisting {
        ..row,
        product: padded(row.product, edit rng),
        warehouse: padded_if_given(row.warehouse, edit rng),
      }),
    },
  }
}

test "spaces around the codes make no difference, in any input" (seed: u32) {
  var rng = random.new(seed)
  var inputs = inputs_of(make_calendar_world(edit rng), make_report(edit rng))
  inputs.facts.margins.push(Margin { product: "b", margin: 77, warehouse: "MTY" })
  inputs.facts.promotions.push(Promotion { product: "b", week: day(last_week), warehouse: "GDL" })
  expect inputs.padded(edit rng).classified() == inputs.classified()
}
