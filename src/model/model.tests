// A slow model of the classes, which works on a world's raw rows. It shares no rule or constant
// with the library. `compare_with_model`, at the end, checks a run against it.
import ./inputs { classified }
import ./season_model { StockedWeek, model_score, model_waits }
import ./worlds { Entry, Row, World, codes, last_week, successor_of }
import /src/classes { Class, Importance, Pattern, Percent, Policy, Share }
import /src/facts { EarlierClass }
import /src/history { Item }
import /src/peaks { Waits }
import /src/ranking { Place }
import /src/stock_classes { Assessment }
import /src/successors { Code }

// These are an item's rows, under any of its codes.
fn rows_of(world: World, item: Item) -> List<Row> {
  world.rows.filter(
    row => row.warehouse == item.warehouse and successor_of(row.code) == item.product
  )
}

// The weeks when it was on the shelf. Any positive row is a sale, whatever came back.
fn shelf_weeks(world: World, item: Item) -> List<StockedWeek> {
  own = rows_of(world, item)
  var weeks = List<StockedWeek>(), has_taken_over = false
  for week in 0..=last_week {
    rows = own.filter(row => row.week == week)
    if rows.any(row => row.code == item.product and row.units > 0) { has_taken_over = true }
    units = max(0, rows.sum(row => row.units))
    has_sale = rows.any(row => row.units > 0)
    in_stock = rows.filter(row => row.code == item.product or row.units > 0 or not has_taken_over)
    days = in_stock.map(row => max(row.days, Int(row.units > 0))).max() else 0
    if days > 0 { weeks.push(StockedWeek { week, units, days, has_sale }) }
  }

  weeks
}

fn last_year(weeks: [StockedWeek]) -> List<StockedWeek> {
  weeks.filter(row => row.week > last_week - 52)
}

// A contribution, and the total of the negative rows that count toward it.
data Earnings { centavos: Int = 0, returned: Int = 0 }

// The rows come to `units` over `divisor` a week.
fn earnings(rows: [Row], units: Int, divisor: Int, margin: Int) -> Earnings {
  returned = -rows.filter(row => row.units < 0).sum(row => row.units)
  if units <= 0 { return Earnings { returned } }
  centavos = (F64(units * margin) / F64(divisor)).round().to_int() else panic("it's small")
  Earnings { centavos, returned }
}

fn weekly_earnings(world: World, item: Item, weeks: [StockedWeek]) -> Earnings {
  rows = rows_of(world, item).filter(row => last_week - 52 < row.week <= last_week)
  days = last_year(weeks).sum(row => row.days)
  earnings(rows, 7 * rows.sum(row => row.units), days, world.centavos[item.product])
}

fn entries_for(entries: [Entry], code: Code, warehouse: Code) -> List<Entry> {
  own = entries.filter(row => row.code == code and row.warehouse == warehouse)
  if own.is_empty() {
    entries.filter(row => row.code == code and row.warehouse is none)
  } else {
    own
  }
}

pub fn is_delisted(world: World, item: Item) -> Bool {
  entries_for(world.delistings, item.product, item.warehouse).any(row => row.first <= last_week)
}

// Lists the weeks of each season, or no seasons if they don't apply.
fn model_seasons(world: World, item: Item) -> List<List<Int>> {
  entries = codes
    .filter(code => successor_of(code) == item.product)
    .flat_map(code => entries_for(world.seasons, code, item.warehouse))
  var seasons = List<List<Int>>()
  for week in -100..400 {
    if not entries.any(row => row.first <= week <= row.last) { continue }
    if not seasons.any(season => season.has(week - 1)) { seasons.push([]) }
    seasons[seasons.size - 1].push(week)
  }

  if seasons.any(season => end_of(season) + 55 >= last_week) { seasons } else { [] }
}

fn end_of(season: [Int]) -> Int { season[season.size - 1] }

// Returns the contribution by the calendar, if there's a counted season.
fn season_earnings(world: World, item: Item, weeks: [StockedWeek]) -> Earnings? {
  seasons = model_seasons(world, item)
  stocked = seasons.filter(season => {
    rows = weeks.filter(row => season.has(row.week))
    rows.any(row => row.has_sale) or rows.sum(row => row.days) >= 7
  })

  finished = stocked.filter(season => end_of(season) <= last_week)
  running = stocked.filter(season => season.has(last_week))
  end = end_of(try (finished.last() else running.last()))

  left_out = seasons.filter(season => end - end_of(season) >= 49).flat_map(season => copy season)
  year = List.filled_by(52, ago => end - ago).filter(week => not left_out.has(week))
  season_weeks = year.filter(week => seasons.any(season => season.has(week)))
  rows = rows_of(world, item).filter(row => year.has(row.week) and row.week <= last_week)
  in_season = rows.filter(row => season_weeks.has(row.week))
  others = rows.filter(row => not season_weeks.has(row.week))

  // Units are counted in parts of one, so that a half centavo is seen exactly.
  parts = weeks.filter(row => season_weeks.has(row.week)).sum(row => row.days)
  units =
    7 * season_weeks.size * in_season.sum(row => row.units) + parts * others.sum(row => row.units)
  earnings(rows, units, 52 * parts, world.centavos[item.product])
}

// Spreads each week's sales over its days, and takes the variation of the days.
fn model_variation(weeks: [StockedWeek]) -> F64? {
  if weeks.size < 4 or weeks.all(row => row.units == 0) { return none }
  days = weeks.flat_map(row => List.filled(row.days, F64(row.units) / F64(row.days)))
  mean = days.sum() / F64(days.size)
  100.0 * (days.sum(sold => (sold - mean) * (sold - mean)) / F64(days.size)).sqrt() / mean
}

const best_first: List<Text> =
  "AX AY AZ AS BX BY BZ BS CX CY CZ CS NEW DEAD UNRATED DELISTED".words().map(word => "{word}")

fn model_previous(report: [EarlierClass], item: Item) -> Class? {
  rows = report.filter(
    row => row.warehouse == item.warehouse and successor_of(row.product) == item.product
  )
  rated = rows.filter(row => row.class is :rated(_, _))
  known = if rated.is_empty() { rows.filter(row => row.class is :new | :dead) } else { rated }
  own = known.first_where(row => row.product == item.product)
  if own is some(row) { return row.class }

  // DELISTED is only shown for the product's own row, when there's nothing to inherit.
  best = try rows.min_by(row => best_first.find("{row.class}") else panic("that's a class"))
  is_inherited = rows.any(row => row.product != item.product)
  if best.class == :delisted and is_inherited { :unrated } else { best.class }
}

// A product that was on one side of a boundary has to go past it by the margin to change sides.
fn is_past(value: Int, boundary: Int, margin: Int, was_past: Bool?) -> Bool {
  was = was_past else return value >= boundary
  if was { boundary - value <= margin } else { value - boundary >= margin }
}

// Counts how many of two boundaries a percentage is past, given how many it was past before.
fn boundaries_past(value: Int, lower: Percent, upper: Percent, policy: Policy, was: Int?) -> Int {
  Int(is_past(value, lower.units, policy.margin.units, was.map(count => count >= 1)))
    + Int(is_past(value, upper.units, policy.margin.units, was.map(count => count >= 2)))
}

fn is_seasonal(score: Percent?, previous: Class, policy: Policy) -> Bool {
  was: Bool? = if previous is :new | :unrated { none } else { "{previous}".ends_with("S") }
  known = score else return was == true
  is_past(known.units, policy.season_score.units, policy.margin.units, was)
}

// Returns the class of an item that isn't ranked.
fn unranked_class(
  weeks: [StockedWeek],
  has_counted_season: Bool,
  season_wait_days: Int,
  peak_wait_days: Int,
  previous: Class,
  policy: Policy,
) -> Class? {
  last_sale = weeks.last_where(row => row.has_sale)?.week else -1
  quiet_days = weeks.filter(row => row.week > last_sale).sum(row => row.days)
  if last_year(weeks).is_empty() and not has_counted_season {
    is_peak_due = quiet_days + 7 * Int(policy.margin_weeks) < peak_wait_days
    return if previous == :dead and is_peak_due { :unrated } else { previous }
  }

  age = last_week + 1 - weeks[0].week
  if previous == :unrated and age < policy.new_weeks { return :new }
  if previous == :new and age < Int(policy.new_weeks) + policy.margin_weeks { return :new }
  if previous is :new | :unrated and policy.new_weeks != 0 and weeks.sum(row => row.days) < 7 {
    return :new
  }

  if previous == :dead and last_sale == -1 { return :dead }

  allowed_days = max(7 * Int(policy.dead_weeks), max(season_wait_days, peak_wait_days))
  was_dead: Bool? = if previous == :unrated { none } else { previous == :dead }
  if is_past(quiet_days, allowed_days, 7 * Int(policy.margin_weeks), was_dead) {
    :dead
  } else {
    none
  }
}

fn model_steadiness(variation: Percent?, previous: Class, policy: Policy) -> Pattern {
  patterns = [Pattern.steady, :variable, :erratic]
  was = patterns.find_where(pattern => previous.pattern() == pattern)
  known = variation else return patterns[was else 2]
  patterns[boundaries_past(known.units, policy.x_variation, policy.y_variation, policy, was)]
}

// Returns the variation that was reported, if it's the model's to the nearest hundredth.
fn checked_variation(
  world: World,
  item: Item,
  weeks: [StockedWeek],
  found: Assessment,
) -> Percent? {
  ordinary = last_year(weeks).filter(row => not promoted_weeks(world, item).has(row.week))
  variation = found.evidence.demand.variation
  if model_variation(ordinary) is some(exact) {
    expect variation is some(rounded) and (F64(rounded.units) - 100.0 * exact).abs() < 0.500001
  } else {
    expect variation is none
  }

  variation
}

fn promoted_weeks(world: World, item: Item) -> List<Int> {
  if item.product == "a" { world.promoted_weeks } else { [] }
}

// A product that's ranked, with all that's known of it before it's compared with the others.
data Contender { centavos: Int, previous: Class, pattern: Pattern }

pub fn compare_with_model(world: World, report: List<EarlierClass>, policy: Policy) {
  found = classified(world, report, policy)
  stocked = world.rows
    .filter(row => row.week <= last_week)
    .map(row => Item { warehouse: row.warehouse, product: successor_of(row.code) })
  expect Set.of(found.keys()) == Set.of(stocked)

  var contenders = Map<Item, Contender>()
  for item, assessment in found {
    weeks = shelf_weeks(world, item)
    by_season = season_earnings(world, item, weeks)
    Earnings { centavos, returned } = if is_delisted(world, item) {
      Earnings {}
    } else {
      by_season else weekly_earnings(world, item, weeks)
    }

    expect assessment.evidence.contribution.units == centavos
    expect assessment.reasons.filter(reason => reason is :returned(_))
      == if returned > 0 { [:returned(returned)] } else { [] }
    expect assessment.evidence.previous == model_previous(report, item)

    supplied = model_previous(report, item) else :unrated
    previous = if supplied == :delisted { Class.unrated } else { supplied }
    variation = checked_variation(world, item, weeks, assessment)

    score = model_score(weeks, promoted_weeks(world, item), last_week)
    expect assessment.evidence.demand.season_score == score
    (any_peak, yearly_peak) = model_waits(weeks, last_week)
    expect assessment.evidence.demand.waits == Waits { any_peak, yearly_peak }

    seasonal = not model_seasons(world, item).is_empty() or is_seasonal(score, previous, policy)
    season_wait = if seasonal { max(7 * 55, any_peak) } else { 0 }
    unranked =
      unranked_class(weeks, by_season is not none, season_wait, yearly_peak, previous, policy)
    if is_delisted(world, item) {
      expect assessment.class == :delisted and assessment.place is none
    } else if unranked is some(class) {
      expect assessment.class == class and assessment.place is none
    } else {
      pattern = if seasonal {
        Pattern.seasonal
      } else {
        model_steadiness(variation, previous, policy)
      }

      contenders[item] = Contender { centavos, previous, pattern }
    }
  }

  for item, own in contenders {
    rivals = contenders.filter_map((other, rival) => if other.warehouse == item.warehouse {
      rival.centavos
    } else {
      none
    })

    ahead = rivals.filter(amount => amount > own.centavos)
    share = if own.centavos > 0 {
      10_000 * ahead.sum() / rivals.sum(amount => max(amount, 0))
    } else {
      10_000
    }

    expect found[item].place == Place { rank: 1 + ahead.size, share_ahead: Share.units(share) }

    was = own.previous.importance().map(importance => Int(importance))
    importance = Importance.all[boundaries_past(share, policy.a_share, policy.b_share, policy, was)]
    expect found[item].class == :rated(importance, own.pattern)
  }
}
