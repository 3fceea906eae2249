// Changes one thing in a made-up world, and checks what that may and may not do to the report.
import random
import ./inputs { classified, inputs_of }
import ./model { is_delisted }
import ./worlds {
  Row, World, last_week, make_calendar_world, make_report, make_world, successor_of, with_returns,
}
import /src/facts { Margin, Promotion }
import /src/helpers { day }
import /src/history { Item }

test "neither the order of the rows nor the empty weeks make a difference" (seed: u32) {
  world = make_world(seed)
  var rows = world.rows.filter(row => row.units > 0 or row.days > 0), rng = random.new(seed)
  rng.shuffle(edit rows)

  found = classified(world)
  for item, assessment in classified(World { ..world, rows }) {
    expect assessment.class == found[item].class and assessment.place == found[item].place
    expect assessment.evidence.demand == found[item].evidence.demand
  }
}

test "a delisted product's sales change nothing for the others" (seed: u32) {
  var rng = random.new(seed)
  world = make_calendar_world(edit rng)
  report = make_report(edit rng)
  rows = world.rows.map(row => {
    item = Item { warehouse: row.warehouse, product: successor_of(row.code) }
    if is_delisted(world, item) { Row { ..row, units: rng.below(100_000) } } else { row }
  })

  changed = classified(World { ..world, rows }, report)
  for item, found in classified(world, report) {
    expect changed[item].class == found.class
    if found.class != :delisted { expect changed[item] == found }
  }
}

test "a product with no calendar rows is measured as it is with no calendar" (seed: u32) {
  var rng = random.new(seed)
  world = make_calendar_world(edit rng)
  plain = classified(World { ..world, seasons: [], delistings: [] })
  for item, found in classified(world) {
    has_rows = (world.seasons + world.delistings).any(
      row => successor_of(row.code) == item.product
        and (row.warehouse else item.warehouse) == item.warehouse
    )
    if not has_rows { expect found.evidence == plain[item].evidence }
  }
}

test "the order of the rows makes no difference to returns" (seed: u32) {
  var rng = random.new(seed)
  world = with_returns(make_calendar_world(edit rng), edit rng)
  var rows = copy world.rows
  rng.shuffle(edit rows)
  expect classified(World { ..world, rows }) == classified(world)
}

test "a return never makes a product look more or less alive, or earn or lose more" (seed: u32) {
  var rng = random.new(seed)
  world = with_returns(make_calendar_world(edit rng), edit rng)
  rows = world.rows.map(row => Row { ..row, units: max(row.units, 0) })
  zeroed = classified(World { ..world, rows })
  for item, found in classified(world) {
    (demand, before) = (found.evidence.demand, zeroed[item].evidence.demand)
    expect demand.shelf_days == before.shelf_days and demand.has_sold == before.has_sold
    expect demand.quiet_days == before.quiet_days

    (now, was) = (found.evidence.contribution, zeroed[item].evidence.contribution)
    expect 0 <= now <= was or was <= now <= 0
  }
}

// The row is an old code's, has no sale, and comes no earlier than a sale of its successor there.
fn is_left_behind(row: Row, world: World) -> Bool {
  successor = successor_of(row.code)
  row.code != successor
    and row.units <= 0
    and world.rows.any(
      sale => sale.code == successor
        and sale.warehouse == row.warehouse
        and sale.units > 0
        and sale.week <= row.week
    )
}

test "once a successor has sold, its old codes' unsold stock makes no difference" (seed: u32) {
  set_time_limit(120s)
  var rng = random.new(seed)
  world = with_returns(make_calendar_world(edit rng), edit rng)
  report = make_report(edit rng)
  var rows = world.rows.map(row => if is_left_behind(row, world) {
    Row { ..row, days: rng.below(8) }
  } else {
    row
  })

  rng.shuffle(edit rows)
  expect classified(World { ..world, rows }, report) == classified(world, report)
}

test "spaces around the codes make no difference, in any input" (seed: u32) {
  var rng = random.new(seed)
  var inputs = inputs_of(make_calendar_world(edit rng), make_report(edit rng))
  inputs.facts.margins.push(Margin { product: "b", margin: 77, warehouse: "MTY" })
  inputs.facts.promotions.push(Promotion { product: "b", week: day(last_week), warehouse: "GDL" })
  expect inputs.padded(edit rng).classified() == inputs.classified()
}
