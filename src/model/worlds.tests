// Makes up three years of sales for a few codes, with calendars, returns, reports and policies.
import random
import /src/classes { Policy, Share, Variation, all_classes }
import /src/facts { EarlierClass }
import /src/history { Item }
import /src/successors { Code, Replacement }

pub const last_week = 155
const warehouses: List<Code> = ["GDL", "MTY"]
pub const codes: List<Code> = ["oldest", "old", "a", "b", "c", "d"]

pub const links: List<Replacement> = [
  Replacement { old_code: "old", new_code: "a" },
  Replacement { old_code: "oldest", new_code: "old" },
]

pub fn successor_of(code: Code) -> Code {
  if code.starts_with("old") { "a" } else { code }
}

pub data Row { warehouse: Code, code: Code, week: Int, units: Int, days: Int }

// A season's weeks, or in `first`, a delisting's.
pub data Entry { code: Code, warehouse: Code?, first: Int, last: Int }

pub data World {
  rows: List<Row>,
  centavos: Map<Code, Int>,
  promoted_weeks: List<Int>,
  seasons: List<Entry> = [],
  delistings: List<Entry> = [],
}

// Each code starts, stops selling and runs out at its own times, and may have a season.
pub fn make_world(seed: u32) -> World {
  var rng = random.new(seed), rows = List<Row>()
  for warehouse in warehouses {
    for code in codes {
      first = max(0, rng.below(300) - 143)
      last_sale = rng.below(300)
      runs_out = rng.below(450)
      level = 1 + rng.below(20)
      is_seasonal = rng.below(4) == 0
      for week in first..=last_week + 1 {
        days = if week >= runs_out { 0 } else { min(7, rng.below(30)) }
        sells = week <= last_sale and week < runs_out and (not is_seasonal or week % 52 < 8)
        units = if sells { rng.below(1 + level * max(days, 1)) } else { 0 }
        rows.push(Row { warehouse, code, week, units, days })
      }
    }
  }

  var centavos = Map<Code, Int>()
  for code in codes { centavos[code] = rng.below(1000) - 50 }

  // A year may have most or all of its season promoted, as well as a stray week.
  var promoted_weeks = List<Int>()
  for year in 0..3 {
    promoted_weeks.push(52 * year + rng.below(52))
    if rng.below(3) == 0 {
      promoted_weeks += List.filled_by(6 + rng.below(3), at => 52 * year + at)
    }
  }

  World { rows, centavos, promoted_weeks }
}

pub fn draw_world(edit rng: random.Rng) -> World { make_world(u32(rng.below(1 << 32))) }

// Each product has a few days on the shelf in three years, under any of its codes.
pub fn make_sparse_world(edit rng: random.Rng) -> World {
  world = draw_world(edit rng)
  var rows = List<Row>()
  for row in world.rows {
    if rng.below(40) == 0 { rows.push(Row { ..row, days: rng.below(5) }) }
  }

  World { ..world, rows }
}

// Seasons come back a little early or late, and those of linked codes often touch. They stay within
// 45 weeks of the same date each year, so that they never join into one that's refused.
fn with_calendar(world: World, edit rng: random.Rng) -> World {
  var seasons = List<Entry>(), delistings = List<Entry>()
  offset = 52 - rng.below(40)
  places: List<Code?> = [none, "GDL", "MTY"]
  for code in codes {
    for warehouse in places {
      for _ in 0..max(0, rng.below(5) - 2) {
        start = offset + rng.below(27)
        first_year = rng.below(4) - 1
        for year in first_year..min(4, first_year + 1 + rng.below(5)) {
          first = 52 * year + start + rng.below(7)
          last = first + rng.below(13)
          if rng.below(5) > 0 { seasons.push(Entry { code, warehouse, first, last }) }
        }
      }

      if rng.below(8) == 0 {
        week = last_week + 2 - rng.below(8)
        delistings.push(Entry { code, warehouse, first: week, last: week })
      }
    }
  }

  rng.shuffle(edit seasons)
  World { ..world, seasons, delistings }
}

pub fn make_calendar_world(edit rng: random.Rng) -> World {
  world = if rng.below(3) == 0 { make_sparse_world(edit rng) } else { draw_world(edit rng) }

  with_calendar(world, edit rng)
}

// Each code has its own number and size of returns, which fall in empty weeks too. Some just cancel
// what another code sold that week.
pub fn with_returns(world: World, edit rng: random.Rng) -> World {
  habits = Map.of(codes, code => (code, (2 + rng.below(40), 1 << rng.below(10))))
  var rows = List<Row>(), sold = Map<(Item, Int), Int>()
  for row in world.rows {
    (one_in, most) = habits[row.code]
    item = Item { warehouse: row.warehouse, product: successor_of(row.code) }
    edit so_far = sold.get_or_insert((item, row.week), 0)
    units = if rng.below(one_in) > 0 {
      row.units
    } else if so_far > 0 and rng.below(2) == 0 {
      -so_far
    } else {
      -1 - rng.below(most)
    }

    so_far += units
    rows.push(Row { ..row, units })
  }

  World { ..world, rows }
}

// Most codes get a class, even those that have been replaced.
pub fn make_report(edit rng: random.Rng) -> List<EarlierClass> {
  var report = List<EarlierClass>()
  for warehouse in warehouses {
    for product in codes {
      // NEW, DEAD and UNRATED come up twice as often as the others.
      choices = all_classes() + [:new, :dead, :unrated]
      class = choices.get(rng.below(choices.size + 4)) else continue
      report.push(EarlierClass { warehouse, product, class })
    }
  }

  rng.shuffle(edit report)
  report
}

// The boundaries are where the made-up products are, and the margins wide enough to hold many.
pub fn make_policy(edit rng: random.Rng) -> Policy {
  a_share = rng.below(10_001)
  x_variation = rng.below(10_000)
  dead_weeks = 1 + rng.below(70)
  Policy {
    a_share: Share.units(a_share),
    b_share: Share.units(a_share + rng.below(10_001 - a_share)),
    x_variation: Variation.units(x_variation),
    y_variation: Variation.units(x_variation + rng.below(15_000)),
    season_score: Share.units(rng.below(10_001)),
    new_weeks: u16(rng.below(60)),
    dead_weeks: u16(dead_weeks),
    margin: Share.units(rng.below(3000)),
    margin_weeks: u16(rng.below(min(dead_weeks, 20))),
  }
}
