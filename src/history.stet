// Gathers weekly sales by warehouse and current product code. Weeks with nothing on the shelf are
// dropped here, so nothing that's worked out later can take them for weeks without demand.
import csv
import time
import ./successors { Code, Successors, is_padded, trimmed }
import ./weeks { Days, Week, week_of }

// Sales are net of returns, so a row's units may be negative.
pub type Units = Int
  where -4_294_967_295 <= it <= 4_294_967_295, "must be from -4294967295 to 4294967295"

// One row of the planners' weekly sales. `week` is any day of that week.
pub data Sales {
  warehouse: Code,
  product: Code,
  week: time.Date,
  units: Units,
  days_in_stock: Days,
}

pub Sales is csv.Csv

fn Sales.trimmed(self) -> Sales {
  Sales { ..self, warehouse: trimmed(@warehouse), product: trimmed(@product) }
}

// A product in one warehouse, by its current code.
pub data Item { warehouse: Code, product: Code }

// A week on the shelf, and what returns left of its sales. It has a sale even if they left nothing.
pub data Shelf { units: Size, days: Days, has_sale: Bool } where days >= 1, units == 0 or has_sale

// A week's rows, under all of a product's codes.
pub data Tally {
  units: Int = 0,           // net of returns
  returned: Size = 0,       // the total of the negative rows
  days: Days = 0,           // as they were reported, apart from leftovers
  leftover_days: Days = 0,  // those of old codes' rows with no sale
  has_sale: Bool = false,   // one of the rows is positive
} where units <= 0 or has_sale

// When an old and a new code were both in stock, their days may overlap, so only the larger number
// is sure to have had no empty day.
fn Tally.plus(self, sales: Sales, is_old_code: Bool) -> Tally {
  is_leftover = is_old_code and sales.units <= 0
  Tally {
    units: @units + sales.units,
    returned: @returned + max(-sales.units, 0),
    days: if is_leftover { @days } else { max(@days, sales.days_in_stock) },
    leftover_days: if is_leftover {
      max(@leftover_days, sales.days_in_stock)
    } else {
      @leftover_days
    },
    has_sale: @has_sale or sales.units > 0,
  }
}

// A sale shows that there was stock for a day at least. Once buyers have moved to the current code,
// leftovers say nothing about demand.
fn Tally.shelf(self, is_after_changeover: Bool) -> Shelf? {
  days = if is_after_changeover { @days } else { max(@days, @leftover_days) }
  if not @has_sale and days == 0 { return none }
  Shelf { units: max(@units, 0), days: max(days, 1), has_sale: @has_sale }
}

pub spec fn days_between(shelves: Map<Week, Shelf>, first: Int, last: Int) -> Int {
  range_list(first, last + 1).sum(week => days_in(shelves, week))
}

pub spec fn units_in(shelves: Map<Week, Shelf>, week: Int) -> Int {
  shelf_in(shelves, week)?.units else 0
}

pub spec fn days_in(shelves: Map<Week, Shelf>, week: Int) -> Int {
  shelf_in(shelves, week)?.days else 0
}

pub spec fn has_sale_in(shelves: Map<Week, Shelf>, week: Int) -> Bool {
  shelf_in(shelves, week)?.has_sale else false
}

spec fn shelf_in(shelves: Map<Week, Shelf>, week: Int) -> Shelf? {
  if -(1 << 31) <= week < 1 << 31 { shelves.get(Week(week)) } else { none }
}

pub type Record {
  pub readonly shelves: Map<Week, Shelf> = Map(),
  // The weeks that have been reported under each of the product's codes, even the empty ones.
  pub readonly reported: Map<Code, Set<Week>> = Map(),
  // To save memory, a week's tally is only kept if it can't be read from its shelf.
  tallies: Map<Week, Tally> = Map(),
  changeover: Week? = none,  // the week of the current code's first sale
}
  claim every week, tally in @tallies {
    is_shelf_for(@shelves.get(week), tally, is_from(@changeover, week))
  }

// A week's units are what its rows come to, or 0 if that's less. It has their days on the shelf, or
// one if it has only a sale. Leftovers' days only count before the changeover.
spec fn is_shelf_for(shelf: Shelf?, tally: Tally, is_after_changeover: Bool) -> Bool {
  leftover_days = if is_after_changeover { 0 } else { tally.leftover_days }
  (shelf?.units else 0) == max(tally.units, 0)
    and (shelf?.has_sale else false) == tally.has_sale
    and (shelf?.days else 0) == max(max(tally.days, leftover_days), Int(tally.has_sale))
}

fn is_from(first: Week?, week: Week) -> Bool { first is some(known) and known <= week }

pub fn Record.tally(self, week: Week) -> Tally {
  if @tallies.get(week) is some(kept) { return kept }
  shelf = @shelves.get(week) else return Tally {}
  Tally { units: shelf.units, days: shelf.days, has_sale: shelf.has_sale }
}

pub spec fn tally_in(record: Record, week: Int) -> Tally {
  if -(1 << 31) <= week < 1 << 31 { record.tally(Week(week)) } else { Tally {} }
}

pub spec fn units_between(record: Record, first: Int, last: Int) -> Int {
  range_list(first, last + 1).sum(week => tally_in(record, week).units)
}

pub spec fn returned_between(record: Record, first: Int, last: Int) -> Int {
  range_list(first, last + 1).sum(week => tally_in(record, week).returned)
}

pub data RepeatedWeek { sales: Sales }

pub RepeatedWeek is Shown {
  fn text(self) -> Text {
    "{@sales.product} in {@sales.warehouse} already has a row for the week of {@sales.week}"
  }
}

pub type History {
  pub readonly successors: Successors,
  pub readonly last_week: Week,
  pub readonly records: Map<Item, Record>,
  // The rows that were accepted, up to the last week. Only claims use them, and they aren't stored.
  pub readonly rows: ProofOnly<List<Sales>> = proof_only([]),
}
  // A product's units for the year are those of its rows, under any of its codes, each taken once.
  claim every item: Item {
    year_units(@records, item, @last_week) == units_sold(@rows, @successors, item, @last_week)
  }

  // So are its units for each week, and its returns are those of the negative rows.
  claim every item: Item, week: Week {
    tally_at(@records, item, week).units == units_in_rows(@rows, @successors, item, week)
      and tally_at(@records, item, week).returned
        == returned_in_rows(@rows, @successors, item, week)
  }

  // Each row shows in its week's tally, and a sale of the current code in its product's changeover.
  claim every row in @rows {
    @records.get(row.item(@successors)) is some(record) and record.shows(row, @successors)
  }

  // They show nothing else.
  claim every item: Item, week: Week {
    comes_from_rows(tally_at(@records, item, week), item, week, @rows, @successors)
  }

  claim every item, record in @records {
    if record.changeover is some(week) {
      any row in @rows {
        row.is_of(item, week, @successors) and row.product == item.product and row.units > 0
      }
    }
  }

spec fn Record.shows(self, row: Sales, successors: Successors) -> Bool {
  week = week_of(row.week)
  tally = @tally(week)
  row.days_in_stock <= (if row.is_leftover(successors) { tally.leftover_days } else { tally.days })
    and (row.units <= 0 or tally.has_sale)
    and (row.units <= 0
      or row.product != successors.current(row.product)
      or is_from(@changeover, week))
}

spec fn comes_from_rows(
  tally: Tally,
  item: Item,
  week: Week,
  rows: [Sales],
  successors: Successors,
) -> Bool {
  (tally.days == 0 or any row in rows {
    row.is_of(item, week, successors)
      and not row.is_leftover(successors)
      and row.days_in_stock == tally.days
  })
    and (tally.leftover_days == 0 or any row in rows {
      row.is_of(item, week, successors)
        and row.is_leftover(successors)
        and row.days_in_stock == tally.leftover_days
    })
    and (not tally.has_sale
      or any row in rows { row.is_of(item, week, successors) and row.units > 0 })
}

spec fn Sales.is_leftover(self, successors: Successors) -> Bool {
  @product != successors.current(@product) and @units <= 0
}

pub spec fn units_in_rows(rows: [Sales], successors: Successors, item: Item, week: Week) -> Int {
  rows.sum(row => if row.is_of(item, week, successors) { row.units } else { 0 })
}

spec fn returned_in_rows(rows: [Sales], successors: Successors, item: Item, week: Week) -> Int {
  rows.sum(row => if row.is_of(item, week, successors) and row.units < 0 { -row.units } else { 0 })
}

// What a product's rows sold in the 52 weeks that end with `last_week`, net of returns.
pub spec fn units_sold(rows: [Sales], successors: Successors, item: Item, last_week: Week) -> Int {
  rows.sum(row => if row.item(successors) == item and 0 <= last_week - week_of(row.week) < 52 {
    Int(row.units)
  } else {
    0
  })
}

pub spec fn Sales.item(self, successors: Successors) -> Item {
  Item { warehouse: @warehouse, product: successors.current(@product) }
}

pub spec fn Sales.is_of(self, item: Item, week: Week, successors: Successors) -> Bool {
  @item(successors) == item and week_of(@week) == week
}

spec fn year_units(records: Map<Item, Record>, item: Item, last_week: Week) -> Int {
  if records.get(item) is some(record) {
    units_between(record, last_week - 51, last_week)
  } else {
    0
  }
}

spec fn tally_at(records: Map<Item, Record>, item: Item, week: Week) -> Tally {
  if records.get(item) is some(record) { record.tally(week) } else { Tally {} }
}

// Every week's shelf agrees with its tally, whether or not that's kept.
pub proof fn a_shelf_shows_its_tally(record: Record, week: Week) {
  claim is_shelf_for(record.shelves.get(week), record.tally(week), is_from(record.changeover, week))
}

pub proof fn the_changeover_is_the_first_sale(history: History, item: Item, week: Week) {
  require history.records.has(item)

  claim is_from(history.records[item].changeover, week) == has_sold_by(week, item, history)
}

// The current code itself has a positive row in that warehouse, in this week or an earlier one.
pub spec fn has_sold_by(week: Week, item: Item, history: History) -> Bool {
  any row in history.rows {
    row.item(history.successors) == item
      and row.product == item.product
      and row.units > 0
      and week_of(row.week) <= week
  }
}

// Every positive row is a sale on its product's shelf.
pub proof fn a_positive_row_is_a_sale(history: History, row: Sales) {
  require history.rows.has(row)

  claim history.records.get(row.item(history.successors)) is some(record)
    and (row.units <= 0
      or (record.shelves.get(week_of(row.week)) is some(shelf) and shelf.has_sale))

  a_shelf_shows_its_tally(history.records[row.item(history.successors)], week_of(row.week))
}

// Without a positive row, none of a product's weeks has a sale, or comes to more than zero.
pub proof fn only_a_positive_row_sells(history: History, item: Item) {
  require every row in history.rows { row.item(history.successors) != item or row.units <= 0 }

  claim if history.records.get(item) is some(record) { has_no_sale(record) }
}

pub spec fn has_no_sale(record: Record) -> Bool {
  every week: Week {
    record.tally(week).units <= 0 and not record.tally(week).has_sale
  }
}

// A change to one week's units changes a total by just as much, if that week is in it.
proof fn one_week_changes(before: Record, after: Record, week: Week, first: Int, last: Int) {
  require every other: Week { other == week or after.tally(other) == before.tally(other) }
  decreases last + 1 - first

  claim units_between(after, first, last)
    == units_between(before, first, last)
      + if first <= week <= last { after.tally(week).units - before.tally(week).units } else { 0 }

  if first <= last { one_week_changes(before, after, week, first, last - 1) }
}

// Starts a history that ends with the week that holds `through`.
pub fn History.new(through: time.Date, take successors: Successors) -> History {
  claim result.records.is_empty() and result.rows.is_empty()
  claim result.last_week == week_of(through) and identical(result.successors, old successors)

  History { successors, last_week: week_of(through), records: Map() }
}

pub fn History.item(self, warehouse: Code, code: Code) -> Item {
  Item { warehouse: trimmed(warehouse), product: @successors.current(code) }
}

// Adds a row, in any order. A row from after the history's last week is left out.
pub fn History.add(edit self, sales: Sales) fails RepeatedWeek {
  spec row = sales.trimmed()
  spec week = week_of(row.week)
  spec is_in_time = week <= old @last_week

  // It's `add_trimmed` that says what else a row does.
  claim identical(self, History { ..old self, records: @records, rows: @rows })
  claim @rows == if succeeds and is_in_time { old @rows + [row] } else { old @rows }
  claim fails == (is_in_time and (old self).has_row(row.item(@successors), row.product, week))

  // Few rows are padded, and there may be millions, so the others aren't copied.
  if is_padded(sales.warehouse) or is_padded(sales.product) {
    @add_trimmed(sales.trimmed())
  } else {
    @add_trimmed(sales)
  }
}

fn History.add_trimmed(edit self, sales: Sales) fails RepeatedWeek {
  spec successor = (old @successors).current(sales.product)
  spec target = Item { warehouse: sales.warehouse, product: successor }
  spec sales_week = week_of(sales.week)
  spec is_in_time = sales_week <= old @last_week
  spec is_counted = succeeds and is_in_time

  claim identical(self, History { ..old self, records: @records, rows: @rows })
  claim @rows == if is_counted { old @rows + [sales] } else { old @rows }

  // A row is refused exactly when its code already has one for that week.
  claim fails == (is_in_time and (old self).has_row(target, sales.product, sales_week))
  claim every item: Item, code: Code, week: Week {
    @has_row(item, code, week)
      == ((old self).has_row(item, code, week)
        or (is_counted and item == target and code == sales.product and week == sales_week))
  }

  // Its product is now stocked, and its units go to that product's week and nowhere else.
  claim every item: Item {
    @records.has(item) == ((old @records).has(item) or (is_counted and item == target))
  }

  claim every item: Item, week: Week {
    @units(item, week)
      == (old self).units(item, week)
        + if is_counted and item == target and week == sales_week { sales.units } else { 0 }
  }

  // An empty week leaves no trace on any shelf.
  claim if sales.units == 0 and sales.days_in_stock == 0 {
    every item: Item, week: Week { @shelf(item, week) == (old self).shelf(item, week) }
  }

  // A return never adds to what a week sold.
  claim if sales.units < 0 {
    every item: Item, week: Week {
      (@shelf(item, week)?.units else 0) <= ((old self).shelf(item, week)?.units else 0)
    }
  }

  week = week_of(sales.week)
  if week > @last_week { return }

  item = Item { warehouse: sales.warehouse, product: @successors.current(sales.product) }
  is_old_code = sales.product != item.product
  @records.get_or_insert(item, Record {}).add(sales, week, is_old_code, proof_only(@last_week))
  @rows = proof_only(@rows + [sales])
}

fn Record.add(edit self, sales: Sales, week: Week, is_old_code: Bool, last_week: ProofOnly<Week>)
    fails RepeatedWeek {
  claim every other: Week {
    @tally(other)
      == if succeeds and other == week {
        (old self).tally(week).plus(sales, is_old_code)
      } else {
        (old self).tally(other)
      }
  }

  claim if sales.units <= 0 {
    every other: Week {
      (@shelves.get(other)?.units else 0) <= ((old @shelves).get(other)?.units else 0)
    }
  }

  claim @changeover
    == if succeeds and sales.units > 0 and not is_old_code {
      min(week, old @changeover else week)
    } else {
      old @changeover
    }

  claim units_between(self, last_week - 51, last_week)
      == units_between(old self, last_week - 51, last_week)
        + if succeeds and 0 <= last_week - week < 52 { Int(sales.units) } else { 0 } by {
    one_week_changes(old self, self, week, last_week - 51, last_week)
  }

  edit weeks = @reported.get_or_insert(sales.product, Set())
  if weeks.has(week) { fail RepeatedWeek { sales } }
  weeks.add(week)

  if sales.units == 0 and sales.days_in_stock == 0 { return }

  if sales.units > 0 and not is_old_code and not is_from(@changeover, week) { @change_over(week) }

  tally = @tally(week).plus(sales, is_old_code)
  if tally.returned > 0 or tally.days == 0 or tally.leftover_days > 0 or @tallies.has(week) {
    @tallies[week] = tally
  }

  put_shelf(edit @shelves, week, tally.shelf(is_from(@changeover, week)))
}

// Rows come in any order, so later weeks' leftovers may already be on the shelf.
fn Record.change_over(edit self, first: Week) {
  proved require not is_from(@changeover, first)

  claim identical(self, Record { ..old self, shelves: @shelves, changeover: first })
  claim every week: Week { @tally(week) == (old self).tally(week) }

  for week, tally in @tallies {
    invariant every other: Week {
      @tallies.has(other) or @shelves.get(other) == (old @shelves).get(other)
    }

    invariant every other, kept in @tallies {
      is_shelf_for(
        @shelves.get(other),
        kept,
        if _rest.has(other) { is_from(@changeover, other) } else { first <= other },
      )
    }

    if first <= week and not is_from(@changeover, week) {
      put_shelf(edit @shelves, week, tally.shelf(true))
    }
  }

  @changeover = first
}

fn put_shelf(edit shelves: Map<Week, Shelf>, week: Week, shelf: Shelf?) {
  if shelf is some(stocked) { shelves[week] = stocked } else { shelves.swap_remove(week) }
}

spec fn History.has_row(self, item: Item, code: Code, week: Week) -> Bool {
  @records.get(item) is some(record)
    and record.reported.get(code) is some(weeks)
    and weeks.has(week)
}

spec fn History.shelf(self, item: Item, week: Week) -> Shelf? {
  if @records.get(item) is some(record) { record.shelves.get(week) } else { none }
}

spec fn History.units(self, item: Item, week: Week) -> Int { tally_at(@records, item, week).units }
