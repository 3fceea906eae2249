// Gathers the rows of weekly sales by warehouse and current product code, and claims that each one
// counts once. record.stet says how a week is stored.
import csv
import time
import ./record { Record, Shelf, Tally, Units, has_no_sale, units_between }
import ./successors { Code, Successors, is_padded, trimmed }
import ./weeks { Days, Week, week_of }

// One row of the planners' weekly sales. `week` is any day of that week.
pub data Sales {
  warehouse: Code,
  product: Code,
  week: time.Date,
  units: Units,
  days_in_stock: Days,
}

pub Sales is csv.Csv

fn Sales.trimmed(self) -> Sales {
  Sales { ..self, warehouse: trimmed(@warehouse), product: trimmed(@product) }
}

// A product in one warehouse, by its current code.
pub data Item { warehouse: Code, product: Code }

pub data RepeatedWeek { sales: Sales }

pub RepeatedWeek is Shown {
  fn text(self) -> Text {
    "{@sales.product} in {@sales.warehouse} already has a row for the week of {@sales.week}"
  }
}

pub type History {
  pub readonly successors: Successors,
  pub readonly last_week: Week,
  pub readonly records: Map<Item, Record>,
  // The rows that were accepted, up to the last week. Only claims use them, and they aren't stored.
  pub readonly rows: ProofOnly<List<Sales>> = proof_only([]),
}
  // A product's units for the year are those of its rows, under any of its codes, each taken once.
  claim every item: Item {
    year_units(@records, item, @last_week) == units_sold(@rows, @successors, item, @last_week)
  }

  // So are its units for each week, and its returns are those of the negative rows.
  claim every item: Item, week: Week {
    tally_at(@records, item, week).units == units_in_rows(@rows, @successors, item, week)
      and tally_at(@records, item, week).returned
        == returned_in_rows(@rows, @successors, item, week)
  }

  // Each row shows in its week's tally, and a sale of the current code in its product's changeover.
  claim every row in @rows {
    @records.get(row.item(@successors)) is some(record) and shows_row(record, row, @successors)
  }

  // They show nothing else.
  claim every item: Item, week: Week {
    comes_from_rows(tally_at(@records, item, week), item, week, @rows, @successors)
  }

  claim every item, record in @records {
    if record.changeover is some(week) {
      any row in @rows {
        row.is_of(item, week, @successors) and row.product == item.product and row.units > 0
      }
    }
  }

spec fn shows_row(record: Record, row: Sales, successors: Successors) -> Bool {
  week = week_of(row.week)
  tally = record.tally(week)
  days = if row.is_old_and_unsold(successors) { tally.old_unsold_days } else { tally.days }
  row.days_in_stock <= days
    and (row.units <= 0 or tally.has_sale)
    and (row.units <= 0
      or row.product != successors.current(row.product)
      or record.has_changed_over(week))
}

spec fn comes_from_rows(
  tally: Tally,
  item: Item,
  week: Week,
  rows: [Sales],
  successors: Successors,
) -> Bool {
  (tally.days == 0 or any row in rows {
    row.is_of(item, week, successors)
      and not row.is_old_and_unsold(successors)
      and row.days_in_stock == tally.days
  })
    and (tally.old_unsold_days == 0 or any row in rows {
      row.is_of(item, week, successors)
        and row.is_old_and_unsold(successors)
        and row.days_in_stock == tally.old_unsold_days
    })
    and (not tally.has_sale
      or any row in rows { row.is_of(item, week, successors) and row.units > 0 })
}

spec fn Sales.is_old_and_unsold(self, successors: Successors) -> Bool {
  @product != successors.current(@product) and @units <= 0
}

pub spec fn units_in_rows(rows: [Sales], successors: Successors, item: Item, week: Week) -> Int {
  rows.sum(row => if row.is_of(item, week, successors) { row.units } else { 0 })
}

spec fn returned_in_rows(rows: [Sales], successors: Successors, item: Item, week: Week) -> Int {
  rows.sum(row => if row.is_of(item, week, successors) and row.units < 0 { -row.units } else { 0 })
}

// What a product's rows sold in the 52 weeks that end with `last_week`, net of returns.
pub spec fn units_sold(rows: [Sales], successors: Successors, item: Item, last_week: Week) -> Int {
  rows.sum(row => if row.item(successors) == item and 0 <= last_week - week_of(row.week) < 52 {
    Int(row.units)
  } else {
    0
  })
}

pub spec fn Sales.item(self, successors: Successors) -> Item {
  Item { warehouse: @warehouse, product: successors.current(@product) }
}

pub spec fn Sales.is_of(self, item: Item, week: Week, successors: Successors) -> Bool {
  @item(successors) == item and week_of(@week) == week
}

spec fn year_units(records: Map<Item, Record>, item: Item, last_week: Week) -> Int {
  if records.get(item) is some(record) {
    units_between(record, last_week - 51, last_week)
  } else {
    0
  }
}

spec fn tally_at(records: Map<Item, Record>, item: Item, week: Week) -> Tally {
  if records.get(item) is some(record) { record.tally(week) } else { Tally {} }
}

pub proof fn the_changeover_is_the_first_sale(history: History, item: Item, week: Week) {
  require history.records.has(item)

  claim history.records[item].has_changed_over(week) == has_sold_by(week, item, history)
}

// The current code itself has a positive row in that warehouse, in this week or an earlier one.
pub spec fn has_sold_by(week: Week, item: Item, history: History) -> Bool {
  any row in history.rows {
    row.item(history.successors) == item
      and row.product == item.product
      and row.units > 0
      and week_of(row.week) <= week
  }
}

// Every positive row is a sale on its product's shelf.
pub proof fn a_positive_row_is_a_sale(history: History, row: Sales) {
  require history.rows.has(row)

  claim history.records.get(row.item(history.successors)) is some(record)
    and (row.units <= 0 or (record.shelf(week_of(row.week)) is some(shelf) and shelf.has_sale))
}

// Without a positive row, none of a product's weeks has a sale, or comes to more than zero.
pub proof fn only_a_positive_row_sells(history: History, item: Item) {
  require every row in history.rows { row.item(history.successors) != item or row.units <= 0 }

  claim if history.records.get(item) is some(record) { has_no_sale(record) }
}

// Starts a history that ends with the week that holds `through`.
pub fn History.new(through: time.Date, take successors: Successors) -> History {
  claim result.records.is_empty() and result.rows.is_empty()
  claim result.last_week == week_of(through) and identical(result.successors, old successors)

  History { successors, last_week: week_of(through), records: Map() }
}

pub fn History.item(self, warehouse: Code, code: Code) -> Item {
  Item { warehouse: trimmed(warehouse), product: @successors.current(code) }
}

// Adds a row, in any order. A row from after the history's last week is left out.
pub fn History.add(edit self, sales: Sales) fails RepeatedWeek {
  spec row = sales.trimmed()
  spec target = row.item(old @successors)
  spec row_week = week_of(row.week)
  spec is_in_time = row_week <= old @last_week
  spec is_counted = succeeds and is_in_time

  claim identical(self, History { ..old self, records: @records, rows: @rows })
  claim @rows == if is_counted { old @rows + [row] } else { old @rows }

  // A row is refused exactly when its code already has one for that week.
  claim fails == (is_in_time and (old self).has_row(target, row.product, row_week))
  claim every item: Item, code: Code, week: Week {
    @has_row(item, code, week)
      == ((old self).has_row(item, code, week)
        or (is_counted and item == target and code == row.product and week == row_week))
  }

  // Its product is now stocked, and its units go to that product's week and nowhere else.
  claim every item: Item {
    @records.has(item) == ((old @records).has(item) or (is_counted and item == target))
  }

  claim every item: Item, week: Week {
    @units(item, week)
      == (old self).units(item, week)
        + if is_counted and item == target and week == row_week { row.units } else { 0 }
  }

  // An empty week leaves no trace on any shelf.
  claim if row.units == 0 and row.days_in_stock == 0 {
    every item: Item, week: Week { @shelf(item, week) == (old self).shelf(item, week) }
  }

  // A return never adds to what a week sold.
  claim if row.units < 0 {
    every item: Item, week: Week {
      (@shelf(item, week)?.units else 0) <= ((old self).shelf(item, week)?.units else 0)
    }
  }

  // Few rows are padded, and there may be millions, so the others aren't copied.
  if is_padded(sales.warehouse) or is_padded(sales.product) {
    @add_trimmed(sales.trimmed())
  } else {
    @add_trimmed(sales)
  }
}

fn History.add_trimmed(edit self, sales: Sales) fails RepeatedWeek {
  week = week_of(sales.week)
  if week > @last_week { return }

  item = Item { warehouse: sales.warehouse, product: @successors.current(sales.product) }
  edit record = @records.get_or_insert(item, Record())
  prove units_between(record, @last_week - 51, @last_week)
    == year_units(old @records, item, @last_week)

  is_old_code = sales.product != item.product
  if not record.add(sales.product, week, sales.units, sales.days_in_stock, is_old_code) {
    fail RepeatedWeek { sales }
  }

  prove every other: Item, at: Week {
    if other == item and at == week {
      tally_at(@records, other, at).units == tally_at(old @records, other, at).units + sales.units
        and tally_at(@records, other, at).returned
          == tally_at(old @records, other, at).returned + max(-sales.units, 0)
    } else {
      tally_at(@records, other, at) == tally_at(old @records, other, at)
    }
  }

  prove every other: Item {
    year_units(@records, other, @last_week)
      == year_units(old @records, other, @last_week)
        + if other == item and @last_week - week < 52 { Int(sales.units) } else { 0 }
  }

  @rows = proof_only(@rows + [sales])
}

spec fn History.has_row(self, item: Item, code: Code, week: Week) -> Bool {
  @records.get(item) is some(record) and record.is_reported(code, week)
}

spec fn History.shelf(self, item: Item, week: Week) -> Shelf? {
  if @records.get(item) is some(record) { record.shelf(week) } else { none }
}

spec fn History.units(self, item: Item, week: Week) -> Int { tally_at(@records, item, week).units }
