// Reads the planners' CSV files. Columns are found by name, and others are ignored.
import csv
import ./calendar { Delisting, Season }
import ./facts { EarlierClass, Margin, Promotion }
import ./history { History, Sales }
import ./successors { Replacement }

pub data TableError { message: Text }

pub TableError is Shown {
  fn text(self) -> Text { @message }
}

pub fn read_replacements(text: Str) -> List<Replacement> { rows<Replacement>(text) }
pub fn read_margins(text: Str) -> List<Margin> { rows<Margin>(text, optional: ["warehouse"]) }

pub fn read_promotions(text: Str) -> List<Promotion> {
  rows<Promotion>(text, optional: ["warehouse"])
}

pub fn read_seasons(text: Str) -> List<Season> { rows<Season>(text, optional: ["warehouse"]) }

pub fn read_delistings(text: Str) -> List<Delisting> {
  rows<Delisting>(text, optional: ["warehouse"])
}

// Reads the report of an earlier run.
pub fn read_previous(text: Str) -> List<EarlierClass> { rows<EarlierClass>(text) }

pub fn add_sales(edit history: History, text: Str) {
  for_each_row<Sales>(text, [], (line, sales) => {
    history.add(sales) catch e { fail TableError { message: "{e}, on line {line}" } }
  })
}

fn rows<T: csv.Csv + Owned + Copy>(text: Str, optional: [Str] = []) -> List<T> {
  var found = List<T>()
  for_each_row<T>(text, optional, (_, row) => found.push(row))
  found
}

fn for_each_row<T: csv.Csv + Owned>(text: Str, optional: [Str], handle: fn(Int, T) fails TableError)
    fails TableError {
  options = csv.RecordOptions { allow_missing: optional, trim_cells: true }
  var reader = csv.named_reader(text, ',') catch e { fail TableError { message: "{e}" } }
  reader.rename_columns(name => name.trim().lower_ascii()) catch e {
    fail TableError { message: "{e}" }
  }

  // Otherwise an emptied file would pass for one with no rows, and all that it held would be lost.
  for name in csv.column_names<T>() {
    if not reader.names.has(name) and not optional.has(name) {
      fail TableError { message: "there's no column called {name}" }
    }
  }

  while reader.next() catch e { fail TableError { message: "{e}" } } {
    row = reader.decode<T>(options) catch e { fail TableError { message: "{e}" } }
    handle(reader.line, row)
  }
}
