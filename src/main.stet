// The command: reads the planners' files, calls the library and prints its report.
import cli
import io
import system
import time
import ./classes { Policy }
import ./facts { Facts }
import ./history { History }
import ./report { report }
import ./stock_classes { classify }
import ./successors { Successors }
import ./tables

// Classes each warehouse's products by importance and steadiness of demand, and prints them as CSV.
data Options {
  sales: cli.File,          // CSV of warehouse, product, week, units, days_in_stock
  margins: cli.File,        // CSV of product, margin, and optionally warehouse
  through: time.Date,       // a day in the last week to count
  promotions: cli.File?,    // CSV of product, week, and optionally warehouse
  replacements: cli.File?,  // CSV of old_code, new_code
  seasons: cli.File?,       // CSV of product, from, to, and optionally warehouse
  delistings: cli.File?,    // CSV of product, week, and optionally warehouse
  previous: cli.File?,      // the output of the last run
  policy: Policy,
}

Options is cli.Cli {
  sales as "SALES", margins as "MARGINS", through as "--through DATE"
}

data BadInput { message: Text }

// Passes a file's text to `parse`, and names the file if that fails.
fn load<T: Owned, E: Shown>(file: cli.File, parse: fn(Str) -> T fails E) -> T
    fails BadInput | io.Error {
  text = io.read_text(file.path())
  parse(text) catch e { fail BadInput { message: "{file.text()}: {e}" } }
}

fn load_rows<T: Owned>(
  file: cli.File?,
  parse: fn(Str) -> List<T> fails tables.TableError,
) -> List<T> {
  if file is some(named) { load(named, parse) } else { [] }
}

fn run(options: Options) -> Text fails BadInput | io.Error {
  facts = Facts {
    margins: load(options.margins, tables.read_margins),
    promotions: load_rows(options.promotions, tables.read_promotions),
    previous: load_rows(options.previous, tables.read_previous),
    seasons: load_rows(options.seasons, tables.read_seasons),
    delistings: load_rows(options.delistings, tables.read_delistings),
  }

  links = load_rows(options.replacements, tables.read_replacements)
  successors = Successors(links) catch e { fail BadInput { message: "{e}" } }
  var history = History(options.through, successors)
  load(options.sales, text => tables.add_sales(edit history, text))

  report(classify(history, facts, options.policy) catch e { fail BadInput { message: "{e}" } })
}

fn report_error(exit_code: u8, message: Str) -> u8 {
  io.report(exit_code, "stock-classes: {system.unquoted_line(message)}")
}

fn main() -> u8 {
  options = cli.read<Options>("stock-classes") catch e { return cli.report(e) }
  output = run(options) catch e {
    return match e {
      BadInput(bad) => report_error(1, bad.message)
      io.Error(unreadable) => report_error(2, unreadable.unquoted())
    }
  }

  io.with_stdout(add => add(output)) catch e {
    return report_error(3, "the output is incomplete: {e}")
  }

  0
}
