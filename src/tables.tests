import time
import ./successors { Successors }

test "columns may be in any order and case, with others among them" {
  expect read_margins("\u{feff}Margin, name, Product\r\n-1.50,\"Salsa, 1 l\", 007 \r\n")
    == [Margin { product: "007", margin: -1.50 }]
}

test "a blank warehouse means all of them" {
  expect read_promotions("product,week,warehouse\na,2026-11-16,\nb,2026-11-16,GDL\n")
      .map(row => row.warehouse else "all")
    == ["all", "GDL"]
}

test "a file needs its header, even with no rows" {
  expect read_previous("warehouse,product,class\n") == []
  expect read_previous("") fails TableError { message: "there's no column called warehouse" }
  expect read_replacements("old_code,new\n") fails TableError {
    message: "there's no column called new_code",
  }
}

fn problem_with(rows: Str) -> Text {
  var history = History(time.Date.from_day_number(30_000), Successors([]))
  add_sales(edit history, "warehouse,product,week,units,days_in_stock\n{rows}") catch e {
    return "{e}"
  }

  "none"
}

test "a bad row of sales is refused with its line" {
  expect problem_with("GDL,a,2026-01-05,4294967295,7\nGDL,b,2026-01-05,-4294967295,7") == "none"
  expect problem_with("GDL,a,2026-01-05,1,8") == "days_in_stock: must be from 0 to 7, on line 2"
  expect problem_with("GDL,a,2026-01-05,{each(-4294967296, 4294967296)},7")
    == "units: must be from -4294967295 to 4294967295, on line 2"
  expect problem_with("GDL,a,2026-02-30,1,7")
    == "week: must be a date, such as 2026-01-02, on line 2"
  expect problem_with("GDL, ,2026-01-05,1,7") == "product: can't be blank, on line 2"
  expect problem_with("GDL,a,2026-01-05,1")
    == "a row has a different number of cells than the header, on line 2"
  expect problem_with("GDL,a,2026-01-05,1,7\nGDL,a,2026-01-06,1,7")
    == "a in GDL already has a row for the week of 2026-01-06, on line 3"
}
