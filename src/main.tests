// These tests run the real main on a simulated machine.
import csv
import server/scenarios { CommandResult, run_command, write_file }
import ./helpers { sells }

const sales = """
  warehouse,product,week,units,days_in_stock
  MTY,0750100000017,2026-12-28,19,7
  MTY,beans,2026-12-28,81,7
  GDL,salt,2026-12-28,0,0
  GDL,old beans,2026-12-28,6,3
  """

fn with_tool(scene: fn()) {
  files: List<(Str, [u8])> = [
    ("sales", sales),
    ("margins", "product,margin\nbeans,1\n0750100000017,1\n"),
    ("links", "old_code,new_code\nold beans,beans\n"),
  ]
  scenarios.run(main, autostart: false, files: files, scene)
}

const command = "sales margins --through 2027-01-03 --replacements links --new-weeks 0"

// Keeps each row's warehouse, product, class and previous class.
fn classes_in(output: Str) -> Text {
  csv.rows(output, ',')[1..].map(cells => cells[..4].join(",")).join(" ")
}

test "the report is in order of warehouse and rank" with scenarios {
  with_tool(() => {
    result = run_command(command)
    expect result.exit_code == 0 and result.stderr == ""
    expect classes_in(result.stdout)
      == "GDL,beans,AZ, GDL,salt,UNRATED, MTY,beans,AZ, MTY,0750100000017,BZ,"
    expect csv.rows(result.stdout, ',')[4].join(",")
      == "MTY,0750100000017,BZ,,2,19.00,81.00,AZ,3.00,,,,,,,,189,"
        + "ranks 2, behind 81.00% of contribution | "
        + "too few ordinary weeks or sales to measure variation | judged on 7 days in stock"
  })
}

test "one run's report holds the next run's classes until they clear the margin" with scenarios {
  with_tool(() => {
    write_file("last", run_command(command).stdout)
    next = "{command} --previous last --a-share 82"
    expect classes_in(run_command(next).stdout).ends_with("0750100000017,BZ,BZ")
    expect classes_in(run_command("{next} --margin 0.5").stdout).ends_with("0750100000017,AZ,BZ")
  })
}

fn refusal(exit_code: u8, message: Str) -> CommandResult {
  CommandResult { exit_code, stderr: "stock-classes: {message}\n" }
}

test "bad data is refused with 1, and nothing is printed" with scenarios {
  with_tool(() => {
    expect run_command("sales margins --through 2027-01-03")
      == refusal(1, "these products have sales but no margin: old beans")
    expect run_command("{command} --promotions margins")
      == refusal(1, "margins: there's no column called week")

    write_file("links", "old_code,new_code\na,b\nb,a\n")
    expect run_command(command) == refusal(1, "the replacements of a go round in a circle")
  })
}

test "data that contradicts itself is refused, and the product is named" with scenarios {
  with_tool(() => {
    write_file("last", "warehouse,product,class\nGDL,salt,AX\nGDL,salt,DEAD\n")
    expect run_command("{command} --previous last")
      == refusal(1, "salt has two different previous classes in GDL")

    write_file("margins", "product,margin\nbeans,1\nbeans,2\n")
    expect run_command(command) == refusal(1, "beans has two different margins")

    write_file("links", "old_code,new_code\na,b\na,c\n")
    expect run_command(command) == refusal(1, "a is replaced by two different products")
  })
}

test "a missing file or a bad option is refused with 2" with scenarios {
  with_tool(() => {
    expect run_command("{command} --previous gone") == refusal(2, "gone: no such file or folder")

    option = each("--margin -1", "--a-share 96", "--x-variation 101", "--margin-weeks 26")
    result = run_command("{command} {option}")
    expect result.exit_code == 2 and result.stdout == ""
  })
}

test "a delisted product comes after the ranked ones, until it's listed again" with scenarios {
  with_tool(() => {
    write_file("gone", "product,week,warehouse\nbeans,2026-12-30,\nbeans,2027-01-04,GDL\n")
    first = run_command("{command} --delistings gone").stdout
    expect classes_in(first)
      == "GDL,beans,AZ, GDL,salt,UNRATED, MTY,0750100000017,AZ, MTY,beans,DELISTED,"
    expect csv.rows(first, ',')[4].join(",")
      == "MTY,beans,DELISTED,,,0.00,,,,,,,,,,,,"
        + "delisted from the week of 2026-12-28 | still on the shelf in the last week"

    write_file("last", first)
    expect classes_in(run_command("{command} --previous last").stdout)
      .contains("MTY,beans,AZ,DELISTED")
  })
}

test "two delisting weeks for one code are refused" with scenarios {
  with_tool(() => {
    write_file("gone", "product,week\nTELE,2026-03-02\nTELE,2026-03-09\n")
    expect run_command("{command} --delistings gone")
      == refusal(1, "TELE has two different delisting weeks")
  })
}

test "the calendar makes a product S, in the warehouse that it names" with scenarios {
  with_tool(() => {
    write_file("seasons", "product,from,to,warehouse\nold beans,2027-11-01,2027-11-30,GDL\n")
    expect classes_in(run_command("{command} --seasons seasons").stdout)
      == "GDL,beans,AS, GDL,salt,UNRATED, MTY,beans,AZ, MTY,0750100000017,BZ,"
  })
}

test "a backward season is refused, and so is a long one if its product is stocked" with scenarios {
  with_tool(() => {
    write_file("seasons", "product,from,to\nROSCA,2026-01-06,2026-01-05\n")
    expect run_command("{command} --seasons seasons")
      == refusal(1, "ROSCA has a season that ends before it begins")

    write_file(
      "seasons",
      "product,from,to\nsalt,2026-01-05,2026-07-05\nsalt,2026-07-06,2027-01-04\n",
    )
    expect run_command("{command} --seasons seasons")
      == refusal(1, "salt has a season of over 52 weeks in GDL")

    write_file("seasons", "product,from,to\nROSCA,2026-01-05,2027-01-04\n")
    expect run_command("{command} --seasons seasons") == run_command(command)
  })
}

test "returns are read down to their limit, but not as a week's second row" with scenarios {
  with_tool(() => {
    write_file("sales", "{sales}\nGDL,beans,2026-12-21,-3,4")
    expect run_command(command).stdout.contains("\nGDL,beans,AZ,,1,3.00,")

    write_file("sales", "{sales}\nGDL,beans,2026-12-21,-4294967295,4")
    expect run_command(command).stdout.contains("\nGDL,beans,CZ,,1,0.00,")

    write_file("sales", "{sales}\nGDL,beans,2026-12-21,-4294967296,4")
    expect run_command(command)
      == refusal(1, "sales: units: must be from -4294967295 to 4294967295, on line 6")

    write_file("sales", "{sales}\nMTY,beans,2026-12-28,-1,7")
    expect run_command(command)
      == refusal(1, "sales: beans in MTY already has a row for the week of 2026-12-28, on line 6")
  })
}

test "a contribution that's too large to count is refused with 1" with scenarios {
  with_tool(() => {
    rows = sells("CAFE", 100, "2024-01-01", "2026-12-28").map(row => "GDL,CAFE,{row.week},100,7\n")
    write_file("sales", "warehouse,product,week,units,days_in_stock\n{rows.join("")}")
    write_file("margins", "product,margin\nCAFE,90000000000000000\n")
    expect run_command("sales margins --through 2027-01-03")
      == refusal(1, "the contribution of CAFE is too large to count")
  })
}
