import ./successors { Replacement }

// "old" and "older" are both replaced by "new".
fn indexed(facts: Facts) -> FactIndex {
  links = [
    Replacement { old_code: "old", new_code: "new" },
    Replacement { old_code: "older", new_code: "new" },
  ]
  FactIndex(facts, Successors(links))
}

fn new_in(warehouse: Code) -> Item { Item { warehouse, product: "new" } }

test "a warehouse's own margin comes before the general one" {
  index = indexed(Facts {
    margins: [
      Margin { product: "new", margin: 7, warehouse: "MTY" },
      Margin { product: "new", margin: 5 },
    ],
  })

  expect index.margin(new_in("MTY")) == 7.00 and index.margin(new_in("GDL")) == 5.00
}

test "a successor needs a margin of its own" {
  expect indexed(Facts { margins: [Margin { product: "old", margin: 5 }] }).margin(new_in("GDL"))
    is none
}

test "a margin may be repeated, but not contradicted" {
  five = Margin { product: "new", margin: 5 }
  expect indexed(Facts { margins: [five, five] }).margin(new_in("GDL")) == 5.00
  expect indexed(Facts { margins: [five, Margin { ..five, margin: 6 }] }) fails :margins("new")
}

test "promotions follow a code to its successor, in one warehouse or in all" {
  index = indexed(Facts {
    margins: [],
    promotions: [
      Promotion { product: "old", week: time.Date.from_day_number(7) },
      Promotion { product: "new", week: time.Date.from_day_number(14), warehouse: "MTY" },
    ],
  })

  expect index.promoted_weeks(new_in("GDL")).keys() == [1]
  expect index.promoted_weeks(new_in("MTY")).keys().sorted() == [1, 2]
}

fn previous_of_new(rows: [(Code, Class)]) -> Class? {
  previous = rows.map(((product, class)) => EarlierClass { warehouse: "GDL", product, class })
  indexed(Facts { margins: [], previous }).previous(new_in("GDL"))
}

test "a successor with no class takes the best of those that it replaced" {
  good = Class.rated(:b, :erratic)
  expect previous_of_new([("old", :dead), ("older", good)]) == good
  expect previous_of_new([("old", good), ("older", :dead), ("new", :unrated)]) == good
  expect previous_of_new([("other", good)]) is none
}

test "a successor's own class stands, unless it was NEW or DEAD and an old code was rated" {
  good = Class.rated(:b, :erratic)
  own = each(Class.new, :dead)
  expect previous_of_new([("old", good), ("new", own)]) == good
  expect previous_of_new([("old", each(Class.new, :dead, :unrated)), ("new", own)]) == own
  expect previous_of_new([("old", :rated(:a, :steady)), ("new", good)]) == good
}

expect previous_of_new([("new", :dead), ("new", :new)]) fails :classes(_)
