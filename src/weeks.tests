import ./helpers { date }

test "a week runs from Monday to Sunday" {
  expect week_of(date("2027-01-04")) == week_of(date("2027-01-10"))
  expect week_of(date("2027-01-04")) == week_of(date("2027-01-03")) + 1
  expect week_of(date("1969-12-28")) == -1
}
