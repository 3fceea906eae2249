const scale = Scale { lower: 80, upper: 95, margin: 2 }

test "a product with no earlier band goes by the plain boundaries" {
  expect [79, 80, 94, 95].map(value => scale.band(value, none)) == [:low, :middle, :middle, :high]
}

test "a product stays in its band until it clears the margin" {
  expect [81, 82].map(value => scale.band(value, :low)) == [:low, :middle]
  expect [77, 78, 96, 97].map(value => scale.band(value, :middle))
    == [:low, :middle, :middle, :high]
  expect [92, 93].map(value => scale.band(value, :high)) == [:middle, :high]
}

test "a jump over two boundaries has to clear each of them" {
  expect [96, 97].map(value => scale.band(value, :low)) == [:middle, :high]
  expect [78, 77].map(value => scale.band(value, :high)) == [:middle, :low]
}
