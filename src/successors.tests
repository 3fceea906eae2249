fn linked(pairs: [(Code, Code)]) -> Successors {
  Successors(pairs.map(((old_code, new_code)) => Replacement { old_code, new_code }))
}

test "a chain is followed to its end, in any order" {
  successors = linked(each([("a", "b"), ("b", "c")], [("b", "c"), ("a", "b")]))
  expect successors.current(each("a", "b", "c")) == "c"
  expect successors.current("other") == "other"
}

test "several codes can share a successor" {
  expect linked([("a", "c"), ("b", "c")]).current(each("a", "b")) == "c"
}

test "a repeated link and a shortcut are harmless" {
  expect linked([("a", "b"), ("a", "b")]).current("a") == "b"
  expect linked([("a", "b"), ("a", "c"), ("b", "c")]).current("a") == "c"
}

expect linked([("a", "b"), ("a", "c")]) fails :split("a")
expect linked([("a", "a")]) fails :circular("a")
expect linked([("x", "a"), ("a", "b"), ("b", "a")]) fails :circular("x")
