fn linked(pairs: [(Code, Code)]) -> Successors {
  Successors(pairs.map(((old_code, new_code)) => Replacement { old_code, new_code }))
}

test "a chain is followed to its end, in any order" {
  successors = linked(each([("a", "b"), ("b", "c")], [("b", "c"), ("a", "b")]))
  expect successors.current(each("a", "b", "c")) == "c"
  expect successors.current("other") == "other"
}

test "several codes can share a successor" {
  expect linked([("a", "c"), ("b", "c")]).current(each("a", "b")) == "c"
}

test "a repeated link and a shortcut are harmless" {
  expect linked([("a", "b"), ("a", "b")]).current("a") == "b"
  expect linked([("a", "b"), ("a", "c"), ("b", "c")]).current("a") == "c"
}

expect linked([("a", "b"), ("a", "c")]) fails :split("a")
expect linked([("a", "a")]) fails :circular("a")
expect linked([("x", "a"), ("a", "b"), ("b", "a")]) fails :circular("x")

test "a circle that has a way out is refused, with its rows in any order" {
  var rows: List<(Code, Code)> = [("a", "b"), ("b", "a")]
  rows.swap(0, each(0, 1))
  rows.insert(each(0..=2), ("b", "c"))
  expect linked(rows) fails :circular(_)
}

test "a code that replaces itself is refused, even if it has another link" {
  expect linked(each([("a", "a"), ("a", "b")], [("a", "b"), ("a", "a")])) fails :circular("a")
}

// The model. These are the codes that one link or more lead to.
fn reached_from(start: Code, pairs: [(Code, Code)]) -> Set<Code> {
  var reached = Set<Code>()
  for _ in pairs {
    for (from, to) in pairs {
      if from == start or reached.has(from) { reached.add(to) }
    }
  }

  reached
}

fn ends_of(start: Code, pairs: [(Code, Code)]) -> List<Code> {
  reached = reached_from(start, pairs).keys()
  if reached.is_empty() { return [start] }
  reached.filter(code => pairs.all(pair => pair.0 != code))
}

const codes: List<Code> = ["a", "b", "c", "d"]

test "any four links among four codes match the model" {
  set_time_limit(120s)
  all_pairs = codes.flat_map(from => codes.map(to => (from, to)))

  // The first link is from "a" to itself or to "b", since the others only rename the codes.
  for choice in 0..2 * 16.pow(3) {
    pairs = [3, 2, 1, 0].map(digit => all_pairs[choice / 16.pow(digit) % 16])
    has_circle = codes.any(code => reached_from(code, pairs).has(code))
    successors = linked(pairs) catch e {
      expect match e {
        :circular(_) => has_circle
        :split(code) => ends_of(code, pairs).size > 1
      }

      continue
    }

    expect not has_circle
    for code in codes {
      expect (pairs, [successors.current(code)]) == (pairs, ends_of(code, pairs))
    }
  }
}
