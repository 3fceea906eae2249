// Follows links from old product codes to their replacements.
import csv

pub type Code = Text where not it.is_empty(), "can't be blank"

pub data Replacement { old_code: Code, new_code: Code }
pub Replacement is csv.Csv

pub type LinkError =
  | circular(Code)
  | split(Code)  // Its sales can't go to both successors, and nothing says how to share them.

pub LinkError is Shown {
  fn text(self) -> Text {
    match self {
      :circular(code) => "the replacements of {code} go round in a circle"
      :split(code) => "{code} is replaced by two different products"
    }
  }
}

// Maps each replaced code to the code at the end of its chain.
pub type Successors { current_codes: Map<Code, Code> = Map() }

// Returns the code that a product is sold under now.
pub fn Successors.current(self, code: Code) -> Code { @current_codes.get(code) else code }

// Chains may be in any order, and several old codes may share a successor.
pub fn Successors.new(links: [Replacement]) -> Successors fails LinkError {
  // An old code and its replacement are always the same product.
  claim if succeeds {
    every link in links {
      result.current(link.old_code) == result.current(link.new_code)
    }
  }

  // No product is known by a code that was replaced, and only those codes change.
  claim if succeeds {
    every code: Code {
      not is_replaced(links, result.current(code))
        and (is_replaced(links, code) or result.current(code) == code)
    }
  }

  next_codes = Map.of(links, link => (link.old_code, link.new_code))
  var successors = Successors {}
  for code, _ in next_codes {
    successors.current_codes[code] = end_of_chain(next_codes, code)
  }

  // A code may have two links, as long as both lead to the same product.
  for link in links {
    if successors.current(link.old_code) != successors.current(link.new_code) {
      fail :split(link.old_code)
    }
  }

  successors
}

spec fn is_replaced(links: [Replacement], code: Code) -> Bool {
  any link in links { link.old_code == code }
}

fn end_of_chain(next_codes: Map<Code, Code>, start: Code) -> Code fails LinkError {
  claim if succeeds { not next_codes.has(result) }

  // A chain that takes more steps than there are links has used one of them twice.
  var code = start
  for _ in 0..=next_codes.size { code = next_codes.get(code) else return code }

  fail :circular(start)
}
