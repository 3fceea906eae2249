// Follows links from old product codes to their replacements.
import csv

pub type Code = Text where not it.is_empty(), "can't be blank"

pub data Replacement { old_code: Code, new_code: Code }
pub Replacement is csv.Csv

pub type LinkError =
  | circular(Code)
  | split(Code)  // Its sales can't go to both successors, and nothing says how to share them.

pub LinkError is Shown {
  fn text(self) -> Text {
    match self {
      :circular(code) => "the replacements of {code} go round in a circle"
      :split(code) => "{code} is replaced by two different products"
    }
  }
}

// Maps each replaced code to the code at the end of its chain.
pub type Successors { current_codes: Map<Code, Code> = Map() }

// Returns the code that a product is sold under now.
pub fn Successors.current(self, code: Code) -> Code { @current_codes.get(code) else code }

// Chains may be in any order, and several old codes may share a successor.
pub fn Successors.new(links: [Replacement]) -> Successors fails LinkError {
  // An old code and its replacement are always the same product.
  claim if succeeds {
    every link in links {
      result.current(link.old_code) == result.current(link.new_code)
    }
  }

  // No product is known by a code that was replaced, and only those codes change.
  claim if succeeds {
    every code: Code {
      not is_replaced(links, result.current(code))
        and (is_replaced(links, code) or result.current(code) == code)
    }
  }

  // Chains are settled from their ends. A link waits until its new code has no links left, so those
  // in a circle wait forever, even if it has a way out.
  var successors = Successors {}, waiting = copy links
  while not waiting.is_empty() {
    invariant every link in waiting { links.has(link) }
    invariant every link in links {
      waiting.has(link) or (successors.follows(link) and not is_replaced(waiting, link.new_code))
    }

    invariant every code, product in successors.current_codes {
      is_replaced(links, code) and not is_replaced(links, product)
    }

    unsettled = Set.of(waiting.map(link => link.old_code))
    prove every code: Code { unsettled.has(code) == is_replaced(waiting, code) }
    ready = waiting.filter(link => not unsettled.has(link.new_code))
    if ready.is_empty() { fail :circular(waiting[0].old_code) }

    successors.settle(ready)
    waiting.retain(link => unsettled.has(link.new_code))
  }

  successors
}

// Gives each link's old code the current code of its new one.
fn Successors.settle(edit self, ready: [Replacement]) fails LinkError {
  proved require every link in ready { not is_replaced(ready, link.new_code) }

  claim if succeeds {
    every link in ready { @follows(link) }
  }

  claim every code, product in old @current_codes { @current_codes.get(code) == product }
  claim every code, product in @current_codes {
    (old @current_codes).get(code) == product or any link in ready {
      link.old_code == code and (old self).current(link.new_code) == product
    }
  }

  for link in ready {
    // A code may have two links, as long as both lead to the same product.
    product = @current(link.new_code)
    if @current_codes.get_or_insert(link.old_code, product) != product {
      fail :split(link.old_code)
    }
  }
}

spec fn Successors.follows(self, link: Replacement) -> Bool {
  @current_codes.get(link.old_code) == @current(link.new_code)
}

spec fn is_replaced(links: [Replacement], code: Code) -> Bool {
  any link in links { link.old_code == code }
}
