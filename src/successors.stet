// Follows links from old product codes to their replacements.
import csv

// These are ignored around a code, as they are around a cell of the command's files.
const spaces = ascii_set(" \t")

pub type Code = Text where it.bytes.any(byte => not spaces.has(byte)), "can't be blank"

// Every code that a caller gives goes through this before it's compared with another.
pub fn trimmed(code: Code) -> Code {
  claim not is_padded(result) and (is_padded(code) or result == code)

  code.trim_chars(spaces)
}

pub fn is_padded(code: Code) -> Bool { spaces.has(code[0]) or spaces.has(code[code.size - 1]) }

pub data Replacement { old_code: Code, new_code: Code }
pub Replacement is csv.Csv

fn Replacement.trimmed(self) -> Replacement {
  Replacement { old_code: trimmed(@old_code), new_code: trimmed(@new_code) }
}

pub type LinkError =
  | circular(Code)
  | split(Code)  // Its sales can't go to both successors, and nothing says how to share them.

pub LinkError is Shown {
  fn text(self) -> Text {
    match self {
      :circular(code) => "the replacements of {code} go round in a circle"
      :split(code) => "{code} is replaced by two different products"
    }
  }
}

// Maps each replaced code to the code at the end of its chain.
pub type Successors { current_codes: Map<Code, Code> = Map() }

// Returns the code that a product is sold under now.
pub fn Successors.current(self, code: Code) -> Code {
  claim result == @end_of(trimmed(code))

  if is_padded(code) { @end_of(trimmed(code)) } else { @end_of(code) }
}

// The same, for a code that has been trimmed.
fn Successors.end_of(self, code: Code) -> Code { @current_codes.get(code) else code }

// Chains may be in any order, and several old codes may share a successor.
pub fn Successors.new(links: [Replacement]) -> Successors fails LinkError {
  spec given = links.map(link => link.trimmed())

  // An old code and its replacement are always the same product.
  claim if succeeds {
    every link in links {
      result.current(link.old_code) == result.current(link.new_code)
    }
  }

  // No product is known by a code that was replaced, and only those codes change.
  claim if succeeds {
    every code: Code {
      not is_replaced(given, result.current(code))
        and (is_replaced(given, trimmed(code)) or result.current(code) == trimmed(code))
    }
  }

  // Each code's current one is at the end of its own links, so unlinked codes stay apart.
  claim if succeeds {
    every code: Code { leads_to(given, trimmed(code), result.current(code)) }
  }

  // Every circle is refused, and nothing is refused but a circle or a code with two successors.
  claim if has_circle(given) { fails }
  claim if fails :circular(_) { has_circle(given) }
  claim if fails :split(code) { has_two_successors(given, code) }

  bare_links = links.map(link => link.trimmed())
  prove identical(bare_links, given)

  // Chains are settled from their ends. A link waits until its new code has no links left, so those
  // in a circle wait forever, even if it has a way out.
  var successors = Successors {}, waiting = copy bare_links
  while not waiting.is_empty() {
    invariant every link in waiting { bare_links.has(link) }
    invariant every link in bare_links {
      waiting.has(link) or (successors.follows(link) and not is_replaced(waiting, link.new_code))
    }

    invariant every code, product in successors.current_codes {
      is_replaced(bare_links, code) and ends_at(bare_links, code, product)
    }

    invariant every circle: List<Replacement> {
      if is_endless(circle, bare_links) {
        every link in circle { waiting.has(link) }
      }
    }

    unsettled = Set.of(waiting.map(link => link.old_code))
    prove every code: Code { unsettled.has(code) == is_replaced(waiting, code) }
    ready = waiting.filter(link => not unsettled.has(link.new_code))
    prove if ready.is_empty() { is_endless(waiting, bare_links) }
    if ready.is_empty() { fail :circular(waiting[0].old_code) }

    prove every link in ready {
      ends_at(bare_links, link.old_code, successors.end_of(link.new_code))
    }

    successors.settle(ready)
    waiting.retain(link => unsettled.has(link.new_code))
  }

  successors
}

// Gives each link's old code the current code of its new one.
fn Successors.settle(edit self, ready: [Replacement]) fails LinkError {
  proved require every link in ready { not is_replaced(ready, link.new_code) }

  claim if succeeds {
    every link in ready { @follows(link) }
  }

  claim every code, product in old @current_codes { @current_codes.get(code) == product }
  claim every code, product in @current_codes {
    (old @current_codes).get(code) == product or any link in ready {
      link.old_code == code and (old self).end_of(link.new_code) == product
    }
  }

  claim never fails :circular(_)
  claim if fails :split(code) {
    any link in ready {
      link.old_code == code
        and @current_codes.has(code)
        and @end_of(code) != (old self).end_of(link.new_code)
    }
  }

  for link in ready {
    // A code may have two links, as long as both lead to the same product.
    product = @end_of(link.new_code)
    if @current_codes.get_or_insert(link.old_code, product) != product {
      fail :split(link.old_code)
    }
  }
}

spec fn Successors.follows(self, link: Replacement) -> Bool {
  @current_codes.get(link.old_code) == @end_of(link.new_code)
}

spec fn is_replaced(links: [Replacement], code: Code) -> Bool {
  any link in links { link.old_code == code }
}

// True if `to` is `from`, or is reached from it by links: no group of codes that holds `from`, and
// that no link leads out of, can be without `to`.
spec fn leads_to(links: [Replacement], from: Code, to: Code) -> Bool {
  every group: Set<Code> {
    if group.has(from) and has_no_way_out(group, links) { group.has(to) }
  }
}

spec fn has_no_way_out(group: Set<Code>, links: [Replacement]) -> Bool {
  every link in links {
    if group.has(link.old_code) { group.has(link.new_code) }
  }
}

spec fn has_circle(links: [Replacement]) -> Bool {
  any circle: List<Replacement> { is_endless(circle, links) }
}

// True if each of `chosen` leads to another of them, so that following them has to go round.
spec fn is_endless(chosen: [Replacement], links: [Replacement]) -> Bool {
  not chosen.is_empty()
    and every link in chosen { links.has(link) and is_replaced(chosen, link.new_code) }
}

spec fn has_two_successors(links: [Replacement], code: Code) -> Bool {
  any one: Code, other: Code {
    one != other and ends_at(links, code, one) and ends_at(links, code, other)
  }
}

spec fn ends_at(links: [Replacement], code: Code, end: Code) -> Bool {
  leads_to(links, code, end) and not is_replaced(links, end)
}
