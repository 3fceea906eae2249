// Turns a made-up world into the library's inputs, and runs the library on them.
import random
import ./worlds { World, last_week, links }
import /src/calendar { Delisting, Season }
import /src/classes { Policy }
import /src/facts { EarlierClass, Facts, Margin, Promotion }
import /src/helpers { day, filled_history }
import /src/history { Item, Sales }
import /src/ranking { Pesos }
import /src/stock_classes { Assessment, classify }
import /src/successors { Code, Replacement }

// All that a caller gives the library, apart from the policy.
pub data Inputs { links: List<Replacement>, sales: List<Sales>, facts: Facts }

pub fn inputs_of(world: World, previous: List<EarlierClass>) -> Inputs {
  sales = world.rows.map(row => Sales {
    warehouse: row.warehouse,
    product: row.code,
    week: day(row.week),
    units: row.units,
    days_in_stock: row.days,
  })

  margins = world.centavos.map((product, amount) => Margin { product, margin: Pesos.units(amount) })
  promotions = world.promoted_weeks.map(week => Promotion { product: "old", week: day(week) })
  seasons = world.seasons.map(row => Season {
    product: row.code,
    from: day(row.first),
    to: day(row.last),
    warehouse: row.warehouse,
  })

  delistings = world.delistings.map(row => Delisting {
    product: row.code,
    week: day(row.first),
    warehouse: row.warehouse,
  })

  Inputs { links, sales, facts: Facts { margins, promotions, previous, seasons, delistings } }
}

pub fn Inputs.classified(self, policy: Policy = Policy {}) -> Map<Item, Assessment> {
  classify(filled_history(@sales, @links, day(last_week)), @facts, policy)
}

pub fn classified(
  world: World,
  previous: List<EarlierClass> = [],
  policy: Policy = Policy {},
) -> Map<Item, Assessment> {
  inputs_of(world, previous).classified(policy)
}

pub fn classes_of(assessments: Map<Item, Assessment>) -> List<EarlierClass> {
  assessments.map((item, assessment) => EarlierClass {
    warehouse: item.warehouse,
    product: item.product,
    class: assessment.class,
  })
}

fn padded(code: Code, edit rng: random.Rng) -> Code {
  spaces = ["", "", " ", "  ", "\t"]
  "{spaces[rng.below(5)]}{code}{spaces[rng.below(5)]}"
}

fn padded_if_given(code: Code?, edit rng: random.Rng) -> Code? { padded(try code, edit rng) }

pub fn Inputs.padded(self, edit rng: random.Rng) -> Inputs {
  Inputs {
    links: @links.map(link => Replacement {
      old_code: padded(link.old_code, edit rng),
      new_code: padded(link.new_code, edit rng),
    }),
    sales: @sales.map(row => Sales {
      ..row,
      warehouse: padded(row.warehouse, edit rng),
      product: padded(row.product, edit rng),
    }),
    facts: Facts {
      margins: @facts.margins.map(row => Margin {
        ..row,
        product: padded(row.product, edit rng),
        warehouse: padded_if_given(row.warehouse, edit rng),
      }),
      promotions: @facts.promotions.map(row => Promotion {
        ..row,
        product: padded(row.product, edit rng),
        warehouse: padded_if_given(row.warehouse, edit rng),
      }),
      previous: @facts.previous.map(row => EarlierClass {
        ..row,
        warehouse: padded(row.warehouse, edit rng),
        product: padded(row.product, edit rng),
      }),
      seasons: @facts.seasons.map(row => Season {
        ..row,
        product: padded(row.product, edit rng),
        warehouse: padded_if_given(row.warehouse, edit rng),
      }),
      delistings: @facts.delistings.map(row => Delisting {
        ..row,
        product: padded(row.product, edit rng),
        warehouse: padded_if_given(row.warehouse, edit rng),
      }),
    },
  }
}
