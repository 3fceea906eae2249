import ./demand { Demand }
import ./distances { Distances, Gap }
import ./evidence { Evidence }
import ./facts { EarlierClass }
import ./helpers { seller }
import ./ranking { Place }
import ./successors { Code }
import ./tables { read_previous }

// No product has all of these at once, but each value differs, so that two can't be swapped.
const full = Assessment {
  class: :rated(:b, :variable),
  place: Place { rank: 7, share_ahead: 81.50 },
  reasons: [:seasonal(71.25), :may_be_seasonal],
  distances: Distances {
    share: Gap { next: :rated(:a, :variable), points: 3.50 },
    variation: Gap { next: :rated(:b, :erratic), points: 12.00 },
    season: Gap { next: :rated(:b, :seasonal), points: 52.00 },
    days_until_rated: 63,
    days_until_dead: 175,
  },
  evidence: Evidence {
    demand: Demand {
      ..seller,
      shelf_days: 700,
      quiet_days: 14,
      variation: 90.00,
      season_score: 20.00,
    },
    contribution: 123.45,
    previous: :rated(:c, :steady),
    replaced_codes: [],
  },
}

test "each value is printed under its own name" {
  rows = csv.rows(report(Map.of_pairs([(Item { warehouse: "GDL", product: "a" }, full)])), ',')
  expect List.filled_by(rows[0].size, at => "{rows[0][at]}={rows[1][at]}").join(" ")
    == "warehouse=GDL product=a class=BY previous=CX rank=7 contribution=123.45 "
      + "share_ahead=81.50 share_next=AY share_distance=3.50 "
      + "variation=90.00 variation_next=BZ variation_distance=12.00 "
      + "season_score=20.00 season_next=BS season_distance=52.00 "
      + "days_until_rated=63 days_until_dead=175 "
      + "reasons=its season repeats, with a score of 71.25 | "
      + "may be seasonal, as its peak came in an earlier year too"
}

// A code that came back changed would lose its previous class, and the margin with it.
test "the next run reads back every product's class" (
  warehouse: Code,
  product: Code,
  class: Class,
) {
  item = Item { warehouse, product }
  if warehouse != warehouse.trim() or product != product.trim() { return }
  printed = report(Map.of_pairs([(item, Assessment { ..full, class })]))
  expect read_previous(printed) == [EarlierClass { warehouse, product, class }]
}
