// Writes the assessments as CSV, which a later run can read as its previous classes.
import csv
import ./classes { Class, Percent }
import ./history { Item }
import ./ranking { Pesos }
import ./stock_classes { Assessment }

data Row {
  warehouse: Text,
  product: Text,
  class: Class,
  previous: Class?,
  rank: Int?,
  contribution: Pesos,
  share_ahead: Percent?,
  share_next: Class?,
  share_distance: Percent?,
  variation: Percent?,
  variation_next: Class?,
  variation_distance: Percent?,
  season_score: Percent?,
  season_next: Class?,
  season_distance: Percent?,
  days_until_rated: Int?,
  days_until_dead: Int?,
  reasons: Text,
}

Row is csv.Csv

// Each warehouse's ranked products come first, in order, and then its others by code.
pub fn report(assessments: Map<Item, Assessment>) -> Text {
  var rows = assessments.map((item, assessment) => row_for(item, assessment))
  rows.sort_by(row => (row.warehouse[..], row.rank is none, row.rank else 0, row.product[..]))

  // `for_people` would put a ' before each barcode, which would then match nothing in other files.
  var writer = csv.Writer.for_programs(',', line_ending: :lf)
  writer.write_header<Row>()
  for row in rows {
    writer.write_record(row) catch _ { panic("every field of a Row fits in a cell") }
  }

  writer.take_text()
}

fn row_for(item: Item, assessment: Assessment) -> Row {
  evidence = assessment.evidence
  distances = assessment.distances
  Row {
    warehouse: item.warehouse,
    product: item.product,
    class: assessment.class,
    previous: evidence.previous,
    rank: assessment.place?.rank,
    contribution: evidence.contribution,
    share_ahead: assessment.place?.share_ahead,
    share_next: distances.share?.next,
    share_distance: distances.share?.points,
    variation: evidence.demand.variation,
    variation_next: distances.variation?.next,
    variation_distance: distances.variation?.points,
    season_score: evidence.demand.season_score,
    season_next: distances.season?.next,
    season_distance: distances.season?.points,
    days_until_rated: distances.days_until_rated,
    days_until_dead: distances.days_until_dead,
    reasons: assessment.reasons.map(reason => "{reason}").join(" | "),
  }
}
