// Reads a stretch of a product's weeks on the shelf, for variation and the season score.
import ./record { Record, Shelf, days_between }
import ./weeks { Total, Week }

// Lists the weeks on the shelf from `first` to `last`, in order, apart from those in `left_out`.
pub fn shelves_between(
  record: Record,
  first: Week,
  last: Week,
  left_out: Set<Week>,
) -> List<Shelf> {
  claim result.is_empty() == every week: Week {
    record.shelf(week) is none or week < first or week > last or left_out.has(week)
  }

  claim result == stocked_between(record, first, last, left_out)
  claim if left_out.is_empty() {
    result.sum(shelf => shelf.days) == days_between(record, first, last)
  }

  var found = List<Shelf>()
  for week in first..last + 1 {
    invariant if left_out.is_empty() {
      found.sum(shelf => shelf.days) == days_between(record, first, week - 1)
    }

    if record.shelf(week) is some(shelf) and not left_out.has(week) { found.push(shelf) }
  }

  found
}

pub spec fn stocked_between(
  record: Record,
  first: Int,
  last: Int,
  left_out: Set<Week>,
) -> List<Shelf> {
  decreases last + 1 - first
  claim result.size <= max(0, last + 1 - first)

  if last < first { return [] }
  earlier = stocked_between(record, first, last - 1, left_out)
  if Week.of(last) is some(week) and record.shelf(week) is some(shelf) and not left_out.has(week) {
    earlier + [shelf]
  } else {
    earlier
  }
}

pub fn total(shelves: [Shelf]) -> Total {
  Total { units: shelves.sum(shelf => shelf.units), days: shelves.sum(shelf => shelf.days) }
}
