// Stores one product's weeks in one warehouse.
//
// A week is stored once, as the Tally of its rows. A row with no units and no days adds nothing, so
// it takes no Tally, but a return to an empty shelf does.
//
// The measures read a week as a Shelf. An empty week has none, so they can't take it for a week
// without demand. A Shelf's days depend on whether the current code had sold by then, and rows come
// in any order, so it isn't stored, but worked out from the Tally when it's read.
import ./successors { Code }
import ./weeks { Days, Week }

// Sales are net of returns, so a row's units may be negative.
pub type Units = Int
  where -4_294_967_295 <= it <= 4_294_967_295, "must be from -4294967295 to 4294967295"

// A run may hold many millions of tallies. With their days in bytes, each takes 24 bytes, not 40.
type TallyDays = u8 where it <= 7

// A week's rows, under all of a product's codes. When two codes were both in stock, their days may
// overlap, so only the larger number is sure to have had no empty day.
pub data Tally {
  units: Int = 0,                  // net of returns
  returned: Size = 0,              // the total of the negative rows
  days: TallyDays = 0,             // of the current code's row, and of old codes' rows with a sale
  old_unsold_days: TallyDays = 0,  // of old codes' rows with no sale
  has_sale: Bool = false,          // one of the rows is positive
} where units <= 0 or has_sale, units <= Size.largest()

fn Tally.plus(self, units: Units, days: Days, is_old_code: Bool) -> Tally {
  is_old_and_unsold = is_old_code and units <= 0
  Tally {
    units: @units + units,
    returned: @returned + max(-units, 0),
    days: if is_old_and_unsold { @days } else { max(@days, u8(days)) },
    old_unsold_days: if is_old_and_unsold {
      max(@old_unsold_days, u8(days))
    } else {
      @old_unsold_days
    },
    has_sale: @has_sale or units > 0,
  }
}

// A week on the shelf, and what returns left of its sales. It has a sale even if they left nothing.
pub data Shelf { units: Size, days: Days, has_sale: Bool } where days >= 1, units == 0 or has_sale

// After the changeover, an old code's unsold stock is only leftovers, which say nothing about
// demand. A sale shows that there was stock for a day at least.
fn Tally.shelf(self, has_changed_over: Bool) -> Shelf? {
  days = if has_changed_over { @days } else { max(@days, @old_unsold_days) }
  if not @has_sale and days == 0 { return none }
  Shelf { units: max(@units, 0), days: max(days, 1), has_sale: @has_sale }
}

pub type Record {
  tallies: Map<Week, Tally> = Map(),
  pub readonly changeover: Week? = none,  // the week of the current code's first sale
  // The weeks that have been reported under each of the product's codes, even the empty ones.
  pub readonly reported: Map<Code, Set<Week>> = Map(),
}

internal fn Record.new() -> Record { Record {} }

internal spec fn Record.is_reported(self, code: Code, week: Week) -> Bool {
  @reported.get(code) is some(weeks) and weeks.has(week)
}

// Adds a code's row to its week. Returns false, and adds nothing, if it already has one there.
internal fn Record.add(
  edit self,
  code: Code,
  week: Week,
  units: Units,
  days: Days,
  is_old_code: Bool,
) -> Bool {
  claim result == not (old self).is_reported(code, week)
  claim every other_code: Code, other: Week {
    @is_reported(other_code, other)
      == ((old self).is_reported(other_code, other) or (other_code == code and other == week))
  }

  claim every other: Week {
    @tally(other)
      == if result and other == week {
        (old self).tally(week).plus(units, days, is_old_code)
      } else {
        (old self).tally(other)
      }
  }

  claim @changeover
    == if result and units > 0 and not is_old_code {
      min(week, old @changeover else week)
    } else {
      old @changeover
    }

  claim every first: Int, last: Int {
    units_between(self, first, last)
      == units_between(old self, first, last)
        + if result and first <= week <= last { Int(units) } else { 0 }
  } by {
    one_week_changes(old self, self, week, first, last)
  }

  if not @reported.get_or_insert(code, Set()).add(week) { return false }
  if units == 0 and days == 0 { return true }

  if units > 0 and not is_old_code and not @has_changed_over(week) { @changeover = week }
  edit tally = @tallies.get_or_insert(week, Tally {})
  tally = tally.plus(units, days, is_old_code)
  true
}

// Says whether the current code has sold, in this week or an earlier one.
internal fn Record.has_changed_over(self, week: Week) -> Bool {
  @changeover is some(first) and first <= week
}

pub fn Record.tally(self, week: Week) -> Tally { @tallies.get(week) else Tally {} }

// Returns none if the shelf was empty that week.
pub fn Record.shelf(self, week: Week) -> Shelf? {
  claim never panics
  claim is_shelf_for(result, @tally(week), @has_changed_over(week))

  @tally(week).shelf(@has_changed_over(week))
}

// Lists the weeks that have a Shelf, in no particular order.
pub fn Record.stocked_weeks(self) -> List<Week> {
  claim every week: Week { result.has(week) == (@shelf(week) is not none) }

  @tallies.filter_map((week, tally) => tally.shelf(@has_changed_over(week)).map(_ => week))
}

pub fn Record.last_sale(self) -> Week? {
  claim (result is not none) == any week: Week { @tally(week).has_sale }

  @tallies.filter_map((week, tally) => if tally.has_sale { week } else { none }).max()
}

// The days on the shelf in the whole history.
pub fn Record.shelf_days(self) -> Size {
  claim result == all_days(self)

  @tallies.map((week, tally) => tally.shelf(@has_changed_over(week))?.days else 0).sum()
}

pub spec fn all_days(record: Record) -> Int {
  record.tallies.keys().sum(week => days_in(record, week))
}

// A week's units are what its rows come to, or 0 if that's less. It has their days on the shelf, or
// one if it has only a sale. Old codes' unsold days only count before the changeover.
spec fn is_shelf_for(shelf: Shelf?, tally: Tally, has_changed_over: Bool) -> Bool {
  old_days = if has_changed_over { 0 } else { tally.old_unsold_days }
  (shelf?.units else 0) == max(tally.units, 0)
    and (shelf?.has_sale else false) == tally.has_sale
    and (shelf?.days else 0) == max(max(tally.days, old_days), Int(tally.has_sale))
}

// The rest are terms for claims. They take a week as any Int, so that a claim can count from one.

pub spec fn days_between(record: Record, first: Int, last: Int) -> Int {
  range_list(first, last + 1).sum(week => days_in(record, week))
}

pub spec fn units_in(record: Record, week: Int) -> Int { shelf_in(record, week)?.units else 0 }

pub spec fn days_in(record: Record, week: Int) -> Int { shelf_in(record, week)?.days else 0 }

pub spec fn has_sale_in(record: Record, week: Int) -> Bool {
  shelf_in(record, week)?.has_sale else false
}

spec fn shelf_in(record: Record, week: Int) -> Shelf? {
  if -(1 << 31) <= week < 1 << 31 { record.shelf(Week(week)) } else { none }
}

pub spec fn tally_in(record: Record, week: Int) -> Tally {
  if -(1 << 31) <= week < 1 << 31 { record.tally(Week(week)) } else { Tally {} }
}

pub spec fn units_between(record: Record, first: Int, last: Int) -> Int {
  range_list(first, last + 1).sum(week => tally_in(record, week).units)
}

pub spec fn returned_between(record: Record, first: Int, last: Int) -> Int {
  range_list(first, last + 1).sum(week => tally_in(record, week).returned)
}

pub spec fn has_no_sale(record: Record) -> Bool {
  every week: Week {
    record.tally(week).units <= 0 and not record.tally(week).has_sale
  }
}

// A change to one week's units changes a total by just as much, if that week is in it.
proof fn one_week_changes(before: Record, after: Record, week: Week, first: Int, last: Int) {
  require every other: Week { other == week or after.tally(other) == before.tally(other) }
  decreases last + 1 - first

  claim units_between(after, first, last)
    == units_between(before, first, last)
      + if first <= week <= last { after.tally(week).units - before.tally(week).units } else { 0 }

  if first <= last { one_week_changes(before, after, week, first, last - 1) }
}
