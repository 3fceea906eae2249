// The weeks and years that every measure is counted in.
import time

// Weeks run from Monday to Sunday, and are numbered from the one that holds 1970-01-01.
pub type Week = i32

pub fn week_of(date: time.Date) -> Week { Week((date.day_number() + 3).floor_div(7)) }

// The calendar's first week has no Monday, so it begins with its first day.
pub fn start_of(week: Week) -> time.Date {
  first_day = time.Date { year: 0, month: 1, day: 1 }
  time.Date.from_day_number(max(7 * Int(week) - 3, first_day.day_number()))
}

pub type Days = Int where 0 <= it <= 7, "must be from 0 to 7"

pub const weeks_in_year = 52

// A season may come back three weeks early or late, as Easter does.
pub const shortest_year = weeks_in_year - 3
pub const longest_year = weeks_in_year + 3

// Sales and days on the shelf, over some weeks. Only those for a contribution can be negative.
pub data Total { units: Int = 0, days: Size = 0 }

internal fn Total.add(edit self, other: Total) {
  @units += other.units
  @days += other.days
}

internal fn Total.minus(self, part: Total) -> Total {
  Total { units: @units - part.units, days: @days - part.days }
}
