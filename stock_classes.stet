// The library as other projects see it: add the weekly sales to a History, and pass it to
// `classify`. Each name is described in the module that it comes from.

pub module

import ./src/boundaries
import ./src/calendar
import ./src/classes
import ./src/demand
import ./src/distances
import ./src/evidence
import ./src/facts
import ./src/history
import ./src/peaks
import ./src/ranking
import ./src/reasons
import ./src/record
import ./src/selling_year
import ./src/stock_classes
import ./src/successors
import ./src/weeks

// Classes every product that the history has a row for, under its current code.
pub fn classify(sales: History, given: Facts, policy: Policy = Policy {}) -> Map<Item, Assessment>
    fails CalendarError | Conflict | MarginError {
  stock_classes.classify(sales, given, policy)
}

// What goes in.
pub type History = history.History
pub type Sales = history.Sales
pub type Units = record.Units
pub type Days = weeks.Days
pub type Item = history.Item
pub type Record = record.Record
pub type Shelf = record.Shelf
pub type Tally = record.Tally
pub type Week = weeks.Week
pub type Code = successors.Code
pub type Replacement = successors.Replacement
pub type Successors = successors.Successors
pub type Facts = facts.Facts
pub type Margin = facts.Margin
pub type Promotion = facts.Promotion
pub type EarlierClass = facts.EarlierClass
pub type Season = calendar.Season
pub type Delisting = calendar.Delisting
pub type Policy = classes.Policy
pub type Pesos = ranking.Pesos
pub type Percent = classes.Percent
pub type Share = classes.Share
pub type Variation = classes.Variation

// What comes out.
pub type Assessment = stock_classes.Assessment
pub type Class = classes.Class
pub type Importance = classes.Importance
pub type Pattern = classes.Pattern
pub type Band = boundaries.Band
pub type Side = boundaries.Side
pub type Place = ranking.Place
pub type Reason = reasons.Reason
pub type Distances = distances.Distances
pub type Gap = distances.Gap
pub type Evidence = evidence.Evidence
pub type Demand = demand.Demand
pub type Total = weeks.Total
pub type Waits = peaks.Waits
pub type Seasons = selling_year.Seasons
pub type SellingYear = selling_year.SellingYear
pub type Span = calendar.Span

// What's refused.
pub type LinkError = successors.LinkError
pub type RepeatedWeek = history.RepeatedWeek
pub type Conflict = facts.Conflict
pub type CalendarError = calendar.CalendarError
pub type MarginError = evidence.MarginError
