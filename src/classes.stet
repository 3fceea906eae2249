// The classes that a product can have, and the policy that sets the boundaries between them.
import cli
import ./boundaries { Band, Boundary, Scale }

pub table Importance | letter: Str | band: Band {
  a                  | "A"         | :low
  b                  | "B"         | :middle
  c                  | "C"         | :high
}

pub table Importance.of_band(band: Band) -> Importance {
  :low    => :a
  :middle => :b
  :high   => :c
}

// Seasonal demand is told by its own test, so it has no band of variation.
pub table Pattern | letter: Str | band: Band? {
  steady          | "X"         | :low
  variable        | "Y"         | :middle
  erratic         | "Z"         | :high
  seasonal        | "S"         | none
}

pub table Pattern.of_band(band: Band) -> Pattern {
  :low    => :steady
  :middle => :variable
  :high   => :erratic
}

pub type Class =
  | rated(Importance, Pattern)
  | new
  | dead
  | unrated  // It hasn't been on the shelf for a year, and has no class to keep.
  | delisted

pub fn Class.importance(self) -> Importance? {
  if self is :rated(importance, _) { importance } else { none }
}

pub fn Class.pattern(self) -> Pattern? {
  if self is :rated(_, pattern) { pattern } else { none }
}

// A product that's no longer delisted has no class to carry on from, and nor has its successor.
pub fn Class.carried_on(self) -> Class {
  if self == :delisted { :unrated } else { self }
}

// Lists the classes from the one that's managed most closely to the one that's managed least.
pub fn all_classes() -> List<Class> {
  var classes = List<Class>()
  for importance in Importance.all {
    for pattern in Pattern.all { classes.push(:rated(importance, pattern)) }
  }

  classes + [:new, :dead, :unrated, :delisted]
}

pub Class is Shown {
  fn text(self) -> Text {
    match self {
      :rated(importance, pattern) => "{importance.letter}{pattern.letter}"
      :new => "NEW"
      :dead => "DEAD"
      :unrated => "UNRATED"
      :delisted => "DELISTED"
    }
  }
}

pub Class is FromText {
  misfit = "must be a class, such as AX, CS, NEW, DEAD or UNRATED"

  fn read(text: Str) -> Class? { all_classes().first_where(class => "{class}" == text) }
}

pub type Percent = Decimal(2)
pub type Share = Percent where 0 <= it <= 100, "must be from 0 to 100"

internal fn percent_of(ratio: F64) -> Percent {
  Percent.from_float(100.0 * ratio, :half_up) else panic("the ratios here are small and finite")
}

// No year of sales can vary by as much as this limit.
pub type Variation = Percent where 0 <= it <= 10_000, "must be from 0 to 10000"

pub data Policy {
  a_share: Share = 80,           // A while those ahead earn less than this % of contribution
  b_share: Share = 95,           // B while they earn less than this
  x_variation: Variation = 50,   // X while weekly demand varies by less than this %
  y_variation: Variation = 100,  // Y while it varies by less than this
  season_score: Share = 70,      // S from this score up
  new_weeks: u16 = 13,           // NEW for this long, and unless 0, until 7 days on the shelf
  dead_weeks: u16 = 26,          // DEAD after this long on the shelf with no sale
  margin: Share = 2,             // points by which a percentage has to clear a boundary
  margin_weeks: u16 = 1,         // the same, for the boundaries in weeks
}
  where a_share <= b_share, "the A share is above the B share",
    x_variation <= y_variation, "the X variation is above the Y variation",
    // Otherwise no sale could ever bring a dead product back.
    margin_weeks < dead_weeks, "the margin in weeks has to be less than the weeks until dead"

pub Policy is cli.Cli

// Percentages are compared in hundredths of a point, just as they're printed.
internal fn Policy.importance_scale(self) -> Scale {
  Scale { lower: @a_share.units, upper: @b_share.units, margin: @margin.units }
}

internal fn Policy.variation_scale(self) -> Scale {
  Scale { lower: @x_variation.units, upper: @y_variation.units, margin: @margin.units }
}

internal fn Policy.season_boundary(self) -> Boundary {
  Boundary { at: @season_score.units, margin: @margin.units }
}
