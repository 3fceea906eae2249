// Boundaries between classes. A boundary moves away from a product by the margin, so a measure
// that hovers near one doesn't flip the class back and forth.

// A value that's exactly on a line is above it.
pub type Side = below | above

pub data Boundary { at: Size, margin: Size }

// Returns where the boundary stands for a product that was on the side `was`, if it had one.
pub fn Boundary.line(self, was: Side?) -> Int {
  match was {
    none => @at
    some(:below) => @at + @margin
    some(:above) => @at - @margin
  }
}

pub fn Boundary.side(self, value: Int, was: Side?) -> Side {
  claim if was is none { (result == :above) == (value >= @at) }
  claim if was == :below { (result == :above) == (value >= @at + @margin) }
  claim if was == :above { (result == :below) == (value < @at - @margin) }

  if value >= @line(was) { :above } else { :below }
}

// Each band's columns say which side of a scale's two boundaries it's on.
pub table Band | lower_side: Side | upper_side: Side {
  low          | :below           | :below
  middle       | :above           | :below
  high         | :above           | :above
}

// Two boundaries that divide a measure into three bands.
pub data Scale { lower: Size, upper: Size, margin: Size } where lower <= upper

fn Scale.lower_boundary(self) -> Boundary { Boundary { at: @lower, margin: @margin } }
fn Scale.upper_boundary(self) -> Boundary { Boundary { at: @upper, margin: @margin } }

// Each boundary is cleared separately, so a value that's far past one boundary and barely past
// the next moves by one band.
pub fn Scale.band(self, value: Int, was: Band?) -> Band {
  // A value is never further from its band than the margin.
  claim match result {
    :low => value < @lower + @margin
    :middle => @lower - @margin <= value < @upper + @margin
    :high => @upper - @margin <= value
  }

  if @upper_boundary().side(value, was?.upper_side) == :above { return :high }
  if @lower_boundary().side(value, was?.lower_side) == :above { :middle } else { :low }
}
