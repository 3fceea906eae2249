// Boundaries between classes. A boundary moves away from a product by the margin, so a measure
// that hovers near one doesn't flip the class back and forth.

// A value that's exactly on a line is above it.
pub type Side = below | above

pub data Boundary { at: Size, margin: Size }

// Returns where the boundary stands for a product that was on the side `was`, if it had one.
pub fn Boundary.line(self, was: Side?) -> Int {
  match was {
    none => @at
    some(:below) => @at + @margin
    some(:above) => @at - @margin
  }
}

pub fn Boundary.side(self, value: Int, was: Side?) -> Side {
  claim if was is none { (result == :above) == (value >= @at) }
  claim if was == :below { (result == :above) == (value >= @at + @margin) }
  claim if was == :above { (result == :below) == (value < @at - @margin) }

  if value >= @line(was) { :above } else { :below }
}

// Each band's columns say which side of a scale's two boundaries it's on.
pub table Band | lower_side: Side | upper_side: Side {
  low          | :below           | :below
  middle       | :above           | :below
  high         | :above           | :above
}

// Two boundaries that divide a measure into three bands.
pub data Scale { lower: Size, upper: Size, margin: Size } where lower <= upper

fn Scale.lower_boundary(self) -> Boundary { Boundary { at: @lower, margin: @margin } }
fn Scale.upper_boundary(self) -> Boundary { Boundary { at: @upper, margin: @margin } }

// Each boundary is cleared separately, so a value that's far past one boundary and barely past
// the next moves by one band.
pub fn Scale.band(self, value: Int, was: Band?) -> Band {
  // A value is never further from its band than the margin.
  claim match result {
    :low => value < @lower + @margin
    :middle => @lower - @margin <= value < @upper + @margin
    :high => @upper - @margin <= value
  }

  if @upper_boundary().side(value, was?.upper_side) == :above { return :high }
  if @lower_boundary().side(value, was?.lower_side) == :above { :middle } else { :low }
}

// The way to a line: `target` is the nearest value on its other side. Going down, that's one step
// further than `distance`, since a value that's exactly on a line is above it.
pub data Crossing { target: Int, distance: Int }

// Returns none if no value from 0 to `most` is on the other side.
pub fn Boundary.crossing(self, value: Int, side: Side, most: Int) -> Crossing? {
  line = @line(side)
  match side {
    :below => if line <= most { Crossing { target: line, distance: line - value } } else { none }
    :above => if line > 0 { Crossing { target: line - 1, distance: value - line } } else { none }
  }
}

// Returns the shortest way out of a band.
pub fn Scale.crossing(self, value: Int, band: Band, most: Int) -> Crossing? {
  lower = @lower_boundary().crossing(value, band.lower_side, most)
  upper = @upper_boundary().crossing(value, band.upper_side, most)
  match band {
    :low => lower
    :high => upper
    :middle => {
      down = lower else return upper
      if upper is some(up) and up.distance <= down.distance { up } else { down }
    }
  }
}
