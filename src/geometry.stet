// Points on the page, in quarters of a millimetre, with y running down.

pub data Point { x: F64, y: F64 }

pub fn Point.plus(self, other: Point) -> Point { Point { x: @x + other.x, y: @y + other.y } }
pub fn Point.minus(self, other: Point) -> Point { Point { x: @x - other.x, y: @y - other.y } }
pub fn Point.times(self, factor: F64) -> Point { Point { x: @x * factor, y: @y * factor } }
fn Point.dot(self, other: Point) -> F64 { @x * other.x + @y * other.y }

pub fn Point.distance_to(self, other: Point) -> F64 {
  step = @minus(other)
  step.dot(step).sqrt()
}

// Returns the point that's this fraction of the way to the other.
pub fn Point.toward(self, other: Point, fraction: F64) -> Point {
  @plus(other.minus(self).times(fraction))
}

// A straight line between two different points.
pub data Segment { from: Point, to: Point }

// A step of length 1, at right angles to the segment.
pub fn Segment.normal(self) -> Point {
  Point { x: @from.y - @to.y, y: @to.x - @from.x }.times(1.0 / @from.distance_to(@to))
}

pub fn Segment.distance_to(self, point: Point) -> F64 {
  step = @to.minus(@from)
  fraction = (point.minus(@from).dot(step) / step.dot(step)).clamp(0.0, 1.0)
  @from.toward(@to, fraction).distance_to(point)
}

// Segments that only share an end don't cross.
pub fn Segment.crosses(self, other: Segment) -> Bool { @splits(other) and other.splits(self) }

fn Segment.splits(self, other: Segment) -> Bool { @side_of(other.from) * @side_of(other.to) < 0.0 }

fn Segment.side_of(self, point: Point) -> F64 {
  (@to.x - @from.x) * (point.y - @from.y) - (@to.y - @from.y) * (point.x - @from.x)
}
