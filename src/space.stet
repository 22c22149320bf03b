// The grid that cubes stand on. x runs east, y runs south and z runs up.
import bytes { Bytes }

// One cell of the grid, or the step from one cell to another.
pub data Point { x: Int, y: Int, z: Int }

// A point as a file holds it. Its numbers have 32 bits, so sums of them have room in a Point.
pub type SavedPoint = Point where is_32_bits(it.x) and is_32_bits(it.y) and is_32_bits(it.z)

fn is_32_bits(n: Int) -> Bool { -(1 << 31) <= n < (1 << 31) }

pub const origin = Point { x: 0, y: 0, z: 0 }

pub fn Point.new(x: Int, y: Int, z: Int) -> Point { Point { x, y, z } }

pub fn Point.plus(self, step: Point) -> Point { Point(@x + step.x, @y + step.y, @z + step.z) }

pub fn Point.minus(self, step: Point) -> Point { Point(@x - step.x, @y - step.y, @z - step.z) }

pub Point is Bytes

pub Point is Shown {
  fn text(self) -> Text { "{@x} {@y} {@z}" }
}

fn lowest(a: Point, b: Point) -> Point { Point(min(a.x, b.x), min(a.y, b.y), min(a.z, b.z)) }

fn highest(a: Point, b: Point) -> Point { Point(max(a.x, b.x), max(a.y, b.y), max(a.z, b.z)) }

// A box of cells, which includes both of its corners.
pub data Bounds { low: Point, high: Point }
  where low.x <= high.x and low.y <= high.y and low.z <= high.z

// The box that has these cells in opposite corners.
pub fn Bounds.new(a: Point, b: Point) -> Bounds {
  Bounds { low: lowest(a, b), high: highest(a, b) }
}

// How many cells the box has along each axis.
pub fn Bounds.size(self) -> Point { @high.minus(@low).plus(Point(1, 1, 1)) }

// Grows `bounds` just enough to hold `more`. The bounds of nothing are none.
pub fn enclose(edit bounds: Bounds?, more: Bounds) {
  before = bounds else more
  bounds = Bounds { low: lowest(before.low, more.low), high: highest(before.high, more.high) }
}
