// Turns, mirrors and moves.
//
// A shape with an even width has no middle cell to turn around, and rounding to one is how cubes
// get lost. So nothing here divides. A shape turns around the origin, and then slides back until
// the box around it has the same low corner as before.
import ./space { Bounds, Point }

pub type Axis = x | y | z

// Which of a cell's old coordinates a new one is taken from.
pub data Source { axis: Axis, is_flipped: Bool = false }

// One of the 48 ways to turn and mirror a shape.
pub data Orientation { x: Source, y: Source, z: Source }
  where x.axis != y.axis and y.axis != z.axis and x.axis != z.axis

fn plain(axis: Axis) -> Source { Source { axis } }

fn flipped(axis: Axis) -> Source { Source { axis, is_flipped: true } }

pub const upright = Orientation { x: plain(:x), y: plain(:y), z: plain(:z) }

// A quarter turn clockwise, as seen from the east (x), from the south (y) or from above (z).
pub table quarter_turn(axis: Axis) -> Orientation {
  :x => Orientation { x: plain(:x), y: flipped(:z), z: plain(:y) }
  :y => Orientation { x: plain(:z), y: plain(:y), z: flipped(:x) }
  :z => Orientation { x: flipped(:y), y: plain(:x), z: plain(:z) }
}

// Swaps east with west (x), south with north (y) or up with down (z).
pub table mirror(axis: Axis) -> Orientation {
  :x => Orientation { ..upright, x: flipped(:x) }
  :y => Orientation { ..upright, y: flipped(:y) }
  :z => Orientation { ..upright, z: flipped(:z) }
}

fn Source.coordinate(self, cell: Point) -> Int {
  value = match @axis {
    :x => cell.x
    :y => cell.y
    :z => cell.z
  }

  if @is_flipped { -value } else { value }
}

// Follows this source back through an earlier orientation.
fn Source.through(self, earlier: Orientation) -> Source {
  source = match @axis {
    :x => earlier.x
    :y => earlier.y
    :z => earlier.z
  }

  Source { axis: source.axis, is_flipped: source.is_flipped != @is_flipped }
}

fn Orientation.apply(self, cell: Point) -> Point {
  Point(@x.coordinate(cell), @y.coordinate(cell), @z.coordinate(cell))
}

pub fn Orientation.then(self, next: Orientation) -> Orientation {
  Orientation { x: next.x.through(self), y: next.y.through(self), z: next.z.through(self) }
}

// Turns or mirrors the whole grid around the origin, and then slides it.
pub data Motion { orientation: Orientation, slide: Point }

// The motion that turns a box, and leaves its low corner at `corner`.
pub fn Motion.placing(bounds: Bounds, orientation: Orientation, corner: Point) -> Motion {
  claim result.orientation == orientation and result.apply_to_bounds(bounds).low == corner

  turned = Bounds(orientation.apply(bounds.low), orientation.apply(bounds.high))
  Motion { orientation, slide: corner.minus(turned.low) }
}

pub fn Motion.apply(self, cell: Point) -> Point { @orientation.apply(cell).plus(@slide) }

pub fn Motion.apply_to_bounds(self, bounds: Bounds) -> Bounds {
  Bounds(@apply(bounds.low), @apply(bounds.high))
}

pub fn Motion.then(self, next: Motion) -> Motion {
  Motion { orientation: @orientation.then(next.orientation), slide: next.apply(@slide) }
}

// A mirror swaps no axes, so a box of any width that's mirrored on the spot covers the same cells
// as before. shapes.stet says the rest of what turns and mirrors do to a shape.
pub proof fn mirror_swaps_no_axes(axis: Axis) {
  claim mirror(axis).x.axis == :x and mirror(axis).y.axis == :y and mirror(axis).z.axis == :z
}

// Nested motions can be combined into one.
pub proof fn combines(inner: Motion, outer: Motion, cell: Point) {
  claim inner.then(outer).apply(cell) == outer.apply(inner.apply(cell))
}
