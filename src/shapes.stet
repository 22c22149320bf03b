// What it means to turn a shape and put it down, for claims to use. A shape is a list of spots.
//
// None of this is built into the program, and it mustn't call the code that it judges. That code
// only looks at the box around a shape, while these definitions look at every cube.
part proofs/shapes

import ./motion { Axis, Motion, Orientation, Source }
import ./space { Bounds, Point }

// A cell whose numbers can't overflow.
pub spec data Spot { x: Int, y: Int, z: Int }

pub spec fn spot_of(cell: Point) -> Spot { Spot { x: cell.x, y: cell.y, z: cell.z } }

pub spec fn Spot.plus(self, step: Point) -> Spot {
  Spot { x: @x + step.x, y: @y + step.y, z: @z + step.z }
}

// How far a spot lies in one of the six directions.
pub spec fn Spot.along(self, direction: Source) -> Int {
  match direction.axis {
    :x => if direction.is_flipped { -@x } else { @x }
    :y => if direction.is_flipped { -@y } else { @y }
    :z => if direction.is_flipped { -@z } else { @z }
  }
}

// Where a shape begins, for someone who walks in this direction.
pub spec fn start(shape: [Spot], direction: Source) -> Int {
  claim every spot in shape { result <= spot.along(direction) }
  claim shape.is_empty() or any spot in shape { result == spot.along(direction) }

  last = shape.last() else return 0
  if shape.size == 1 { return last.along(direction) }
  min(start(shape[..shape.size - 1], direction), last.along(direction))
}

// The lowest and the highest coordinate that a shape has.
pub spec fn low(shape: [Spot], axis: Axis) -> Int { start(shape, Source { axis }) }

pub spec fn high(shape: [Spot], axis: Axis) -> Int {
  -start(shape, Source { axis, is_flipped: true })
}

pub spec fn length(shape: [Spot], axis: Axis) -> Int { high(shape, axis) - low(shape, axis) + 1 }

// The bottom north-west corner of the box around a shape.
pub spec fn corner_of(shape: [Spot]) -> Spot {
  Spot { x: low(shape, :x), y: low(shape, :y), z: low(shape, :z) }
}

// Where a spot ends up if `shape` is turned, and put down at `corner`.
pub spec fn carried(spot: Spot, shape: [Spot], orientation: Orientation, corner: Spot) -> Spot {
  Spot {
    x: corner.x + spot.along(orientation.x) - start(shape, orientation.x),
    y: corner.y + spot.along(orientation.y) - start(shape, orientation.y),
    z: corner.z + spot.along(orientation.z) - start(shape, orientation.z),
  }
}

pub spec fn put_down(shape: [Spot], orientation: Orientation, corner: Spot) -> [Spot] {
  shape.map(spot => carried(spot, shape, orientation, corner))
}

pub spec fn has_no_overlap(shape: [Spot]) -> Bool {
  every i in 0..shape.size {
    every j in 0..i { shape[i] != shape[j] }
  }
}

pub spec fn share_a_spot(a: [Spot], b: [Spot]) -> Bool {
  any spot in a { b.has(spot) }
}

pub spec fn steps_apart(a: Spot, b: Spot) -> Int {
  (a.x - b.x).abs() + (a.y - b.y).abs() + (a.z - b.z).abs()
}

// Whether two shapes have as many cubes, and each pair is as far apart in one as in the other.
pub spec fn are_congruent(a: [Spot], b: [Spot]) -> Bool {
  a.size == b.size and every i in 0..a.size {
    every j in 0..i { steps_apart(a[i], a[j]) == steps_apart(b[i], b[j]) }
  }
}

// A shape that's put down has lost no cube, and isn't stretched or torn.
pub proof fn put_down_keeps_shape(shape: [Spot], orientation: Orientation, corner: Spot) {
  claim are_congruent(put_down(shape, orientation, corner), shape)
}

// No two of its cubes land in one cell.
pub proof fn put_down_hides_nothing(shape: [Spot], orientation: Orientation, corner: Spot) {
  claim has_no_overlap(put_down(shape, orientation, corner)) == has_no_overlap(shape)
}

// It stands at the corner that was asked for, whatever its width.
pub proof fn put_down_stands_at(shape: [Spot], orientation: Orientation, corner: Spot) {
  require shape.size > 0
  claim corner_of(put_down(shape, orientation, corner)) == corner
}

// Whether `bounds` is the smallest box that holds a shape. An empty shape has none.
pub spec fn is_box_around(bounds: Bounds?, shape: [Spot]) -> Bool {
  box = bounds else return shape.is_empty()
  shape.size > 0
    and spot_of(box.low) == corner_of(shape)
    and box.high.x == high(shape, :x)
    and box.high.y == high(shape, :y)
    and box.high.z == high(shape, :z)
}
