// Why the code can place a shape by the box around it.
part of shapes

// Where a motion takes a spot.
pub spec fn moved(spot: Spot, motion: Motion) -> Spot {
  Spot {
    x: spot.along(motion.orientation.x) + motion.slide.x,
    y: spot.along(motion.orientation.y) + motion.slide.y,
    z: spot.along(motion.orientation.z) + motion.slide.z,
  }
}

// Whether a motion turns a shape, and puts it down at `corner`.
pub spec fn puts_down(
  motion: Motion,
  shape: [Spot],
  orientation: Orientation,
  corner: Spot,
) -> Bool {
  motion.orientation == orientation
    and motion.slide.x == corner.x - start(shape, orientation.x)
    and motion.slide.y == corner.y - start(shape, orientation.y)
    and motion.slide.z == corner.z - start(shape, orientation.z)
}

pub proof fn start_of_both(a: [Spot], b: [Spot]) {
  require a.size > 0, b.size > 0
  claim every direction: Source {
    start(a + b, direction) == min(start(a, direction), start(b, direction))
  }
}

pub proof fn box_after_putting_down(shape: [Spot], orientation: Orientation, corner: Spot) {
  require shape.size > 0

  spec after = put_down(shape, orientation, corner)
  claim corner_of(after) == corner
  claim high(after, :x) == corner.x + length(shape, orientation.x.axis) - 1
  claim high(after, :y) == corner.y + length(shape, orientation.y.axis) - 1
  claim high(after, :z) == corner.z + length(shape, orientation.z.axis) - 1
}

// The box around a shape goes wherever the shape does.
pub proof fn box_goes_along(bounds: Bounds, shape: [Spot], motion: Motion, corner: Spot) {
  require is_box_around(bounds, shape), puts_down(motion, shape, motion.orientation, corner)
  claim if motion.apply_to_bounds(bounds) returns box {
    is_box_around(box, put_down(shape, motion.orientation, corner))
  }

  box_after_putting_down(shape, motion.orientation, corner)
}
