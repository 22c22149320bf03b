const east = Point(1, 0, 0)
const south = Point(0, 1, 0)
const up = Point(0, 0, 1)

test "quarter turns go clockwise, and leave their own axis alone" {
  expect quarter_turn(:z).apply(east) == south and quarter_turn(:z).apply(up) == up
  expect quarter_turn(:x).apply(south) == up and quarter_turn(:x).apply(east) == east
  expect quarter_turn(:y).apply(up) == east and quarter_turn(:y).apply(south) == south
}

test "a half turn is two mirrors, and four quarter turns are none" {
  (axis, second, third) = each((Axis.x, Axis.y, Axis.z), (:y, :z, :x), (:z, :x, :y))
  half = quarter_turn(axis).then(quarter_turn(axis))
  expect half == mirror(second).then(mirror(third))
  expect half.then(half) == upright
}

test "a mirror reverses a row of any width" {
  width = each(1..=6)
  row = List.filled_by(width, i => Point(i - 2, 5, 0))
  motion = Motion.placing(Bounds(row[0], row[width - 1]), mirror(:x), row[0])
  expect row.map(cell => motion.apply(cell)) == row.reversed()
}

test "a 4 by 3 floor turns into a 3 by 4 floor with the same corner" {
  floor = Bounds(Point(10, 20, 0), Point(13, 22, 0))
  motion = Motion.placing(floor, quarter_turn(:z), floor.low)
  expect motion.apply_to_bounds(floor) == Bounds(Point(10, 20, 0), Point(12, 23, 0))
  expect motion.apply(floor.low) == Point(12, 20, 0)
}
