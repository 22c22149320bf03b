import ./by_hand { free_place }
import ./space { origin }

fn box_at(x: Int, y: Int, width: Int, depth: Int, z: Int = 0) -> Bounds {
  Bounds(Point(x, y, z), Point(x + width - 1, y + depth - 1, z))
}

const hut = Point(1, 1, 1)

expect find(Point(5, 3, 2), []) == origin

test "of two places in the same square, the northmost is taken" {
  expect find(hut, [box_at(-7, 4, 1, 1)]) == Point(-4, 4, 0)
}

test "a house in the air or under the ground is in the way too" {
  expect find(hut, [box_at(0, 0, 3, 1, z: each(-9, 9))]) == Point(0, 3, 0)
}

test "a gap is filled if it leaves two empty cells on each side" {
  expect find(hut, [box_at(0, 0, 1, 20), box_at(6, 0, 1, 20)]) == Point(3, 0, 0)
  expect find(hut, [box_at(0, 0, 1, 20), box_at(5, 0, 1, 20)]) == Point(8, 0, 0)
}

test "the corner of a town may be free, however far away its houses are" {
  far = 2_000_000_000
  expect find(hut, [box_at(far, -far, 1, 1), box_at(-far, far, 1, 1)]) == Point(-far, -far, 0)
}

type Position = Int where -6 <= it <= 9
type Side = Int where 1 <= it <= 5
data Plot { x: Position, y: Position, z: Position, width: Side, depth: Side }
type Plots = List<Plot> where it.size <= 6
type Sizes = List<(Side, Side)> where it.size <= 6

test "each house gets the place that trying every cell finds" (plots: Plots, sizes: Sizes) {
  var standing = plots.map(plot => box_at(plot.x, plot.y, plot.width, plot.depth, plot.z))
  for (width, depth) in sizes {
    place = find(Point(width, depth, 1), standing)
    expect place == free_place(width, depth, standing)
    standing.push(box_at(place.x, place.y, width, depth))
  }
}
