// Finds places for the houses that weren't given one.
import ./space { Bounds, Point, origin }

pub const street_width = 2

// Whether there's a street between two boxes, with `b` to the east or the south of `a`.
pub spec fn is_across_street(a: Bounds, b: Bounds) -> Bool {
  b.low.x - a.high.x > street_width or b.low.y - a.high.y > street_width
}

// How far these boxes could reach to the east or the south, however they're lined up.
pub spec fn reach(sizes: [Point]) -> Int { sizes.sum(size => size.x + size.y + street_width) }

// Returns a box of each size. They stand on the ground in rows, south of all that's `taken`, with
// about as many rows as there are boxes in a row.
pub fn line_up(sizes: [Point], taken: Bounds?) -> List<Bounds> {
  require every size in sizes { size.x > 0 and size.y > 0 and size.z > 0 }
  claim result.size == sizes.size
  claim every i, plot in result { plot.size() == sizes[i] and plot.low.z == 0 }
  claim every i in 0..result.size {
    every j in 0..i { is_across_street(result[j], result[i]) }
  }

  claim if taken is some(area) {
    every plot in result { is_across_street(area, plot) }
  }

  // The plots stay within reach of the first one.
  spec west = if taken is some(area) { area.low.x } else { 0 }
  spec north = if taken is some(area) { area.high.y + street_width + 1 } else { 0 }
  claim every plot in result {
    west <= plot.low.x <= west + reach(sizes) and north <= plot.low.y <= north + reach(sizes)
  }

  start = if taken is some(area) {
    Point(area.low.x, area.high.y + street_width + 1, 0)
  } else {
    origin
  }

  row_length = ceil_sqrt(sizes.size)
  var plots = List<Bounds>(), corner = start, next_row_y = start.y
  for at, size in sizes {
    invariant west <= corner.x <= west + reach(sizes[..at])
    invariant north <= corner.y <= next_row_y <= north + reach(sizes[..at])

    if at % row_length == 0 { corner = Point(start.x, next_row_y, 0) }
    plots.push(Bounds { low: corner, high: corner.plus(size).minus(Point(1, 1, 1)) })
    next_row_y = max(next_row_y, corner.y + size.y + street_width)
    corner.x += size.x + street_width
  }

  plots
}

fn ceil_sqrt(n: Size) -> Int {
  if n == 0 { 0 } else { (n - 1).isqrt() + 1 }
}

test "a new row starts past the deepest house of the one before" {
  plots = line_up([Point(4, 5, 1), Point(2, 2, 9), Point(1, 1, 1)], none)
  expect plots.map(plot => plot.low) == [origin, Point(6, 0, 0), Point(0, 7, 0)]
}

test "the rows start south of what's taken" {
  plots = line_up([Point(1, 1, 1)], Bounds(Point(-9, -9, 3), Point(4, -5, 8)))
  expect plots.map(plot => plot.low) == [Point(-9, -2, 0)]
}
