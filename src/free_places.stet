// Finds a place for one more house among those that are standing. Everything is seen from above.
import ./space { Bounds, Point }
import ./streets { street_width }

// Whether there's a street between a box and a house of this size whose corner is at x and y.
pub spec fn is_clear_of(box: Bounds, x: Int, y: Int, size: Point) -> Bool {
  x - box.high.x - 1 >= 2
    or box.low.x - x - size.x >= 2
    or y - box.high.y - 1 >= 2
    or box.low.y - y - size.y >= 2
}

// The north-west corner of the box around all the boxes.
spec fn west_edge(boxes: [Bounds]) -> Int { boxes.map(box => box.low.x).min() else 0 }

spec fn north_edge(boxes: [Bounds]) -> Int { boxes.map(box => box.low.y).min() else 0 }

spec fn is_clear_of_all(boxes: [Bounds], x: Int, y: Int, size: Point) -> Bool {
  every box in boxes { is_clear_of(box, x, y, size) }
}

spec fn is_free(x: Int, y: Int, size: Point, boxes: [Bounds]) -> Bool {
  x >= west_edge(boxes) and y >= north_edge(boxes) and is_clear_of_all(boxes, x, y, size)
}

// Whether `place` fits in a smaller square than the place at x and y does, or else is farther
// north, or else is no farther east.
spec fn is_as_good(place: Point, x: Int, y: Int, size: Point, boxes: [Bounds]) -> Bool {
  side = max(place.x + size.x - west_edge(boxes), place.y + size.y - north_edge(boxes))
  other_side = max(x + size.x - west_edge(boxes), y + size.y - north_edge(boxes))
  side < other_side or (side == other_side and (place.y < y or (place.y == y and place.x <= x)))
}

// The corner for a house of this size. Only the rows just south of a house are tried, so the time
// doesn't depend on how far apart the houses stand.
pub fn find(size: Point, standing: [Bounds]) -> Point {
  // It's a free place on the ground, and no other is better.
  claim result.z == 0 and is_free(result.x, result.y, size, standing)
  claim every x: Int {
    every y: Int {
      if is_free(x, y, size, standing) { is_as_good(result, x, y, size, standing) }
    }
  }

  west = standing.map(box => box.low.x).min() else 0
  north = standing.map(box => box.low.y).min() else 0
  start = Point(west, north, 0)
  boxes = standing.sorted_by(box => box.low.x)
  prove every x: Int {
    every y: Int {
      is_clear_of_all(boxes, x, y, size) == is_clear_of_all(standing, x, y, size)
    }
  }

  var row = north, best = westmost_in_row(row, west, size, boxes)
  while next_row(row, standing) is some(next) {
    invariant north <= best.y <= row and best.z == 0 and is_free(best.x, best.y, size, standing)
    invariant every x: Int {
      every y: Int {
        if y <= row and is_free(x, y, size, standing) { is_as_good(best, x, y, size, standing) }
      }
    }

    prove every x: Int {
      every y: Int {
        if row <= y < next and is_free(x, y, size, standing) { is_free(x, row, size, standing) }
      }
    }

    row = next
    best_side = square_side(best, size, start)
    if row + size.y - north >= best_side { break }

    place = westmost_in_row(row, west, size, boxes)
    if square_side(place, size, start) < best_side { best = place }
  }

  prove if next_row(row, standing) returns none {
    every x: Int {
      every y: Int {
        if row <= y and is_free(x, y, size, standing) { is_free(x, row, size, standing) }
      }
    }
  }

  best
}

// The side of the smallest square from `start` that holds a house at `place`.
fn square_side(place: Point, size: Point, start: Point) -> Int {
  max(place.x + size.x - start.x, place.y + size.y - start.y)
}

// The next row to the south in which one of the boxes stops being in the way.
fn next_row(row: Int, boxes: [Bounds]) -> Int? {
  claim if result is some(next) { next > row }
  claim every box in boxes {
    box.high.y + 3 <= row or (result is some(next) and next <= box.high.y + 3)
  }

  boxes.map(box => box.high.y + street_width + 1).filter(y => y > row).min()
}

fn westmost_in_row(y: Int, west: Int, size: Point, boxes: [Bounds]) -> Point {
  proved require every i in 0..boxes.size {
    every j in 0..i { boxes[j].low.x <= boxes[i].low.x }
  }

  claim result.x >= west and result.y == y and result.z == 0
  claim is_clear_of_all(boxes, result.x, y, size)
  claim every x in west..result.x { not is_clear_of_all(boxes, x, y, size) }

  var x = west
  for box in boxes {
    if x + size.x + street_width <= box.low.x { break }
    if box.low.y < y + size.y + street_width and y <= box.high.y + street_width {
      x = max(x, box.high.x + street_width + 1)
    }
  }

  Point(x, y, 0)
}
