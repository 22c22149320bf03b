// Houses for tests to generate, and a slow model of where their cubes go. The model does what a
// child's hands would: one step at a time, on every cube of a part.
import ./color { Colors }
import ./cubes { Cube }
import ./motion { Axis }
import ./samples { SmallPoint, glass, solid }
import ./space { Bounds, Point }

pub const paints: Colors = [solid(255, 0, 0), solid(0, 0, 255), glass(255, 0, 0)]

pub type PaintNumber = u8 where it < 3
pub type Step = turn(Axis) | mirror(Axis)

// The steps as a drawing or a plan has them.
pub fn step_lines(steps: [Step]) -> Text {
  lines = steps.map(step => match step {
    :turn(axis) => "turn {axis.name} 90\n"
    :mirror(axis) => "mirror {axis.name}\n"
  })

  lines.join("")
}

// One part. The first is the house itself, and each other one is inside an earlier one.
pub data Sketch {
  parent: u8,
  steps: List<Step>,
  move: SmallPoint,
  blocks: List<(SmallPoint, PaintNumber)>,
}

pub fn parts_inside(sketches: [Sketch], at: Int) -> List<Int> {
  var inside = List<Int>()
  for later in at + 1..sketches.size {
    if Int(sketches[later].parent) % later == at { inside.push(later) }
  }

  inside
}

// The cubes of a part and of all that's inside it. A cube's owner is its part.
pub fn assemble(sketches: [Sketch], at: Int = 0) -> List<Cube> {
  var cubes = sketches[at].blocks.map(((cell, paint)) => {
    Cube { cell: cell.point(), color: paints[paint], owner: at }
  })

  for inner in parts_inside(sketches, at) { cubes.append(assemble(sketches, inner)) }
  if cubes.is_empty() { return [] }
  for step in sketches[at].steps { take_step(edit cubes, step) }
  move = sketches[at].move
  slide(edit cubes, move.x, move.y, move.z)
  cubes
}

// Turns a finished house, and puts its bottom north-west corner at `corner`.
pub fn put_down(take cubes: List<Cube>, steps: [Step], corner: Point) -> List<Cube> {
  for step in steps { take_step(edit cubes, step) }
  (west, _) = ends(cubes.map(cube => cube.cell.x))
  (north, _) = ends(cubes.map(cube => cube.cell.y))
  (bottom, _) = ends(cubes.map(cube => cube.cell.z))
  slide(edit cubes, corner.x - west, corner.y - north, corner.z - bottom)
  cubes
}

pub fn share_a_cell(cubes: [Cube]) -> Bool {
  cubes.any(cube => cubes.count(other => other.cell == cube.cell) > 1)
}

// Tries every cell of larger and larger squares, row by row.
pub fn free_place(width: Int, depth: Int, standing: [Bounds]) -> Point {
  west = standing.map(box => box.low.x).min() else 0
  north = standing.map(box => box.low.y).min() else 0
  var side = max(width, depth)
  loop {
    for y in north..=north + side - depth {
      for x in west..=west + side - width {
        is_free = standing.all(box => {
          empty_between(x, x + width - 1, box.low.x, box.high.x) >= 2
            or empty_between(y, y + depth - 1, box.low.y, box.high.y) >= 2
        })

        if is_free { return Point(x, y, 0) }
      }
    }

    side += 1
  }
}

fn empty_between(first: Int, last: Int, other_first: Int, other_last: Int) -> Int {
  max(first, other_first) - min(last, other_last) - 1
}

fn slide(edit cubes: List<Cube>, x: Int, y: Int, z: Int) {
  for edit cube in cubes {
    cube.cell = Point(cube.cell.x + x, cube.cell.y + y, cube.cell.z + z)
  }
}

fn take_step(edit cubes: List<Cube>, step: Step) {
  (west, east) = ends(cubes.map(cube => cube.cell.x))
  (north, south) = ends(cubes.map(cube => cube.cell.y))
  (bottom, top) = ends(cubes.map(cube => cube.cell.z))
  for edit cube in cubes {
    Point { x, y, z } = cube.cell
    cube.cell = match step {
      :mirror(:x) => Point(west + east - x, y, z)
      :mirror(:y) => Point(x, north + south - y, z)
      :mirror(:z) => Point(x, y, bottom + top - z)
      :turn(:x) => Point(x, north + top - z, bottom + y - north)
      :turn(:y) => Point(west + z - bottom, y, bottom + east - x)
      :turn(:z) => Point(west + south - y, north + x - west, z)
    }
  }
}

fn ends(numbers: [Int]) -> (Int, Int) {
  in_order = numbers.sorted()
  (in_order[0], in_order[in_order.size - 1])
}
