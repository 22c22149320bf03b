import ./motion { Axis, mirror, quarter_turn }
import ./samples { SmallPoint, row_house, solid }
import ./space { Point }

const red = solid(255, 0, 0)

type Step = turn(Axis) | mirror(Axis)
data Sketch { parent: u8, steps: List<Step>, move: SmallPoint, cells: List<SmallPoint> }

fn blocks_at(cells: [Point]) -> List<Block> { cells.map(cell => Block { cell, color: 0 }) }

fn house_of(take parts: List<Part>) -> House { House { builder: "Aino", palette: [red], parts } }

fn Sketch.part(self, at: Int) -> Part {
  var orientation = upright
  for step in @steps {
    orientation = orientation.then(match step {
      :turn(axis) => quarter_turn(axis)
      :mirror(axis) => mirror(axis)
    })
  }

  Part {
    name: "part {at}",
    parent: if at == 0 { none } else { Int(@parent) % at },
    orientation,
    move: @move.point(),
    blocks: blocks_at(@cells.map(cell => cell.point())),
  }
}

// The model does what a child's hands would: one step at a time, on every cube of a part.
fn model_cubes(sketches: [Sketch], at: Int) -> List<Cube> {
  var cubes = sketches[at].cells.map(cell => Cube { cell: cell.point(), color: red, owner: at })
  for child in at + 1..sketches.size {
    if Int(sketches[child].parent) % child == at { cubes.append(model_cubes(sketches, child)) }
  }

  if cubes.is_empty() { return [] }
  for step in sketches[at].steps { model_step(edit cubes, step) }
  move = sketches[at].move
  for edit cube in cubes {
    cube.cell = Point(cube.cell.x + move.x, cube.cell.y + move.y, cube.cell.z + move.z)
  }

  cubes
}

fn model_step(edit cubes: List<Cube>, step: Step) {
  (west, east) = ends(cubes.map(cube => cube.cell.x))
  (north, south) = ends(cubes.map(cube => cube.cell.y))
  (bottom, top) = ends(cubes.map(cube => cube.cell.z))
  for edit cube in cubes {
    Point { x, y, z } = cube.cell
    cube.cell = match step {
      :mirror(:x) => Point(west + east - x, y, z)
      :mirror(:y) => Point(x, north + south - y, z)
      :mirror(:z) => Point(x, y, bottom + top - z)
      :turn(:x) => Point(x, north + top - z, bottom + y - north)
      :turn(:y) => Point(west + z - bottom, y, bottom + east - x)
      :turn(:z) => Point(west + south - y, north + x - west, z)
    }
  }
}

fn ends(numbers: [Int]) -> (Int, Int) {
  in_order = numbers.sorted()
  (in_order[0], in_order[in_order.size - 1])
}

test "nested turns and mirrors match a slow model" (sketches: List<Sketch>) {
  if sketches.all(sketch => sketch.cells.is_empty()) { return }
  house = house_of(List.filled_by(sketches.size, at => sketches[at].part(at)))
  expect house.cubes() == model_cubes(sketches, 0).sorted_by(cube => cube.owner)
}

test "a mirrored house carries its turned wing along" {
  house = house_of([
    Part { name: "house", parent: none, orientation: mirror(:x), blocks: blocks_at([origin]) },
    Part {
      name: "wing",
      parent: 0,
      orientation: quarter_turn(:z),
      move: Point(3, 0, 0),
      blocks: blocks_at([origin, Point(1, 0, 0)]),
    },
  ])
  expect house.cubes().map(cube => cube.cell) == [Point(3, 0, 0), origin, Point(0, 1, 0)]
}

test "a part that's turned into another is refused" {
  var house = row_house("Aino", [red, red])
  pole = blocks_at([Point(1, -1, 0), Point(1, -1, 1)])
  house.parts.push(Part { name: "pole", parent: 0, blocks: pole })
  house.check()

  house.parts[1].orientation = quarter_turn(:x)
  expect house.check() fails PartsCollide {
    collisions: ["house and pole collide in 1 cell, first at 1 0 0"],
  }
}

test "parts can nest to any depth" {
  var parts: List<Part> = [Part { name: "house", parent: none }]
  for parent in 0..100_000 {
    parts.push(Part { name: "step", parent, move: Point(0, 0, 1) })
  }

  parts[100_000].blocks = blocks_at([origin])
  expect house_of(parts).cubes().map(cube => cube.cell) == [Point(0, 0, 100_000)]
}
