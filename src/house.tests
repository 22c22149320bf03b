import ./by_hand { Sketch, assemble, paints }
import ./motion { mirror, quarter_turn }
import ./samples { row_house, solid }
import ./space { Point }

const red = solid(255, 0, 0)

fn blocks_at(cells: [Point]) -> List<Block> { cells.map(cell => Block { cell, color: 0 }) }

fn house_of(take parts: List<Part>) -> House { House { builder: "Aino", palette: paints, parts } }

fn part_of(sketch: Sketch, at: Int) -> Part {
  var orientation = upright
  for step in sketch.steps {
    orientation = orientation.then(match step {
      :turn(axis) => quarter_turn(axis)
      :mirror(axis) => mirror(axis)
    })
  }

  Part {
    name: "part {at}",
    parent: if at == 0 { none } else { Int(sketch.parent) % at },
    orientation,
    move: sketch.move.point(),
    blocks: sketch.blocks.map(((cell, color)) => Block { cell: cell.point(), color }),
  }
}

test "nested turns and mirrors match a slow model" (sketches: List<Sketch>) {
  if sketches.all(sketch => sketch.blocks.is_empty()) { return }
  house = house_of(List.filled_by(sketches.size, at => part_of(sketches[at], at)))
  expect house.cubes() == assemble(sketches).sorted_by(cube => cube.owner)
}

test "a mirrored house carries its turned wing along" {
  house = house_of([
    Part { name: "house", parent: none, orientation: mirror(:x), blocks: blocks_at([origin]) },
    Part {
      name: "wing",
      parent: 0,
      orientation: quarter_turn(:z),
      move: Point(3, 0, 0),
      blocks: blocks_at([origin, Point(1, 0, 0)]),
    },
  ])
  expect house.cubes().map(cube => cube.cell) == [Point(3, 0, 0), origin, Point(0, 1, 0)]
}

test "a part that's turned into another is refused" {
  var house = row_house("Aino", [red, red])
  pole = blocks_at([Point(1, -1, 0), Point(1, -1, 1)])
  house.parts.push(Part { name: "pole", parent: 0, blocks: pole })
  house.check()

  house.parts[1].orientation = quarter_turn(:x)
  expect house.check() fails PartsCollide {
    collisions: ["house and pole collide in 1 cell, first at 1 0 0"],
  }
}

test "parts can nest to any depth" {
  var parts: List<Part> = [Part { name: "house", parent: none }]
  for parent in 0..100_000 {
    parts.push(Part { name: "step", parent, move: Point(0, 0, 1) })
  }

  parts[100_000].blocks = blocks_at([origin])
  expect house_of(parts).cubes().map(cube => cube.cell) == [Point(0, 0, 100_000)]
}
