import ./house { Block }
import ./motion { mirror, quarter_turn }
import ./samples { SmallPoint, glass, row_house, solid }

const red = solid(200, 0, 0)
const brick = solid(190, 10, 0)
const window = glass(200, 0, 0)

fn at(house: House, corner: SavedPoint, orientation: Orientation = upright) -> Entry {
  Entry { house, orientation, corner }
}

test "houses stand where they're told to, and the others go on a street" {
  entries = [
    Entry { house: row_house("Aino", [brick]) },
    at(row_house("Eino", [red, window]), Point(5, 0, 0), mirror(:x)),
    at(row_house("Väinö", [red, window]), Point(7, 0, 0), quarter_turn(:z)),
  ]
  expect Town.on_streets(entries, 2).cubes() == [
    Cube { cell: Point(5, 4, 0), color: red, owner: 0 },
    Cube { cell: Point(6, 0, 0), color: red, owner: 1 },
    Cube { cell: Point(5, 0, 0), color: window, owner: 1 },
    Cube { cell: Point(7, 0, 0), color: red, owner: 2 },
    Cube { cell: Point(7, 1, 0), color: window, owner: 2 },
  ]
}

test "a house may stand in another's gap, but not in its cubes" {
  var gate = row_house("Aino", [red, red, red])
  _ = gate.parts[0].blocks.remove(1)
  post = row_house("Eino", [red])
  expect Town.on_streets([at(gate, origin), at(post, Point(1, 0, 0))], 2).cubes().size == 3
  expect Town.on_streets([at(gate, origin), at(post, Point(2, 0, 0))], 2) fails :collisions([
    "Aino and Eino collide in 1 cell, first at 2 0 0",
  ])
}

test "two rows collide just when they cross" (corner: SmallPoint) {
  entries = [
    at(row_house("Aino", [red, red, red, red]), origin),
    at(row_house("Eino", [red, red]), corner.point(), quarter_turn(:z)),
  ]
  if 0 <= corner.x <= 3 and -1 <= corner.y <= 0 and corner.z == 0 {
    expect Town.on_streets(entries, 2) fails :collisions(_)
  } else {
    expect Town.on_streets(entries, 2).cubes().size == 6
  }
}

test "houses on the streets never collide" (corner: SmallPoint, turns: List<Orientation>) {
  entries = List.filled_by(turns.size, i => Entry {
    house: row_house("child {i}", List.filled(i % 7 + 1, red)),
    orientation: turns[i],
    corner: if i == 1 { corner.point() } else { none },
  })

  expect Town.on_streets(entries, 2).lots.map(lot => lot.orientation) == turns
}

// A solid block, so that any overlap is a collision. Its drawing needn't start at the origin.
type Side = Int where 1 <= it <= 6
data Slab { start: SmallPoint, sides: (Side, Side, Side), orientation: Orientation }

fn Slab.entry(self, number: Int, corner: SavedPoint?) -> Entry {
  (width, depth, height) = @sides
  var house = row_house("child {number}", [red])
  house.parts[0].blocks = List.filled_by(width * depth * height, i => Block {
    cell: @start.point().plus(Point(i % width, i / width % depth, i / width / depth)),
    color: 0,
  })

  Entry { house, orientation: @orientation, corner }
}

test "solid houses have two empty cells between them" (slabs: List<Slab>, corner: SmallPoint) {
  entries =
    List.filled_by(slabs.size, i => slabs[i].entry(i, if i == 1 { corner.point() } else { none }))
  town = Town.on_streets(entries, 2)
  var boxes = List<Bounds?>.filled(slabs.size, none)
  for cube in town.cubes() {
    enclose(edit boxes[cube.owner], Bounds(cube.cell, cube.cell))
  }

  expect boxes == town.lots.map(lot => some(lot.bounds()))

  for i, a in boxes.filter_map(box => box) {
    for b in boxes[..i].filter_map(box => box) {
      expect [a.low.x - b.high.x, b.low.x - a.high.x, a.low.y - b.high.y, b.low.y - a.high.y].any(
        gap => gap > 2
      )
    }
  }
}

test "of two similar colors, the one with more cubes in the whole town stays" {
  (common, rare) = each((red, brick), (brick, red))
  rows: List<List<Color>> = [[rare, rare, common, window], [common], [common]]
  entries = List.filled_by(3, i => Entry { house: row_house("child {i}", rows[i]) })
  expect Town.on_streets(entries, 2).palette.get(rare) == common
}

test "the streets are about as many as the houses on each" {
  entries = List.filled_by(10, i => Entry { house: row_house("child {i}", [red]) })
  expect Town.on_streets(entries, 2).lots.map(lot => lot.corner.y) == [0, 0, 0, 0, 3, 3, 3, 3, 6, 6]
}

test "a color that no cube has takes no room" {
  var house = row_house("Aino", [red, brick])
  house.palette.push(window)
  expect Town.on_streets([Entry { house }], 2).palette.colors == [red, brick]
}

test "a house is lifted out with its own colors, however its name is typed" {
  house = row_house("Väinö", [red, brick, window])
  town = Town.on_streets([at(house, Point(9, 9, 9), mirror(:x))], 2)
  expect town.lift("VÄINÖ") == house and town.lift("Vaino") is none
}

test "two houses can't have one name" {
  entries = ["Aino", "AINO"].map(name => Entry { house: row_house(name, [red]) })
  expect Town.on_streets(entries, 2) fails :same_builder("AINO")
}

test "a street past the edge of the grid is refused" {
  entries = [
    at(row_house("Aino", [red]), Point(0, (1 << 31) - 1, 0)),
    Entry { house: row_house("Eino", [red]) },
  ]
  expect Town.on_streets(entries, 2) fails :no_room("Eino")
}
