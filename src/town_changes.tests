import ./samples { black_row, glass, row_house, solid }

fn read_plan(text: Str) -> Plan { plan.parse(text, ["Aino", "Eino", "Onni", "Helmi"]) }

// Aino's house is turned, and Eino's stands just east of it.
fn village() -> Town {
  layout = read_plan("house Aino\nturn z 90\nat 0 0 0\nhouse Eino\nat 1 2 0")
  Town.on_streets(
    [black_row("Aino", 2), black_row("Eino", 2)].map(house => Entry { house }.as_planned(layout)),
    256,
  )
}

fn places(town: Town) -> List<Text> { town.lots.map(lot => "{lot.house.builder} at {lot.corner}") }

test "an update with nothing in it changes nothing" {
  expect village().updated([], Plan {}, 256, []) == village()
}

test "a new version takes over its house's corner, turns and position in the list" {
  before = village()
  after = before.updated([black_row("Onni"), black_row("AINO", 9)], Plan {}, 256, [])
  expect after.lots[..2] == [Lot { ..before.lots[0], house: black_row("AINO", 9) }, before.lots[1]]
  expect places(after)[2] == "Onni at 5 0 0"
}

test "free places are given last, in the list's order, and around the houses that are standing" {
  layout = read_plan("house Helmi\nat -9 -9 5\nhouse Aino\nanywhere")
  town = village().updated([black_row("Onni"), black_row("Helmi")], layout, 256, [])
  expect places(town) == ["Aino at -9 -6 0", "Eino at 1 2 0", "Onni at -6 -9 0", "Helmi at -9 -9 5"]
}

test "if every house may go anywhere, the first goes to the origin" {
  moved =
    village().updated([], read_plan("house Aino\nat 50 60 0\nhouse Eino\nat 70 80 0"), 256, [])
  town = moved.updated([], read_plan("house Eino\nanywhere\nhouse Aino\nanywhere"), 256, [])
  expect places(town) == ["Aino at 0 0 0", "Eino at 0 3 0"]
}

test "a house that was turned into a free place takes the room of its turned box" {
  layout = read_plan("house Aino\nanywhere\nturn z 90\nhouse Eino\nanywhere")
  town = village().updated([black_row("Aino", 9)], layout, 256, [])
  expect places(town) == ["Aino at 0 0 0", "Eino at 3 0 0"]
}

test "a new version that grows into its neighbor is refused" {
  layout = read_plan("house Eino\nat 0 2 0")
  expect village().updated([black_row("Aino", 3)], layout, 256, []) fails :collisions([
    "Aino and Eino collide in 1 cell, first at 0 2 0",
  ])
}

test "a name can't be given twice, whether or not it's in the town" {
  town = village()
  expect town.updated([black_row("aino"), black_row("AINO")], Plan {}, 256, []) fails :same_builder(
    "AINO"
  )
  expect town.updated([black_row("Onni"), black_row("ONNI")], Plan {}, 256, []) fails :same_builder(
    "ONNI"
  )
}

test "a free place may be at the edge of the grid, but not past it" {
  last = (1 << 31) - 1
  near = read_plan("house Aino\nat {last - 3} 0 0")
  too_near = read_plan("house Aino\nat {last - 2} 0 0")
  town = Town.on_streets([Entry { house: black_row("Aino") }], 256)
  expect town.updated([black_row("Onni")], near, 256, []).lots[1].corner == Point(last, 0, 0)
  expect town.updated([black_row("Onni")], too_near, 256, []) fails :no_room("Onni")
}

test "merged colors come back once they fit" {
  house = row_house("Aino", [solid(0, 0, 0), solid(0, 0, 1), glass(0, 0, 0)])
  merged = Town.on_streets([Entry { house }], 2)
  expect merged.updated([], Plan {}, 3, []) == Town.on_streets([Entry { house }], 3)
}

test "a kept color takes its place when a house brings it, and gives it up when that one leaves" {
  (wall, door, roof) = (solid(200, 0, 0), solid(190, 0, 0), solid(0, 0, 200))
  before = Town.on_streets([Entry { house: row_house("Aino", [wall, wall, roof]) }], 2, [door])
  expect before.palette.colors == [wall, roof]

  after = before.updated([row_house("Eino", [door])], Plan {}, 2, before.kept_colors)
  expect after.cubes().map(cube => cube.color) == [door, door, roof, door]
  expect after.without("Eino") == before
}

test "a newcomer is refused if the kept colors leave no place for its glass" {
  kept = [solid(0, 0, 0), solid(0, 0, 1)]
  town = Town.on_streets([Entry { house: row_house("Aino", kept) }], 2, kept)
  expect town.updated([row_house("Eino", [glass(0, 0, 0)])], Plan {}, 2, kept) fails :no_room_for(
    :glass,
    2,
  )
}
