type Few = Int where 0 <= it < 4

const black = Color { red: 0, green: 0, blue: 0, material: :solid }

// Each pair is an owner and a position in one row.
fn row(pairs: [(Few, Few)]) -> List<Cube> {
  pairs.map(((owner, x)) => Cube { cell: Point(x, 0, 0), color: black, owner })
}

test "cubes that only touch don't collide" {
  expect find_collisions(row([(0, 0), (1, 1)])) is none
  expect find_collisions([]) is none
}

test "everybody who wants a cell is named" {
  cubes = row([(0, 0), (0, 1), (0, 2), (1, 0), (1, 1), (1, 2), (2, 2), (2, 3)])
  expect find_collisions(cubes) is some(collisions)
    and describe(collisions, ["Aino", "Eino", "Väinö"]) == [
      "Aino and Eino collide in 2 cells, first at 0 0 0",
      "Aino and Eino and Väinö collide in 1 cell, first at 2 0 0",
    ]
}

test "each crowded cell is counted once" (pairs: List<(Few, Few)>) {
  crowded_count = [0, 1, 2, 3].count(x => pairs.count(pair => pair.1 == x) > 1)
  collisions = find_collisions(row(pairs)) else []
  expect collisions.sum(collision => collision.cell_count) == crowded_count
}
