// Cubes that have reached their places, and the collisions between them.
import ./color { Color }
import ./shapes { Spot, has_no_overlap, spot_of }
import ./space { Point }

// `owner` is the number of a part in a house, or of a house in a town.
pub data Cube { cell: Point, color: Color, owner: Size }

// The cells that the same owners all want. An owner is listed once for each of its cubes in a cell.
pub data Collision { owners: List<Size>, first_cell: Point, cell_count: Size }

pub spec fn spots_of(cubes: [Cube]) -> [Spot] { cubes.map(cube => spot_of(cube.cell)) }

// The cells that have more than one cube.
fn crowded_cells(cubes: [Cube]) -> Set<Point> {
  claim result.is_empty() == has_no_overlap(spots_of(cubes))

  var taken = Set<Point>(), crowded = Set<Point>()
  for at, cube in cubes {
    invariant every i in 0..at { taken.has(cubes[i].cell) }
    invariant every cell in taken {
      any i in 0..at { cubes[i].cell == cell }
    }

    if not taken.add(cube.cell) { crowded.add(cube.cell) }
  }

  crowded
}

// Returns none if every cube has a cell to itself.
pub fn find_collisions(cubes: [Cube]) -> List<Collision>? {
  claim (result is none) == has_no_overlap(spots_of(cubes))

  crowded = crowded_cells(cubes)
  if crowded.is_empty() { return none }
  group_by_owners(cubes.filter(cube => crowded.has(cube.cell)))
}

fn group_by_owners(colliding: [Cube]) -> List<Collision> {
  var owners_by_cell = Map<Point, List<Size>>()
  for cube in colliding { owners_by_cell.get_or_insert(cube.cell, []).push(cube.owner) }

  var collisions = Map<List<Size>, Collision>()
  for first_cell, owners in owners_by_cell {
    collisions.get_or_insert(owners, Collision {
      owners,
      first_cell,
      cell_count: 0,
    }).cell_count += 1
  }

  collisions.values()
}

// One line for each collision, as in "Aino and Eino collide in 2 cells, first at 0 1 0".
pub fn describe(collisions: [Collision], owner_names: [Text]) -> List<Text> {
  collisions.map(collision => {
    names = collision.owners.map(owner => owner_names[owner]).join(" and ")
    cells = collision.cell_count.with_noun("cell", "cells")
    "{names} collide in {cells}, first at {collision.first_cell}"
  })
}
