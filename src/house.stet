// One child's model: a palette, and a tree of parts that are made of blocks.
part house_shape, proofs/house

import ./color { Color, Colors }
import ./cubes { Cube, describe, find_collisions, spots_of }
import ./motion { Motion, Orientation, upright }
import ./names { Name }
import ./shapes {
  Spot, are_congruent, carried, corner_of, has_no_overlap, is_box_around, moved, put_down,
  puts_down, spot_of, steps_apart,
}
import ./space { Bounds, SavedPoint, enclose, origin }

// A cube as its part holds it. `color` is a position in the house's palette.
pub data Block { cell: SavedPoint, color: u8 }

// A part is turned on the spot and then moved, together with all the parts inside it.
pub data Part {
  name: Name,
  parent: Size?,
  orientation: Orientation = upright,
  move: SavedPoint = origin,
  blocks: List<Block> = [],
}

// The tree is a list in which each part comes after its parent, so no depth needs recursion.
pub data House { builder: Name, palette: Colors, parts: List<Part> }
  where every at, part in parts {
    if part.parent is some(parent) { parent < at } else { at == 0 }
  },
    every part in parts {
      every block in part.blocks { block.color < palette.size }
    },
    any part in parts { part.blocks.size > 0 }

// The color of each block that the child put in the house.
pub spec fn House.block_colors(self) -> [Color] {
  @parts.flat_map(part => part.blocks.map(block => @palette[block.color]))
}

// Where each block ends up. A cube's owner is its part.
pub fn House.cubes(self) -> List<Cube> {
  // However the parts are turned, each block becomes one cube of its own color.
  claim result.map(cube => cube.color) == @block_colors()

  // Each cube is where its part, and the parts around that, have carried it.
  claim spots_of(result) == @shape()

  motions = part_motions(@parts)
  var cubes = List<Cube>()
  for owner, part in @parts {
    invariant spots_of(cubes) == range_list(0, owner).flat_map(at => blocks_in_house(@parts, at))

    added = part.blocks.map(block => {
      Cube { cell: motions[owner].apply(block.cell), color: @palette[block.color], owner }
    })

    prove spots_of(added) == blocks_in_house(@parts, owner)
    cubes.append(added)
  }

  cubes
}

pub fn House.bounds(self) -> Bounds {
  claim is_box_around(result, @shape())

  var bounds: Bounds? = none
  for at, cube in @cubes() {
    invariant is_box_around(bounds, @shape()[..at])

    enclose(edit bounds, Bounds(cube.cell, cube.cell))
  }

  bounds else panic("a house has a cube")
}

// The motion that takes each part's blocks to their places in the house.
fn part_motions(parts: [Part]) -> List<Motion> {
  proved require every at, part in parts {
    if part.parent is some(parent) { parent < at }
  }

  claim result.size == parts.size
  claim every at in 0..parts.size { takes_into_house(result[at], parts, at) }

  var motions = List.filled(parts.size, Motion { orientation: upright, slide: origin })

  // From the leaves up, since the spot that a part turns on depends on the parts inside it.
  var contents = List<Bounds?>.filled(parts.size, none)
  for at, part in reverse parts {
    invariant motions.size == parts.size and contents.size == parts.size
    invariant every i in 0..at { is_box_around(contents[i], inner_shape(parts, i, at)) }
    invariant every i in at..parts.size { takes_into_parent(motions[i], parts, i) }

    spec before = contents
    for done, block in part.blocks {
      invariant contents.size == parts.size
      invariant every i in 0..at { contents[i] == before[i] }
      invariant is_box_around(
        contents[at],
        inner_shape(parts, at, at + 1) + part.own_shape()[..done],
      )

      enclose(edit contents[at], Bounds(block.cell, block.cell))
    }

    prove is_box_around(contents[at], whole_shape(parts, at))
    bounds = contents[at] else continue  // There's nothing in this part to move.
    motions[at] = Motion.placing(bounds, part.orientation, bounds.low.plus(part.move))
    spec shape = whole_shape(parts, at)
    spec corner = corner_of(shape).plus(part.move)
    prove puts_down(motions[at], shape, part.orientation, corner)
    if part.parent is some(parent) {
      proof shapes.box_goes_along(bounds, shape, motions[at], corner)
      enclose(edit contents[parent], motions[at].apply_to_bounds(bounds))
      prove is_box_around(contents[parent], inner_shape(parts, parent, at)) by {
        spec earlier = inner_shape(parts, parent, at + 1)
        spec placed = put_down(shape, part.orientation, corner)
        prove inner_shape(parts, parent, at) == earlier + placed
        if earlier.size > 0 { shapes.start_of_both(earlier, placed) }
      }
    }
  }

  // From the root down, since a part goes wherever its parent does.
  for at, part in parts {
    invariant motions.size == parts.size
    invariant every i in 0..at { takes_into_house(motions[i], parts, i) }
    invariant every i in at..parts.size { takes_into_parent(motions[i], parts, i) }

    if part.parent is some(parent) {
      proof goes_with_parent(parts, at, parent, motions[at], motions[parent])
      motions[at] = motions[at].then(motions[parent])
    }
  }

  motions
}

pub data PartsCollide { collisions: List<Text> }

pub PartsCollide is Shown {
  fn text(self) -> Text {
    @collisions.map(collision => "the parts {collision}").join("\n")
  }
}

pub spec fn House.is_valid(self) -> Bool { has_no_overlap(@shape()) }

// Fails if one of the house's cubes would hide another.
pub fn House.check(self) {
  claim succeeds == @is_valid()

  if find_collisions(@cubes()) is some(collisions) {
    fail PartsCollide { collisions: describe(collisions, @parts.map(part => part.name)) }
  }
}
