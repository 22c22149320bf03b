// One child's model: a palette, and a tree of parts that are made of blocks.
import ./color { Color, Colors }
import ./cubes { Cube, are_apart, describe, find_collisions }
import ./motion { Motion, Orientation, upright }
import ./names { Name }
import ./space { Bounds, SavedPoint, enclose, origin }

// A cube as its part holds it. `color` is a position in the house's palette.
pub data Block { cell: SavedPoint, color: u8 }

// A part is turned on the spot and then moved, together with all the parts inside it.
pub data Part {
  name: Name,
  parent: Size?,
  orientation: Orientation = upright,
  move: SavedPoint = origin,
  blocks: List<Block> = [],
}

// The tree is a list in which each part comes after its parent, so no depth needs recursion.
pub data House { builder: Name, palette: Colors, parts: List<Part> }
  where every at, part in parts {
    if part.parent is some(parent) { parent < at } else { at == 0 }
  },
    every part in parts {
      every block in part.blocks { block.color < palette.size }
    },
    any part in parts { part.blocks.size > 0 }

// The color of each block that the child put in the house.
pub spec fn House.block_colors(self) -> [Color] {
  @parts.flat_map(part => part.blocks.map(block => @palette[block.color]))
}

// Where each block ends up. A cube's owner is its part.
pub fn House.cubes(self) -> List<Cube> {
  // However the parts are turned, each block becomes one cube of its own color.
  claim result.map(cube => cube.color) == @block_colors()

  motions = part_motions(@parts)
  var cubes = List<Cube>()
  for owner, part in @parts {
    cubes.append(part.blocks.map(block => {
      Cube { cell: motions[owner].apply(block.cell), color: @palette[block.color], owner }
    }))
  }

  cubes
}

pub fn House.bounds(self) -> Bounds {
  var bounds: Bounds? = none
  for cube in @cubes() { enclose(edit bounds, Bounds(cube.cell, cube.cell)) }
  bounds else panic("a house has a cube")
}

// The motion that takes each part's blocks to their places in the house.
fn part_motions(parts: [Part]) -> List<Motion> {
  var motions = List.filled(parts.size, Motion { orientation: upright, slide: origin })

  // From the leaves up, since the spot that a part turns on depends on the parts inside it.
  var contents = List<Bounds?>.filled(parts.size, none)
  for at, part in reverse parts {
    for block in part.blocks { enclose(edit contents[at], Bounds(block.cell, block.cell)) }
    bounds = contents[at] else continue  // There's nothing in this part to move.
    motions[at] = Motion.placing(bounds, part.orientation, bounds.low.plus(part.move))
    if part.parent is some(parent) {
      enclose(edit contents[parent], motions[at].apply_to_bounds(bounds))
    }
  }

  // From the root down, since a part goes wherever its parent does.
  for at, part in parts {
    if part.parent is some(parent) { motions[at] = motions[at].then(motions[parent]) }
  }

  motions
}

pub data PartsCollide { collisions: List<Text> }

pub PartsCollide is Shown {
  fn text(self) -> Text {
    @collisions.map(collision => "the parts {collision}").join("\n")
  }
}

// Fails if one of the house's cubes would hide another.
pub fn House.check(self) {
  claim succeeds == are_apart(@cubes())

  if find_collisions(@cubes()) is some(collisions) {
    fail PartsCollide { collisions: describe(collisions, @parts.map(part => part.name)) }
  }
}
