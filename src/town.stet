// A town: everybody's houses, each in its place, with one palette.
part town_placing, town_changes, town_shape, proofs/town

import bytes { Bytes }
import ./color { Color, max_colors }
import ./cubes { Cube, describe, find_collisions, spots_of }
import ./free_places
import ./house { House }
import ./motion { Motion, Orientation, upright }
import ./names { Name }
import ./palette { ColorLimit, Palette, can_fit, is_closest, without_repeats }
import ./plan { Plan }
import ./shapes {
  Spot, are_congruent, corner_of, has_no_overlap, is_box_around, length, put_down, share_a_spot,
  spot_of,
}
import ./space { Bounds, Point, SavedPoint, enclose, origin }
import ./streets

// A lot keeps the house as it was handed in, so that lifting it out has nothing to undo.
pub data Lot { house: House, orientation: Orientation, corner: SavedPoint }

pub type Town {
  pub readonly palette: Palette,
  pub readonly lots: List<Lot>,
  pub readonly color_limit: ColorLimit,
  pub readonly kept_colors: List<Color> = [],
}
  // A town never has more colors than its limit.
  claim @palette.colors.size <= @color_limit

  // A kept color never becomes another.
  claim every color in @kept_colors {
    if @palette.slots.get(color) is some(slot) { @palette.colors[slot] == color }
  }

pub Town is Bytes {
  version = 2

  fn upgrade(take old: TownV1) -> Town {
    claim result.lots == old.lots and result.palette == old.palette

    color_count = old.palette.colors.size
    color_limit = if color_count < old.palette.slots.size { color_count } else { max_colors }
    Town { palette: old.palette, lots: old.lots, color_limit }
  }
}

// A town from before they remembered their limit. Merging stopped at that limit, which was 2 or
// more.
data TownV1 { palette: Palette, lots: List<Lot> }
  where palette.colors.size >= min(palette.slots.size, 2)

pub TownV1 is Bytes

spec fn lot_colors(lots: [Lot]) -> [Color] { lots.flat_map(lot => lot.house.block_colors()) }

pub spec fn Town.is_valid(self) -> Bool {
  have_own_names(@lots)
    and has_no_overlap(scene_of(@lots))
    and every color in lot_colors(@lots) { @palette.slots.has(color) }
}

// Whether it's valid, and its colors only depend on its houses, this limit and these kept colors.
pub spec fn Town.is_built_with(self, limit: ColorLimit, kept: [Color]) -> Bool {
  @is_valid()
    and @color_limit == limit
    and @kept_colors == kept
    and if Palette.fitting(lot_colors(@lots), limit, kept) returns fitted { @palette == fitted }
}

spec fn have_own_names(lots: [Lot]) -> Bool {
  every i in 0..lots.size {
    every j in 0..i { lots[i].key() != lots[j].key() }
  }
}

pub type Refusal =
  | same_builder(Name)
  | no_room(Name)
  | missing_color(Color)
  | collisions(List<Text>)

pub Refusal is Shown {
  fn text(self) -> Text {
    match self {
      :same_builder(name) => "two houses are named {name}, so give one of them another name"
      :no_room(name) => "the next free place for {name} is past the edge of the grid"
      :missing_color(color) => "the town's palette has nothing for {color}"
      :collisions(lines) => lines.join("\n")
    }
  }
}

// Checks houses that all have their places, and fits their colors into one palette. Every town
// that's built or changed comes from here.
fn Town.from_lots(take lots: List<Lot>, limit: ColorLimit, kept: [Color]) -> Town {
  spec given = old lots
  spec chosen = lot_colors(given)

  // It's only refused for a repeated name, a collision or kept colors that no palette could hold.
  claim succeeds
    == (have_own_names(given) and has_no_overlap(scene_of(given)) and can_fit(chosen, limit, kept))
  claim if fails :collisions(_) { not has_no_overlap(scene_of(given)) }
  claim if succeeds { result.lots == given and result.is_built_with(limit, kept) }

  // Every house can be lifted out as it went in.
  claim if succeeds {
    every lot in given { result.lift(lot.house.builder) == lot.house }
  }

  // No cube is lost, and none overwrites another.
  claim if succeeds and result.cubes() returns scene {
    scene.size == chosen.size and has_no_overlap(spots_of(scene))
  }

  // No color is made up.
  claim if succeeds {
    every color in result.palette.colors { chosen.has(color) }
  }

  // Glass stays glass, and solid stays solid.
  claim if succeeds {
    every i, cube in result.cubes() { cube.color.material == chosen[i].material }
  }

  // The colors fit the limit, and no more are merged than have to be.
  claim if succeeds {
    result.palette.colors.size == min(without_repeats(chosen).size, limit)
      and result.palette.colors.all_distinct(color => color)
  }

  // Each cube gets the closest color that's left.
  claim if succeeds {
    every i, cube in result.cubes() { is_closest(cube.color, chosen[i], result.palette.colors) }
  }

  // No color changes if they all fit.
  claim if succeeds and without_repeats(chosen).size <= limit {
    every i, cube in result.cubes() { cube.color == chosen[i] }
  }

  // A cube of a kept color has just that color.
  claim if succeeds {
    every i, cube in result.cubes() {
      if kept.has(chosen[i]) { cube.color == chosen[i] }
    }
  }

  check_names(lots)
  cubes = placed_cubes(lots)
  check_collisions(cubes, lots)
  fitted = Palette.fitting(cubes.map(cube => cube.color), limit, kept)
  Town { palette: fitted, lots, color_limit: limit, kept_colors: copy kept }
}

// Fails if a town from a file has a repeated name, a collision or a cube with no color.
pub fn Town.check(self) {
  claim succeeds == @is_valid()
  claim if succeeds and @cubes() returns scene { has_no_overlap(spots_of(scene)) }

  check_names(@lots)
  cubes = placed_cubes(@lots)
  check_collisions(cubes, @lots)
  for cube in cubes {
    if not @palette.slots.has(cube.color) { fail Refusal.missing_color(cube.color) }
  }
}

// The whole scene, in the town's colors. A cube's owner is its lot.
pub fn Town.cubes(self) -> List<Cube> {
  claim spots_of(result) == scene_of(@lots)
  claim every cube in result { @palette.colors.has(cube.color) }

  // A cube of a kept color has just that color.
  claim every i, color in lot_colors(@lots) {
    if @kept_colors.has(color) { result[i].color == color }
  }

  placed_cubes(@lots).map(cube => {
    Cube { ..cube, color: @palette.get(cube.color) else panic("each cube's color has a slot") }
  })
}

pub fn Town.lift(self, builder: Str) -> House? {
  claim if @is_valid() and result is some(house) { house.is_valid() }

  proof overlap_in_scene(@lots)
  key = names.key(builder)
  @lots.first_where(lot => lot.key() == key)?.house
}

// The children who have a house in this town and none in the other, in this town's order.
pub fn Town.builders_missing_from(self, other: Town) -> List<Name> {
  claim result.is_empty() == @lots.all(lot => other.lots.any(theirs => theirs.key() == lot.key()))

  keys = Set.of(other.lots.map(lot => lot.key()))
  @lots.filter_map(lot => if keys.has(lot.key()) { none } else { lot.house.builder })
}

fn Lot.key(self) -> Text { names.key(@house.builder) }

pub fn Lot.bounds(self) -> Bounds {
  claim is_box_around(result, @shape())

  placed_bounds(@house, @orientation, @corner)
}

fn placed_bounds(house: House, orientation: Orientation, corner: Point) -> Bounds {
  claim is_box_around(result, put_down(house.shape(), orientation, spot_of(corner)))

  bounds = house.bounds()
  motion = Motion.placing(bounds, orientation, corner)
  proof shapes.box_goes_along(bounds, house.shape(), motion, spot_of(corner))
  motion.apply_to_bounds(bounds)
}

// The whole scene, in the children's own colors.
fn placed_cubes(lots: [Lot]) -> List<Cube> {
  claim result.map(cube => cube.color) == lot_colors(lots)
  claim spots_of(result) == scene_of(lots)

  var cubes = List<Cube>()
  for owner, lot in lots {
    motion = Motion.placing(lot.house.bounds(), lot.orientation, lot.corner)
    added = lot.house.cubes().map(cube => Cube { ..cube, cell: motion.apply(cube.cell), owner })
    prove shapes.puts_down(motion, lot.house.shape(), lot.orientation, spot_of(lot.corner))
    prove spots_of(added) == lot.shape()
    cubes.append(added)
  }

  cubes
}

// A house is lifted out by its name, so a second one with that name would be out of reach.
fn check_names(lots: [Lot]) {
  claim succeeds == have_own_names(lots)

  var keys = Set<Text>()
  for at, lot in lots {
    invariant every i in 0..at { keys.has(lots[i].key()) }
    invariant every key in keys {
      any i in 0..at { lots[i].key() == key }
    }

    if not keys.add(lot.key()) { fail Refusal.same_builder(lot.house.builder) }
  }
}

fn check_collisions(cubes: [Cube], lots: [Lot]) {
  // Only a real collision is refused.
  claim succeeds == has_no_overlap(spots_of(cubes))

  if find_collisions(cubes) is some(collisions) {
    fail Refusal.collisions(describe(collisions, lots.map(lot => lot.house.builder)))
  }
}
