// The text that the commands print.
import ./house { House }
import ./space { Bounds }

pub fn house_summary(house: House) -> Text {
  parts = house.parts.size.with_noun("part", "parts")
  colors = house.palette.size.with_noun("color", "colors")
  "{house.builder}: {cube_count(house)}, {parts}, {colors}, {size(house.bounds())}\n"
}

fn cube_count(house: House) -> Text {
  house.parts.sum(part => part.blocks.size).with_noun("cube", "cubes")
}

fn size(bounds: Bounds) -> Text {
  sides = bounds.size()
  "{sides.x} x {sides.y} x {sides.z}"
}
