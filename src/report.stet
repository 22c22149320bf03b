// The text that the commands print.
import ./house { House }
import ./palette { Palette }
import ./space { Bounds }
import ./town { Town }

pub fn house_summary(house: House) -> Text {
  parts = house.parts.size.with_noun("part", "parts")
  colors = house.palette.size.with_noun("color", "colors")
  "{house.builder}: {cube_count(house)}, {parts}, {colors}, {size(house.bounds())}\n"
}

pub fn town_summary(town: Town) -> Text {
  var text = ""
  for lot in town.lots {
    text.add(
      "{lot.house.builder}: {cube_count(lot.house)}, {size(lot.bounds())}, at {lot.corner}\n"
    )
  }

  wanted = town.palette.slots.size
  left = town.palette.colors.size
  outcome = if left == wanted { "none changed" } else { "merged into {left}" }
  text + "{wanted.with_noun("color", "colors")}, {outcome}\n"
}

pub fn color_changes(palette: Palette) -> Text {
  var text = ""
  for color, slot in palette.slots {
    if palette.colors[slot] != color { text.add("{color} became {palette.colors[slot]}\n") }
  }

  text
}

pub fn kept_colors(town: Town) -> Text { town.kept_colors.map(color => "keeps {color}\n").join("") }

fn cube_count(house: House) -> Text {
  house.parts.sum(part => part.blocks.size).with_noun("cube", "cubes")
}

fn size(bounds: Bounds) -> Text {
  sides = bounds.size()
  "{sides.x} x {sides.y} x {sides.z}"
}
