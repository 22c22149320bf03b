// The color of a cube.
import bytes { Bytes }

pub type Material = solid | glass

pub data Color { red: u8, green: u8, blue: u8, material: Material }

pub Color is Bytes

pub Color is Shown {
  fn text(self) -> Text { "{@hex()} {@material.name}" }
}

// A cube names its color with one byte, so that's how many a palette can have.
pub const max_colors = 256

pub type Colors = List<Color> where it.size <= max_colors

pub fn Color.hex(self) -> Text { "#{@red.hex(2)}{@green.hex(2)}{@blue.hex(2)}" }

// A number that no other color has, for putting colors in a fixed order.
pub fn Color.code(self) -> Int { ((Int(@material) * 256 + @red) * 256 + @green) * 256 + @blue }

pub proof fn codes_differ(a: Color, b: Color) { claim (a.code() == b.code()) == (a == b) }

// How different two colors look. The eye notices a change in green most.
pub fn difference(a: Color, b: Color) -> Int {
  claim result >= 0
  claim (result == 0) == (a.red == b.red and a.green == b.green and a.blue == b.blue)

  red = Int(a.red) - b.red
  green = Int(a.green) - b.green
  blue = Int(a.blue) - b.blue
  2 * red * red + 4 * green * green + 3 * blue * blue
}
