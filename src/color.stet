// The color of a cube.
import bytes { Bytes }
import colors

pub type Material = solid | glass

pub data Color { red: u8, green: u8, blue: u8, material: Material }

pub Color is Bytes

pub Color is Shown {
  fn text(self) -> Text { "{@hex()} {@material.name}" }
}

// A cube names its color with one byte, so that's how many a palette can have.
pub const max_colors = 256

pub type Colors = List<Color> where it.size <= max_colors

pub fn Color.hex(self) -> Text { "#{@red.hex(2)}{@green.hex(2)}{@blue.hex(2)}" }

pub type Misspelling = unknown(Text) | see_through

pub Misspelling is Shown {
  fn text(self) -> Text {
    match self {
      :unknown(shade) => "{shade} isn't a color like red or #ff0000"
      :see_through => "to see through a color, write glass after it"
    }
  }
}

// Reads a color such as "red" or "#aaddff glass". One such as rgb(255, 0, 0) has several words.
pub fn Color.parse(words: [Text]) -> Color {
  text = words.join(" ")
  (shade, material) = match text.cut_last(' ') {
    (before, some("glass")) => (before, Material.glass)
    (before, some("solid")) => (before, Material.solid)
    else => (text[..], Material.solid)
  }

  rgb = colors.parse(shade) else fail Misspelling.unknown(shade)
  if rgb.alpha() != 255 { fail Misspelling.see_through }
  Color { red: rgb.red(), green: rgb.green(), blue: rgb.blue(), material }
}

// A number that no other color has, for putting colors in a fixed order.
pub fn Color.code(self) -> Int { ((Int(@material) * 256 + @red) * 256 + @green) * 256 + @blue }

pub proof fn codes_differ(a: Color, b: Color) { claim (a.code() == b.code()) == (a == b) }

// How different two colors look. The eye notices a change in green most.
pub fn difference(a: Color, b: Color) -> Int {
  claim result >= 0
  claim (result == 0) == (a.red == b.red and a.green == b.green and a.blue == b.blue)

  red = Int(a.red) - b.red
  green = Int(a.green) - b.green
  blue = Int(a.blue) - b.blue
  2 * red * red + 4 * green * green + 3 * blue * blue
}
