// Colors, houses and text that several modules' tests use.
import ./color { Color }
import ./house { Block, House, Part }
import ./names { Name }
import ./space { Point }

pub type Small = Int where -3 <= it <= 3
pub data SmallPoint { x: Small, y: Small, z: Small }

pub fn SmallPoint.point(self) -> Point { Point(@x, @y, @z) }

pub fn solid(red: u8, green: u8, blue: u8) -> Color { Color { red, green, blue, material: :solid } }

pub fn glass(red: u8, green: u8, blue: u8) -> Color { Color { red, green, blue, material: :glass } }

// A row from west to east, with one cube of each color.
pub fn row_house(builder: Name, colors: [Color]) -> House {
  blocks = List.filled_by(colors.size, x => Block { cell: Point(x, 0, 0), color: u8(x) })
  House { builder, palette: copy colors, parts: [Part { name: "house", parent: none, blocks }] }
}

// A house for a test that doesn't care about its colors.
pub fn black_row(builder: Name, length: Int = 1) -> House {
  row_house(builder, List.filled(length, solid(0, 0, 0)))
}

// With so few children, generated tests often name the same one twice.
pub table Pupil | spellings: [Str; 2] {
  aino          | ["Aino", "AINO"]
  aino_k        | ["Aino K.", "aino k."]
  vaino         | ["Vaino", "vaino"]
  umlauts       | ["Väinö", "VÄINÖ"]
}

pub type Spelling = Int where 0 <= it <= 1

// What a child may type or paste between two words.
pub table Space | text: Str {
  plain         | " "
  tab           | "\t"
  no_break      | "\u{a0}"
  narrow        | "\u{202f}"
  wide          | "\u{3000}"
}

// Each word that begins a line of a drawing or a plan, and one that doesn't.
pub const first_words: List<Text> = [
  "house", "color", "|", "cube", "part", "end", "turn", "mirror", "move", "at", "anywhere", "roof",
]

// Whether a message such as "expected at, turn or mirror" lists the word.
pub fn offers(message: Str, word: Str) -> Bool { message.replace(",", "").words().has(word) }
