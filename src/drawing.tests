import ./house { PartsCollide }
import ./motion { Axis, mirror, quarter_turn, upright }
import ./samples { first_words, glass, offers, solid }

fn block(x: Int, y: Int, z: Int, color: u8) -> Block { Block { cell: Point(x, y, z), color } }

test "every kind of line" {
  house = parse("""
    # My first house
    house Aino K.
    color R red
    color w #aaddff glass
    | R. .w
    part tower
      move 5 0 0
      mirror x
      turn z -270
      move 0 -1 0
      part flag
        cube w at 0 0 9
      end
    end
    | .R ..
    """)
  expect house == House {
    builder: "Aino K.",
    palette: [solid(255, 0, 0), glass(0xaa, 0xdd, 0xff)],
    parts: [
      Part {
        name: "house",
        parent: none,
        blocks: [block(0, 0, 0, 0), block(1, 0, 1, 1), block(1, 1, 0, 0)],
      },
      Part {
        name: "tower",
        parent: 0,
        orientation: mirror(:x).then(quarter_turn(:z)),
        move: Point(5, -1, 0),
      },
      Part { name: "flag", parent: 1, blocks: [block(0, 0, 9, 1)] },
    ],
  }
}

test "rows go south, and layers go up" {
  house = parse("house Aino\ncolor R red\n| R.. ... ... .R.\n| ... ... ... ...\n| ... ... ..R ...")
  expect house.parts[0].blocks == [block(0, 0, 0, 0), block(1, 0, 3, 0), block(2, 2, 2, 0)]
}

test "every angle turns the way that it says" {
  (degrees, quarters) =
    each((0, 0), (90, 1), (180, 2), (270, 3), (360, 0), (450, 1), (-90, 3), (-180, 2))
  axis = each(Axis.all)
  var expected = upright
  for _ in 0..quarters { expected = expected.then(quarter_turn(axis)) }
  house = parse("house Aino\ncolor R red\n| R\nturn {axis.name} {degrees}")
  expect house.parts[0].orientation == expected
}

test "a color may have spaces, as it does in CSS" {
  house = parse("house Aino\ncolor R rgb(255, 0, 0)\ncolor w hsl(240 100% 50%) glass\n| Rw")
  expect house.palette == [solid(255, 0, 0), glass(0, 0, 255)]
}

type Gap = Int where 0 <= it <= 2

test "a color is read the same in any notation" (color: Color, gap: Gap) {
  Color { red, green, blue, material } = color
  s = " ".repeat(gap)
  notations: List<Text> = [
    color.hex(),
    "rgb({s}{red},{s}{green},{s}{blue}{s})",
    "rgb({s}{red} {s}{green} {s}{blue}{s})",
    "RGBA({red}{s},{green}{s},{blue}{s},{s}1)",
    "rgb({red} {green} {blue}{s}/{s}100%)",
  ]
  for shade in notations {
    expect parse("house Aino\ncolor R {shade} {material.name}\n| R").palette == [color]
    expect parse("house Aino\ncolor R {shade}\n| R").palette == [solid(red, green, blue)]
  }
}

test "ä is one cube, however the editor saved it" {
  house = parse("\u{feff}house Väinö\r\ncolor ä red\r\n| a\u{308}ä\r\n")
  expect house.parts[0].blocks == [block(0, 0, 0, 0), block(1, 0, 0, 0)]
}

test "a no-break space is a space" {
  expect parse("house Aino\ncolor R red\n|\u{a0}R") == parse("house Aino\ncolor R red\n| R")
}

test "a comment doesn't hide the row after a soft line break" {
  house = parse("house Aino\ncolor R red\n| R\n# The porch\u{2028}| R")
  expect house.parts[0].blocks == [block(0, 0, 0, 0), block(0, 1, 0, 0)]
}

fn mistake_in(text: Str) -> Text {
  _ = parse(text) catch e { return "{e}" }
  "no mistake"
}

test "a mistake is explained, with its line" {
  (rest, message) = each(
    ("", "the house has no cubes"),
    ("| R\npart roof", "the part roof has no end"),
    ("end", "line 3: there's no part to end"),
    ("part roof\nend roof", "line 4: expected nothing after end"),
    ("roof", "line 3: expected color, |, cube, part, end, turn, mirror or move"),
    ("part", "line 3: expected a printable name after part"),
    ("|RR", "line 3: put a space after the |"),
    ("| RB", "line 3: the letter B has no color yet"),
    ("| RR RR\n| RRRR", "line 4: this row doesn't line up with the part's first row"),
    ("color B", "line 3: expected a letter and a color, as in: color w #aaddff glass"),
    ("color R blue", "line 3: the letter R already has a color"),
    ("color . blue", "line 3: a color's letter has to be one character, and not a dot"),
    ("color B sininen", "line 3: sininen isn't a color like red or #ff0000"),
    ("color B blue lasi", "line 3: blue lasi isn't a color like red or #ff0000"),
    ("color B glass", "line 3: glass isn't a color like red or #ff0000"),
    ("color B #0000ff80", "line 3: to see through a color, write glass after it"),
    ("turn z 45", "line 3: cubes only turn in steps of 90 degrees"),
    ("turn z", "line 3: expected an axis and an angle, as in: turn z 90"),
    ("turn z left", "line 3: left isn't a whole number"),
    ("mirror", "line 3: expected an axis, as in: mirror x"),
    ("mirror w", "line 3: the axis has to be x, y or z"),
    ("cube R 1 2 3", "line 3: expected a line like: cube R at 0 0 5"),
    ("| RR\ncube R at 0 0 0", "line 4: this part already has a cube at 0 0 0"),
    ("cube R at 1 2", "line 3: expected three whole numbers, for x, y and z"),
    ("move 2147483647 0 0\nmove 1 0 0", "line 4: 2147483648 0 0 is past the edge of the grid"),
  )
  expect mistake_in("house Aino\ncolor R red\n{rest}") == message
}

expect mistake_in("# nothing") == "the drawing is empty"
expect mistake_in("| R") == "line 1: a drawing begins with: house NAME"
expect parse("house Aino\ncolor R red\n| R\npart house\n| R\nend") fails PartsCollide { .. }

test "an unknown word gets a list of just the words that are known" {
  word = each(first_words)
  list = mistake_in("house Aino\nchimney")
  expect offers(list, word) == (mistake_in("house Aino\n{word}") != list)
}

type Layers = List<List<Bool>> where it.size > 0 and it.all(layer => layer.size > 0)

test "a row that only lacks its first space is told so" (layers: Layers, is_indented: Bool) {
  row = layers
    .map(layer => layer.map(is_cube => if is_cube { "ä" } else { "." }).join(""))
    .join(" ")
  indent = if is_indented { "  " } else { "" }
  expect mistake_in("house Aino\ncolor ä red\n{indent}|{row}") == "line 3: put a space after the |"
}

// A line of a drawing whose parts are 2 x 2 x 2 cells, or deeper if they have more rows.
type Stroke = row(layers: [[Bool; 2]; 2]) | cube(Side, Side, Side) | part | end | turn | move

type Side = Int where 0 <= it <= 1

test "the first line that fills a cell of its own part again is refused" (strokes: List<Stroke>) {
  // Each open part's number of rows and its filled cells, with the innermost part last.
  var open: List<(Int, List<Point>)> = [(0, [])]
  var text = "house Aino\ncolor R red\n", expected: Text? = none
  for stroke in strokes {
    var cells = List<Point>()
    match stroke {
      :row(layers) => {
        text.add("|")
        for z, layer in layers {
          text.add(" " + layer.map(is_cube => if is_cube { "R" } else { "." }).join(""))
          for x, is_cube in layer {
            if is_cube { cells.push(Point(x, open[open.size - 1].0, z)) }
          }
        }

        open[open.size - 1].0 += 1
      }
      :cube(x, y, z) => {
        text.add("cube R at {x} {y} {z}")
        cells.push(Point(x, y, z))
      }
      :part => {
        text.add("part house")
        open.push((0, []))
      }
      :end if open.size > 1 => {
        text.add("end")
        _ = open.pop()
      }
      :end => text.add("# There's no part to end.")
      :turn => text.add("turn z 90")
      :move => text.add("move 5 0 0")
    }

    text.add("\n")
    if expected is none
        and cells.first_where(cell => open[open.size - 1].1.has(cell)) is some(cell) {
      expected = "line {text.lines().size}: this part already has a cube at {cell}"
    }

    open[open.size - 1].1.append(cells)
  }

  mistake = mistake_in(text + "end\n".repeat(open.size - 1))
  if expected is some(message) {
    expect mistake == message
  } else {
    expect mistake is "no mistake" | "the house has no cubes" or mistake.starts_with("the parts ")
  }
}

// What a child may type or paste after `house`.
table Piece        | text: Str                    | is_invisible: Bool {
  letters          | "Aino"                       | false
  digit            | "2"                          | false
  hash             | "#"                          | false
  space            | " "                          | false
  no_break_space   | "\u{a0}"                     | false
  joined_emoji     | "\u{1f469}\u{200d}\u{1f680}" | false
  colored_emoji    | "\u{2764}\u{fe0f}"           | false
  soft_hyphen      | "\u{ad}"                     | true
  zero_width_space | "\u{200b}"                   | true
  word_joiner      | "\u{2060}"                   | true
  byte_order_mark  | "\u{feff}"                   | true
}

type Pieces = List<Piece> where it.size <= 6

test "a house's name is just what's seen, and has no comment" (pieces: Pieces) {
  typed = pieces.map(piece => piece.text).join("")
  seen = typed.replace("\u{a0}", " ")
  text = "house {typed}\ncolor R red\n| R"
  if " {seen} ".contains(" # ") {
    expect mistake_in(text) == "line 1: a comment needs a line of its own"
  } else if pieces.any(piece => piece.is_invisible) {
    expect mistake_in(text) == "line 1: the name has an invisible character, so type it again"
  } else if seen.is_blank() {
    expect mistake_in(text) == "line 1: expected a printable name after house"
  } else {
    expect parse(text).builder == seen.words().list().join(" ")
  }
}

test "a part's name may have what a house's may not" {
  name = each("porch # new", "porch\u{200b}")
  expect parse("house Aino #2\ncolor R red\npart {name}\n| R\nend").parts[1].name == name
}

test "a house has room for 256 colors" {
  letters = List.filled_by(256, i => Char.of(u32(0x4e00 + i)) else panic("it's a Chinese letter"))
  text =
    "house Aino\n" + letters.map(letter => "color {letter} red\n").join("") + "| {letters[255]}"
  expect parse(text).parts[0].blocks == [block(0, 0, 0, 255)]
  expect mistake_in(text + "\ncolor R red") == "line 259: a palette only holds 256 colors"
}
