// Reads the text in which a child draws a house. README.md describes its lines.
import ./color { Color, Colors, max_colors }
import ./house { Block, House, Part }
import ./lines { Line, Mistake }
import ./names { Name }
import ./space { Point }

// A part whose lines are still being read.
data OpenPart {
  index: Size,
  row_count: Size = 0,
  layer_widths: List<Int> = [],  // the shape of its first row
  cells: Set<Point> = Set(),     // where its own blocks are
}

type Reader {
  palette: Colors = [],
  letters: Map<Text, u8> = Map(),
  parts: List<Part> = [Part { name: "house", parent: none }],
  current: OpenPart = OpenPart { index: 0 },
  enclosing: List<OpenPart> = [],
}

pub fn parse(text: Str) -> House {
  claim if succeeds { result.is_valid() }

  all_lines = lines.split(text)
  heading = all_lines.first() else fail overall_mistake("the drawing is empty")
  if heading.keyword != "house" { fail heading.mistake("a drawing begins with: house NAME") }
  builder = builder_in(heading)

  var reader = Reader {}
  for line in all_lines[1..] { reader.add(line) }
  if not reader.enclosing.is_empty() {
    fail overall_mistake("the part {reader.part().name} has no end")
  }

  if reader.parts.all(part => part.blocks.is_empty()) {
    fail overall_mistake("the house has no cubes")
  }

  house = House { builder, palette: reader.palette, parts: reader.parts }
  house.check()
  house
}

// A slip here would give one child a second name. Saved houses may have such names, so these rules
// aren't part of `Name`.
fn builder_in(heading: Line) -> Name {
  if heading.words.has("#") { fail heading.mistake("a comment needs a line of its own") }
  if heading.words.any(word => word.chars.any(is_invisible)) {
    fail heading.mistake("the name has an invisible character, so type it again")
  }

  heading.name()
}

// Emoji and some scripts need the other invisible characters, such as the zero-width joiner.
fn is_invisible(c: Char) -> Bool { c is '\u{ad}' | '\u{200b}' | '\u{2060}' | '\u{feff}' }

fn overall_mistake(message: Str) -> Mistake { Mistake { line_number: none, message } }

fn Reader.add(edit self, line: Line) {
  match line.keyword {
    "color" => @add_color(line)
    "|" => @add_row(line)
    "cube" => @add_cube(line)
    "part" => @begin_part(line)
    "end" => @end_part(line)
    "turn" => @part().orientation = @part().orientation.then(line.turn())
    "mirror" => @part().orientation = @part().orientation.then(line.mirror())
    "move" => @part().move = line.on_grid(@part().move.plus(line.point(line.words)))
    _ if line.keyword.starts_with("|") => fail line.mistake("put a space after the |")
    else => fail line.mistake("expected color, |, cube, part, end, turn, mirror or move")
  }
}

fn Reader.part(self) -> edit Part { @parts[@current.index] }

fn Reader.begin_part(edit self, line: Line) {
  @parts.push(Part { name: line.name(), parent: @current.index })
  @enclosing.push(replace(edit @current, OpenPart { index: @parts.size - 1 }))
}

fn Reader.end_part(edit self, line: Line) {
  if not line.words.is_empty() { fail line.mistake("expected nothing after end") }
  @current = @enclosing.pop() else fail line.mistake("there's no part to end")
}

fn Reader.add_color(edit self, line: Line) {
  [letter, _, ..] =
    line.words else fail line.mistake("expected a letter and a color, as in: color w #aaddff glass")

  if letter.char_count() != 1 or letter == "." {
    fail line.mistake("a color's letter has to be one character, and not a dot")
  }

  if @letters.has(letter) { fail line.mistake("the letter {letter} already has a color") }
  if @palette.size == max_colors {
    fail line.mistake("a palette only holds {max_colors} colors")
  }

  color = Color.parse(line.words[1..]) catch e { fail line.mistake("{e}") }
  @letters[letter] = u8(@palette.size)
  @palette.push(color)
}

// A row has a word for each layer, from the bottom one up.
fn Reader.add_row(edit self, line: Line) {
  widths: List<Int> = line.words.map(layer => layer.char_count())
  if @current.row_count == 0 { @current.layer_widths = widths }

  // Otherwise a forgotten space would quietly move cubes to another layer.
  if widths != @current.layer_widths {
    fail line.mistake("this row doesn't line up with the part's first row")
  }

  for z, layer in line.words {
    for x, letter in layer.char_list() {
      if letter == '.' { continue }
      block = Block { cell: Point(x, @current.row_count, z), color: @color(line, "{letter}") }
      @add_block(line, block)
    }
  }

  @current.row_count += 1
}

fn Reader.add_cube(edit self, line: Line) {
  [letter, "at", ..] = line.words else fail line.mistake("expected a line like: cube R at 0 0 5")
  block = Block { cell: line.point(line.words[2..]), color: @color(line, letter) }
  @add_block(line, block)
}

fn Reader.add_block(edit self, line: Line, block: Block) {
  if not @current.cells.add(block.cell) {
    fail line.mistake("this part already has a cube at {block.cell}")
  }

  @part().blocks.push(block)
}

fn Reader.color(self, line: Line, letter: Str) -> u8 {
  @letters.get(letter) else fail line.mistake("the letter {letter} has no color yet")
}
