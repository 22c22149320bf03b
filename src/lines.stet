// What drawings and plans share: lines of words, of which the first says what the line does.
import unicode
import ./motion { Axis, Orientation, mirror, quarter_turn, upright }
import ./names { Name }
import ./space { Point, SavedPoint }

pub type Line { number: Int, pub readonly keyword: Text, pub readonly words: List<Text> }

// A mistake in the text as a whole has no line.
pub data Mistake { line_number: Int?, message: Text }

pub Mistake is Shown {
  fn text(self) -> Text {
    if @line_number is some(number) { "line {number}: {@message}" } else { @message }
  }
}

// Leaves out blank lines and comments.
pub fn split(text: Str) -> List<Line> {
  // Some editors begin with a byte-order mark, and some keyboards type ä as two characters.
  normal = unicode.nfc(text.trim_prefix("\u{feff}"))
  var lines = List<Line>()
  for index, line in normal.lines().flat_map(line => unicode.split_where(line, is_line_break)) {
    // A Finnish keyboard types a no-break space if AltGr is still down after the |.
    words: List<Text> = unicode.words(line).map(word => copy word)
    if words.first() is some(keyword) and not keyword.starts_with("#") {
      lines.push(Line { number: index + 1, keyword, words: copy words[1..] })
    }
  }

  lines
}

// An editor may show these as a new line too, so a comment mustn't run on past one.
fn is_line_break(c: Char) -> Bool {
  c is '\r' | '\u{b}' | '\u{c}' | '\u{85}' | '\u{2028}' | '\u{2029}'
}

pub fn Line.mistake(self, message: Str) -> Mistake { Mistake { line_number: @number, message } }

// Reads the rest of the line as a name.
pub fn Line.name(self) -> Name {
  Name.of(@words.join(" ")) else fail @mistake("expected a printable name after {@keyword}")
}

pub fn Line.point(self, words: [Text]) -> SavedPoint {
  [some(x), some(y), some(z)] = words.map(word => word.to_int())
    else fail @mistake("expected three whole numbers, for x, y and z")
  @on_grid(Point(x, y, z))
}

pub fn Line.on_grid(self, point: Point) -> SavedPoint {
  SavedPoint.of(point) else fail @mistake("{point} is past the edge of the grid")
}

// Reads a line such as "turn z 90".
pub fn Line.turn(self) -> Orientation {
  [axis, degrees] = @words else fail @mistake("expected an axis and an angle, as in: turn z 90")
  quarter = quarter_turn(@axis(axis))
  angle = degrees.to_int() else fail @mistake("{degrees} isn't a whole number")
  if angle % 90 != 0 { fail @mistake("cubes only turn in steps of 90 degrees") }

  var orientation = upright
  for _ in 0..(angle / 90).floor_mod(4) { orientation = orientation.then(quarter) }
  orientation
}

// Reads a line such as "mirror x".
pub fn Line.mirror(self) -> Orientation {
  [axis] = @words else fail @mistake("expected an axis, as in: mirror x")
  mirror(@axis(axis))
}

fn Line.axis(self, word: Str) -> Axis {
  Axis.from_name(word) else fail @mistake("the axis has to be x, y or z")
}
