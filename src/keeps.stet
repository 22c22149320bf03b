// The values of --keep.
import unicode
import ./color { Color }

// One value, which has no color if it's `none`.
pub type Keep { color: Color? }

pub Keep is Shown {
  fn text(self) -> Text {
    if @color is some(color) { "{color}" } else { "none" }
  }
}

pub Keep is FromText {
  misfit = "has to be a color, such as red or '#aaddff glass', or none"

  fn read(text: Str) -> Keep? {
    words: List<Text> = unicode.words(text).map(word => copy word)
    if words == ["none"] { return Keep { color: none } }
    Keep { color: Color.parse(words) catch _ { return none } }
  }
}

pub type Keeps = List<Keep>
  where it.size == 1 or it.all(keep => keep.color is not none), "none has to be the only one"

// Each color once, in the order first given.
pub fn colors_of(keeps: [Keep]) -> List<Color> {
  Set.of(keeps.filter_map(keep => keep.color)).keys()
}
