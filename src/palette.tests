import ./samples { glass, solid }

const red = solid(200, 0, 0)
const brick = solid(190, 10, 0)
const blue = solid(0, 0, 200)

test "similar colors stay apart while they fit" {
  expect Palette.fitting([red, brick, blue, red], 3).colors == [red, brick, blue]
}

test "the closest pair is merged into the one with more cubes" {
  (common, rare) = each((red, brick), (brick, red))
  palette = Palette.fitting([rare, common, common, blue], 2)
  expect [rare, common, blue].filter_map(color => palette.get(color)) == [common, common, blue]
}

test "red glass stays apart from red, even if red has to become blue" {
  palette = Palette.fitting([red, glass(200, 0, 0), blue, blue], 2)
  expect palette.get(glass(200, 0, 0)) == glass(200, 0, 0) and palette.get(red) == blue
}

test "256 colors fit, and the 257th changes just one" {
  var wanted = List.filled_by(256, i => solid(u8(i), 0, 0))
  expect Palette.fitting(wanted, 256).colors == wanted

  wanted.push(glass(0, 0, 0))
  palette = Palette.fitting(wanted, 256)
  expect wanted.count(color => palette.get(color) != color) == 1
}

// With so few levels, colors often repeat and differences often tie.
type Level = u8 where it < 4
data Paint { red: Level, green: Level, blue: Level, is_glass: Bool }
type SmallLimit = Int where 2 <= it <= 6

fn Paint.color(self) -> Color {
  if @is_glass { glass(@red, @green, @blue) } else { solid(@red, @green, @blue) }
}

fn model_difference(a: Color, b: Color) -> Int {
  2 * (Int(a.red) - b.red).pow(2)
    + 4 * (Int(a.green) - b.green).pow(2)
    + 3 * (Int(a.blue) - b.blue).pow(2)
}

fn model_distinct(colors: [Color]) -> List<Color> {
  Set.of(colors)
    .keys()
    .sorted_by(color => (color.material is :glass, color.red, color.green, color.blue))
}

// Repaints the cubes one merge at a time, and looks at every pair for each.
fn model_colors(wanted: [Color], limit: Int) -> List<Color?> {
  var painted = copy wanted, kept = model_distinct(wanted)
  while kept.size > limit {
    var pairs = List<(Color, Color)>()
    for at, a in kept {
      for b in kept[at + 1..] {
        if a.material == b.material { pairs.push((a, b)) }
      }
    }

    (a, b) = pairs.min_by(pair => model_difference(pair.0, pair.1)) else panic("there's a pair")
    winner = if painted.count(color => color == a) > painted.count(color => color == b) {
      a
    } else {
      b
    }

    painted = painted.map(color => if color == a or color == b { winner } else { color })
    kept = model_distinct(painted)
  }

  wanted.map(color => {
    alike = kept.filter(other => other.material == color.material)
    alike.min_by(other => model_difference(color, other))
  })
}

test "merging matches a slow model, in either order" (paints: List<Paint>, limit: SmallLimit) {
  expect_model_colors(paints.map(paint => paint.color()), limit)
}

test "so does merging colors that are far apart" (wanted: List<Color>, limit: SmallLimit) {
  expect_model_colors(wanted, limit)
}

test "even black and white are merged, to leave room for glass" {
  palette = Palette.fitting([solid(0, 0, 0), solid(255, 255, 255), glass(0, 0, 0)], 2)
  expect palette.get(solid(0, 0, 0)) == solid(255, 255, 255)
}

fn expect_model_colors(wanted: [Color], limit: SmallLimit) {
  for palette in [Palette.fitting(wanted, limit), Palette.fitting(wanted.reversed(), limit)] {
    expect wanted.map(color => palette.get(color)) == model_colors(wanted, limit)
  }
}
