import ./samples { glass, solid }

const red = solid(200, 0, 0)
const brick = solid(190, 10, 0)
const blue = solid(0, 0, 200)

test "similar colors stay apart while they fit" {
  expect Palette.fitting([red, brick, blue, red], 3).colors == [red, brick, blue]
}

test "the closest pair is merged into the one with more cubes" {
  (common, rare) = each((red, brick), (brick, red))
  palette = Palette.fitting([rare, common, common, blue], 2)
  expect [rare, common, blue].filter_map(color => palette.get(color)) == [common, common, blue]
}

test "red glass stays apart from red, even if red has to become blue" {
  palette = Palette.fitting([red, glass(200, 0, 0), blue, blue], 2)
  expect palette.get(glass(200, 0, 0)) == glass(200, 0, 0) and palette.get(red) == blue
}

test "256 colors fit, and the 257th changes just one" {
  var wanted = List.filled_by(256, i => solid(u8(i), 0, 0))
  expect Palette.fitting(wanted, 256).colors == wanted

  wanted.push(glass(0, 0, 0))
  palette = Palette.fitting(wanted, 256)
  expect wanted.count(color => palette.get(color) != color) == 1
}

// With so few levels, colors often repeat and differences often tie.
type Level = u8 where it < 4
data Paint { red: Level, green: Level, blue: Level, is_glass: Bool }
type SmallLimit = Int where 2 <= it <= 6

fn Paint.color(self) -> Color {
  if @is_glass { glass(@red, @green, @blue) } else { solid(@red, @green, @blue) }
}

fn model_difference(a: Color, b: Color) -> Int {
  2 * (Int(a.red) - b.red).pow(2)
    + 4 * (Int(a.green) - b.green).pow(2)
    + 3 * (Int(a.blue) - b.blue).pow(2)
}

fn model_distinct(colors: [Color]) -> List<Color> {
  Set.of(colors)
    .keys()
    .sorted_by(color => (color.material is :glass, color.red, color.green, color.blue))
}

// Repaints the cubes one merge at a time, and looks at every pair for each. Returns none if it runs
// out of pairs.
fn model_colors(wanted: [Color], limit: Int, kept: [Color]) -> List<Color?>? {
  var painted = copy wanted, left = model_distinct(wanted)
  while left.size > limit {
    var pairs = List<(Color, Color)>()
    for at, a in left {
      for b in left[at + 1..] {
        if a.material == b.material and not (kept.has(a) and kept.has(b)) { pairs.push((a, b)) }
      }
    }

    (a, b) = try pairs.min_by(pair => model_difference(pair.0, pair.1))
    has_more = painted.count(color => color == a) > painted.count(color => color == b)
    winner = if kept.has(a) or (has_more and not kept.has(b)) { a } else { b }
    painted = painted.map(color => if color == a or color == b { winner } else { color })
    left = model_distinct(painted)
  }

  wanted.map(color => {
    alike = left.filter(other => other.material == color.material)
    alike.min_by(other => model_difference(color, other))
  })
}

test "merging matches a slow model, in either order" (paints: List<Paint>, limit: SmallLimit) {
  expect_model_colors(paints.map(paint => paint.color()), limit)
}

test "so does merging colors that are far apart" (wanted: List<Color>, limit: SmallLimit) {
  expect_model_colors(wanted, limit)
}

test "even black and white are merged, to leave room for glass" {
  palette = Palette.fitting([solid(0, 0, 0), solid(255, 255, 255), glass(0, 0, 0)], 2)
  expect palette.get(solid(0, 0, 0)) == solid(255, 255, 255)
}

test "a kept color stays, however few cubes it has" {
  palette = Palette.fitting([red, red, red, brick, blue], 2, [brick])
  expect [red, brick, blue].filter_map(color => palette.get(color)) == [brick, brick, blue]
}

test "a pair of kept colors is passed over" {
  palette = Palette.fitting([red, brick, blue, blue], 2, [red, brick])
  expect [red, brick, blue].filter_map(color => palette.get(color)) == [red, brick, brick]
}

test "a kept color that no cube has takes no place, and draws no cubes" {
  wanted = [red, brick, blue]
  expect Palette.fitting(wanted, 2, [solid(195, 5, 0), solid(0, 0, 0), glass(0, 0, 0)])
    == Palette.fitting(wanted, 2)
}

test "only the kept colors that cubes have count against the limit, and each counts once" {
  expect Palette.fitting([red, brick, blue, red], 2, [
    red,
    red,
    brick,
    blue,
    glass(0, 0, 0),
  ]) fails :too_many_kept(3, 2)
}

test "kept colors can't take the other material's last place" {
  wanted = [red, brick, glass(1, 0, 0), glass(2, 0, 0)]
  expect Palette.fitting(wanted, 2, wanted[..2]) fails :no_room_for(:glass, 2)
  expect Palette.fitting(wanted, 2, wanted[2..]) fails :no_room_for(:solid, 2)
  expect Palette.fitting(wanted, 2, wanted[1..3]).get(red) == brick
  expect Palette.fitting(wanted, 3, wanted[..2]).get(glass(1, 0, 0)) == glass(2, 0, 0)
}

// `picks` chooses kept colors among the cubes' own, and the cubes may or may not have `others`.
type Picks = List<u8> where it.size <= 7
type FewPaints = List<Paint> where it.size <= 2

test "merging with kept colors matches the slow model" (
  paints: List<Paint>,
  picks: Picks,
  others: FewPaints,
  limit: SmallLimit,
) {
  wanted = paints.map(paint => paint.color())
  picked = picks.filter_map(pick => wanted.get(pick % max(wanted.size, 1)))
  expect_model_colors(wanted, limit, picked + others.map(paint => paint.color()))
}

test "so does every choice of kept colors from a small palette" {
  wanted = [red, brick, brick, blue, solid(195, 5, 0), glass(200, 0, 0), glass(0, 0, 200)]
  distinct = model_distinct(wanted)
  choice = each(0..64)
  kept = List.filled_by(6, at => at).filter(at => ((choice >> at) & 1) == 1).map(at => distinct[at])
  expect_model_colors(wanted, each(2, 3, 4, 5, 6), kept)
}

fn expect_model_colors(wanted: [Color], limit: SmallLimit, kept: [Color] = []) {
  expected = model_colors(wanted, limit, kept)
  expect fitted_colors(wanted, limit, kept) == expected
  expect fitted_colors(wanted.reversed(), limit, kept.reversed())?.reversed() == expected
}

// What each cube's color becomes, or none if the kept colors don't fit.
fn fitted_colors(wanted: [Color], limit: ColorLimit, kept: [Color]) -> List<Color?>? {
  palette = Palette.fitting(wanted, limit, kept) catch _ { return none }
  wanted.map(color => palette.get(color))
}
