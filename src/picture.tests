import ./samples { glass, solid }
import ./space { SavedPoint }

fn stack(lower: Color, upper: Color) -> Text {
  svg([
    Cube { cell: Point(0, 0, 1), color: upper, owner: 0 },
    Cube { cell: origin, color: lower, owner: 0 },
  ])
}

test "a covered face only shows if it's a solid one behind glass" {
  expect stack(solid(9, 9, 9), solid(9, 9, 9)).count("<polygon") == 5
  expect stack(glass(9, 9, 9), glass(9, 9, 9)).count("<polygon") == 5
  expect stack(glass(9, 9, 9), solid(9, 9, 9)).count("<polygon") == 5
  expect stack(solid(9, 9, 9), glass(9, 9, 9)).count("<polygon") == 6
}

test "the nearer cube is painted last" {
  picture = stack(solid(255, 0, 0), glass(0, 0, 255))
  expect picture.cut_text(`points="0,-16 14,-8 0,0 -14,-8" fill="#ff0000"`) is (_, some(rest))
    and rest.contains(`points="0,-32 14,-24 0,-16 -14,-24" fill="#0000ff"`)
}

expect svg([]).contains(`viewBox="-40 -40 80 80"`)

test "the whole picture of one cube" {
  expect svg([Cube { cell: Point(2, 1, 3), color: solid(200, 100, 0), owner: 0 }]) == """
    <!-- Drawn by town -->
    <svg xmlns="http://www.w3.org/2000/svg" viewBox="-26 -64 80 80" style="background: #dcebcf">
    <g stroke="black" stroke-opacity="0.15" stroke-width="0.6" stroke-linejoin="round">
    <polygon points="14,-40 28,-32 14,-24 0,-32" fill="#c86400" fill-opacity="1"/>
    <polygon points="0,-16 14,-8 14,-24 0,-32" fill="#aa5500" fill-opacity="1"/>
    <polygon points="28,-16 14,-8 14,-24 28,-32" fill="#884400" fill-opacity="1"/>
    </g>
    </svg>\n
    """
}

// The tests below read the picture as a browser would, and compare it with what an eye would see.
data Paint { fill: Text, opacity: Text }
data Polygon { corners: List<(Int, Int)>, paint: Paint }

fn attribute(element: Str, name: Str) -> Str {
  (_, some(rest)) = element.cut_text(" {name}=\"") else panic("there's no {name} in {element}")
  rest.cut('"').0
}

fn number(word: Str) -> Int { word.to_int() else panic("{word} isn't a number") }

fn polygons_in(picture: Str) -> List<Polygon> {
  picture.lines().filter(line => line.starts_with("<polygon")).map(line => Polygon {
    corners: attribute(line, "points").words().map(pair => {
      (x, some(y)) = pair.cut(',') else panic("{pair} isn't a pair")
      (number(x), number(y))
    }),
    paint: Paint { fill: attribute(line, "fill"), opacity: attribute(line, "fill-opacity") },
  })
}

// Whether a spot on the page, in sixths of a pixel, is on the same side of every edge.
fn Polygon.covers(self, x: Int, y: Int) -> Bool {
  sides = List.filled_by(@corners.size, i => {
    (from, to) = (@corners[i], @corners[(i + 1) % @corners.size])
    ((to.0 - from.0) * (y - 6 * from.1) - (to.1 - from.1) * (x - 6 * from.0)).sign()
  })

  sides.all(side => side == sides[0])
}

// The layers of paint that show where the eye is on the page, from the top one down.
fn painted_at(polygons: [Polygon], eye: Point) -> List<Paint> {
  (x, y) = (14 * (eye.x - eye.y), 8 * (eye.x + eye.y) - 16 * eye.z)
  var layers = List<Paint>()
  for polygon in reverse polygons {
    if not polygon.covers(x, y) { continue }
    layers.push(polygon.paint)
    if polygon.paint.opacity == "1" { break }
  }

  layers
}

// The faces that a line of sight meets, going down and to the north-west. The eye's place is in
// sixths of a cell, and each step takes it through one face.
fn seen_from(colors: Map<Point, Color>, eye: Point) -> List<Paint> {
  cells = List.filled_by(
    30,
    step => Point(
      (eye.x - 2 * step).floor_div(6),
      (eye.y - 2 * step).floor_div(6),
      (eye.z - 2 * step).floor_div(6),
    ),
  )

  var layers = List<Paint>()
  for step in 1..cells.size {
    (from, to) = (cells[step - 1], cells[step])
    color = colors.get(to) else continue
    light = if to.z < from.z { 100 } else if to.y < from.y { 85 } else { 68 }
    levels = [color.red, color.green, color.blue].map(level => (light * level / 100).hex(2))
    fill = "#{levels.join("")}"
    if color.material is :solid { return layers + [Paint { fill, opacity: "1" }] }
    if not colors.has(from) { layers.push(Paint { fill, opacity: "0.55" }) }
  }

  layers
}

// With so few cells, cubes often touch and hide each other.
type Near = Int where -1 <= it <= 1

test "the picture shows what an eye would see" (scene: List<(Near, Near, Near, Color)>) {
  colors = Map.of(scene, ((x, y, z, color)) => (Point(x, y, z), color))
  polygons = polygons_in(svg(colors.map((cell, color) => Cube { cell, color, owner: 0 })))
  for x in 0..=6 {
    for y in 0..=6 {
      for eye in [Point(6 * x + 5, 6 * y + 3, 19), Point(6 * x + 3, 6 * y + 5, 19)] {
        expect painted_at(polygons, eye) == seen_from(colors, eye)
      }
    }
  }
}

test "no cube is cut off by the edge of the picture" (cells: List<SavedPoint>) {
  picture = svg(cells.map(cell => Cube { cell, color: solid(9, 9, 9), owner: 0 }))
  [left, top, width, height] =
    attribute(picture, "viewBox").words().map(number) else panic("a view box has four numbers")
  for polygon in polygons_in(picture) {
    expect polygon.corners.all(((x, y)) => left < x < left + width and top < y < top + height)
  }
}
