// Draws cubes as an SVG picture, seen from above and from the south-east.
import markup
import ./color { Color, Material }
import ./cubes { Cube }
import ./space { Point, origin }

// Every picture begins with this line.
pub const signature = "<!-- Drawn by town -->\n"

// A cube is twice these on the page.
const half_width = 14
const half_height = 16

const margin = 40

// The three faces that can be seen. Each has the step to the cell that it faces, the two edges that
// span it, and the percentage of the light that it gets.
table Face | outward: Point | across: Point  | along: Point   | light: Int {
  top      | Point(0, 0, 1) | Point(1, 0, 0) | Point(0, 1, 0) | 100
  south    | Point(0, 1, 0) | Point(1, 0, 0) | Point(0, 0, 1) | 85
  east     | Point(1, 0, 0) | Point(0, 1, 0) | Point(0, 0, 1) | 68
}

pub fn svg(cubes: [Cube]) -> Text {
  materials = Map.of(cubes, cube => (cube.cell, cube.color.material))
  var faces: Html = ""

  // Nearer cubes are painted over farther ones.
  for cube in cubes.sorted_by(cube => cube.cell.x + cube.cell.y + cube.cell.z) {
    for face in Face.all {
      neighbor = materials.get(cube.cell.plus(face.outward))
      if is_face_shown(cube.color.material, neighbor) { faces.add(polygon(cube, face)) }
    }
  }

  picture: Html = """
    <svg xmlns="http://www.w3.org/2000/svg" viewBox="{view_box(cubes)}" style="background: #dcebcf">
    <g stroke="black" stroke-opacity="0.15" stroke-width="0.6" stroke-linejoin="round">
    {faces}</g>
    </svg>
    """
  "{signature}{picture.xml()}\n"
}

// A solid cube shows through glass, while glass cubes that touch make one pane.
fn is_face_shown(material: Material, neighbor: Material?) -> Bool {
  neighbor is none or (material is :solid and neighbor is some(:glass))
}

fn polygon(cube: Cube, face: Face) -> Html {
  start = cube.cell.plus(face.outward)
  points = [origin, face.across, face.across.plus(face.along), face.along].map(step => {
    "{page_x(start.plus(step))},{page_y(start.plus(step))}"
  })

  fill = shaded(cube.color, face.light).hex()
  opacity = match cube.color.material {
    :solid => "1"
    :glass => "0.55"
  }

  """
    <polygon points="{points.join(" ")}" fill="{fill}" fill-opacity="{opacity}"/>\n
    """
}

fn shaded(color: Color, percent: Int) -> Color {
  Color {
    ..color,
    red: u8(percent * color.red / 100),
    green: u8(percent * color.green / 100),
    blue: u8(percent * color.blue / 100),
  }
}

fn page_x(point: Point) -> Int { (point.x - point.y) * half_width }

fn page_y(point: Point) -> Int {
  (point.x + point.y) * half_height / 2 - point.z * half_height
}

fn view_box(cubes: [Cube]) -> Text {
  (left, width) = span(cubes.map(cube => page_x(cube.cell)))
  (top, height) = span(cubes.map(cube => page_y(cube.cell)))
  "{left} {top} {width} {height}"
}

// The start and the length of a stretch that holds these positions. An empty town is all margin.
fn span(positions: [Int]) -> (Int, Int) {
  (some(first), some(last)) = (positions.min(), positions.max()) else return (-margin, 2 * margin)
  (first - margin, last - first + 2 * margin)
}
