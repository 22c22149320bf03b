// A club's generated drawings go through `make`, `build`, `lift` and `draw`, and each cube is
// compared with the slow model in by_hand.tests.
import server/scenarios { CommandResult, read_file, read_file_bytes, run_command, write_file }
import /src/by_hand {
  Sketch, Step, assemble, paints, parts_inside, put_down, share_a_cell, step_lines,
}
import /src/cubes { Cube }
import /src/model_file
import /src/picture
import /src/samples { SmallPoint }
import /src/space { Point }
import ./machine { run_make, with_no_files }

// A child's drawing, and what the plan says of their house.
data Child { sketches: Sketches, steps: List<Step>, corner: SmallPoint? }
type Sketches = List<Sketch> where 1 <= it.size <= 5
type Club = List<Child> where it.size <= 6

fn part_lines(sketches: [Sketch], at: Int) -> Text {
  var text = "{step_lines(sketches[at].steps)}move {sketches[at].move.point()}\n"
  for (cell, paint) in sketches[at].blocks { text.add("cube {paint} at {cell.point()}\n") }
  for inner in parts_inside(sketches, at) {
    text.add("part {inner}\n{part_lines(sketches, inner)}end\n")
  }

  text
}

// Makes 0.house, 1.house and so on, and returns the children whose drawings were accepted.
fn make_houses(club: Club) -> List<Child> {
  var builders = List<Child>()
  for child in club {
    var text = "house {builders.size}\n"
    for number, paint in paints { text.add("color {number} {paint}\n") }
    made = run_make("{builders.size}", text + part_lines(child.sketches, 0))

    cubes = assemble(child.sketches)
    is_house = not cubes.is_empty() and not share_a_cell(cubes)
    expect made.exit_code == if is_house { 0 } else { 1 }
    if not is_house { continue }

    expect run_command("draw {builders.size}.house -o house.svg").exit_code == 0
    expect read_file("house.svg") is some(svg)
      and svg.lines().sorted() == picture.svg(cubes).lines().sorted()
    builders.push(child)
  }

  builders
}

// Builds our.town from those houses.
fn build_town(builders: [Child]) -> CommandResult {
  var command = "build --plan plan.txt -o our.town", text = ""
  for number, child in builders {
    command.add(" {number}.house")
    text.add("house {number}\n{step_lines(child.steps)}")
    if child.corner is some(corner) { text.add("at {corner.point()}\n") }
  }

  write_file("plan.txt", text)
  run_command(command)
}

fn Child.cubes_at(self, corner: Point, owner: Size) -> List<Cube> {
  put_down(assemble(@sketches), @steps, corner).map(cube => Cube { ..cube, owner })
}

test "every cube gets from its drawing to where hands would put it" (club: Club) with scenarios {
  with_no_files(() => {
    builders = make_houses(club)
    if builders.is_empty() { return }
    built = build_town(builders)

    // Only houses with an `at` can collide.
    var planned = List<Cube>()
    for owner, child in builders {
      if child.corner is some(corner) { planned.append(child.cubes_at(corner.point(), owner)) }
    }

    if share_a_cell(planned) {
      expect built.exit_code == 1 and built.stderr.contains(" collide in ")
      return
    }

    expect built.exit_code == 0
    file = read_file_bytes("our.town") else panic("the town was saved")
    :town(town) = model_file.decode(file) else panic("it's a town")
    var expected = copy planned
    for owner, child in builders {
      if child.corner is none {
        street = town.lots[owner].corner
        expected.append(child.cubes_at(Point(street.x, street.y, 0), owner))
      }

      expect run_command("lift our.town {owner} -o {owner}.lifted").exit_code == 0
      expect read_file_bytes("{owner}.lifted") == read_file_bytes("{owner}.house")
    }

    expect town.cubes().size == expected.size and Set.of(town.cubes()) == Set.of(expected)
    expect run_command("draw our.town -o our.svg").exit_code == 0
    expect read_file("our.svg") == picture.svg(town.cubes())
  })
}
