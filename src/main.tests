// These tests run the real main on a simulated machine.
import server/scenarios { CommandResult, read_file, read_file_bytes, run_command, write_file }
import ./by_hand {
  Sketch, Step, assemble, free_place, paints, parts_inside, put_down, share_a_cell,
}
import ./commands/machine { make_house, refusal, run_make, with_no_files }
import ./cubes { Cube }
import ./samples { Pupil, SmallPoint, Spelling }
import ./space { Bounds, Point, enclose, origin }

// A child's drawing, and what the plan says of their house.
data Child { sketches: Sketches, steps: List<Step>, corner: SmallPoint? }
type Sketches = List<Sketch> where 1 <= it.size <= 5
type Club = List<Child> where it.size <= 6

fn step_lines(steps: [Step]) -> Text {
  lines = steps.map(step => match step {
    :turn(axis) => "turn {axis.name} 90\n"
    :mirror(axis) => "mirror {axis.name}\n"
  })

  lines.join("")
}

fn part_lines(sketches: [Sketch], at: Int) -> Text {
  var text = "{step_lines(sketches[at].steps)}move {sketches[at].move.point()}\n"
  for (cell, paint) in sketches[at].blocks { text.add("cube {paint} at {cell.point()}\n") }
  for inner in parts_inside(sketches, at) {
    text.add("part {inner}\n{part_lines(sketches, inner)}end\n")
  }

  text
}

// Makes 0.house, 1.house and so on, and returns the children whose drawings were accepted.
fn make_houses(club: Club) -> List<Child> {
  var builders = List<Child>()
  for child in club {
    var text = "house {builders.size}\n"
    for number, paint in paints { text.add("color {number} {paint}\n") }
    made = run_make("{builders.size}", text + part_lines(child.sketches, 0))

    cubes = assemble(child.sketches)
    is_house = not cubes.is_empty() and not share_a_cell(cubes)
    expect made.exit_code == if is_house { 0 } else { 1 }
    if not is_house { continue }

    expect run_command("draw {builders.size}.house -o house.svg").exit_code == 0
    expect read_file("house.svg") is some(svg)
      and svg.lines().sorted() == picture.svg(cubes).lines().sorted()
    builders.push(child)
  }

  builders
}

// Builds our.town from those houses.
fn build_town(builders: [Child]) -> CommandResult {
  var command = "build --plan plan.txt -o our.town", text = ""
  for number, child in builders {
    command.add(" {number}.house")
    text.add("house {number}\n{step_lines(child.steps)}")
    if child.corner is some(corner) { text.add("at {corner.point()}\n") }
  }

  write_file("plan.txt", text)
  run_command(command)
}

fn Child.cubes_at(self, corner: Point, owner: Size) -> List<Cube> {
  put_down(assemble(@sketches), @steps, corner).map(cube => Cube { ..cube, owner })
}

test "every cube gets from its drawing to where hands would put it" (club: Club) with scenarios {
  with_no_files(() => {
    builders = make_houses(club)
    if builders.is_empty() { return }
    built = build_town(builders)

    // Only houses with an `at` can collide.
    var planned = List<Cube>()
    for owner, child in builders {
      if child.corner is some(corner) { planned.append(child.cubes_at(corner.point(), owner)) }
    }

    if share_a_cell(planned) {
      expect built.exit_code == 1 and built.stderr.contains(" collide in ")
      return
    }

    expect built.exit_code == 0
    file = read_file_bytes("our.town") else panic("the town was saved")
    :town(town) = model_file.decode(file) else panic("it's a town")
    var expected = copy planned
    for owner, child in builders {
      if child.corner is none {
        street = town.lots[owner].corner
        expected.append(child.cubes_at(Point(street.x, street.y, 0), owner))
      }

      expect run_command("lift our.town {owner} -o {owner}.lifted").exit_code == 0
      expect read_file_bytes("{owner}.lifted") == read_file_bytes("{owner}.house")
    }

    expect town.cubes().size == expected.size and Set.of(town.cubes()) == Set.of(expected)
    expect run_command("draw our.town -o our.svg").exit_code == 0
    expect read_file("our.svg") == picture.svg(town.cubes())
  })
}

// A house in the shape of an L, with a color for each arm.
data Cabin { pupil: Pupil, spelling: Spelling, arms: (Arm, Arm), shades: (u8, u8) }
type Arm = Int where 1 <= it <= 4

// What a week's plan says of one house.
data Wish { pupil: Pupil, steps: Steps, place: WishedPlace }
type Steps = List<Step> where it.size <= 2
type WishedPlace = same | anywhere | at(SmallPoint)

type Week =
  | update(cabins: Cabins, wishes: Wishes, colors: FewColors?, keep: Favorites?)
  | remove(Pupil)

type Cabins = List<Cabin> where it.size <= 3
type Wishes = List<Wish> where it.size <= 3
type FewColors = Int where 2 <= it <= 6

// Each chooses a kept color among the year's shades, whether or not it's in the town yet.
type Favorites = List<u8> where it.size <= 5
type Year = List<Week> where it.size <= 6

// A slow model of a house in a town.
data Resident { cabin: Cabin, steps: List<Step> = [], corner: Point? = none }

fn Cabin.name(self) -> Str { @pupil.spellings[@spelling] }

// The cells, each with the letter of its color.
fn Cabin.cells(self) -> List<(Point, Char)> {
  List.filled_by(@arms.0, x => (Point(x, 0, 0), Char('A')))
    + List.filled_by(@arms.1, y => (Point(0, y + 1, 0), Char('B')))
}

// Makes the house, and returns its file's name.
fn Cabin.make(self) -> Text {
  var text = "house {@name()}\n"
  text.add("color A #{Int(@shades.0).hex(6)}\ncolor B #{Int(@shades.1).hex(6)}\n")
  for (cell, letter) in @cells() { text.add("cube {letter} at {cell}\n") }
  stem = "{@pupil.name}-{@spelling}-{@arms.0}-{@arms.1}-{@shades.0}-{@shades.1}"
  if read_file_bytes("{stem}.house") is none { make_house(stem, text) }
  "{stem}.house"
}

fn Resident.cubes(self) -> List<Cube> {
  cubes = @cabin.cells().map(((cell, _)) => Cube { cell, color: paints[0], owner: 0 })
  put_down(cubes, @steps, @corner else origin)
}

fn Resident.box(self) -> Bounds {
  var box: Bounds? = none
  for cube in @cubes() { enclose(edit box, Bounds(cube.cell, cube.cell)) }
  box else panic("a cabin has cubes")
}

fn Wish.lines(self) -> Text {
  "house {@pupil.spellings[0]}\n{step_lines(@steps)}" + match @place {
    :same => ""
    :anywhere => "anywhere\n"
    :at(corner) => "at {corner.point()}\n"
  }
}

// The town after an update, or none if it should be refused.
fn update_by_hand(take town: List<Resident>, cabins: [Cabin], wishes: [Wish]) -> List<Resident>? {
  for at, cabin in cabins {
    if cabins[..at].any(other => other.pupil == cabin.pupil) { return none }
    match town.find_where(resident => resident.cabin.pupil == cabin.pupil) {
      some(position) => town[position].cabin = cabin
      none => town.push(Resident { cabin })
    }
  }

  for at, wish in wishes {
    if wishes[..at].any(other => other.pupil == wish.pupil) { return none }
    edit resident = try town.first_where(other => other.cabin.pupil == wish.pupil)
    resident.steps = copy wish.steps
    match wish.place {
      :same => {}
      :anywhere => resident.corner = none
      :at(corner) => resident.corner = corner.point()
    }
  }

  if share_a_cell(standing(town).flat_map(resident => resident.cubes())) { return none }
  for at in 0..town.size {
    if town[at].corner is none {
      size = town[at].box().size()
      town[at].corner = free_place(size.x, size.y, standing(town).map(other => other.box()))
    }
  }

  town
}

fn standing(town: [Resident]) -> List<Resident> {
  town.filter(resident => resident.corner is not none)
}

fn keep_options(shades: [u8]) -> Text {
  if shades.is_empty() { return " --keep none" }
  shades.map(shade => " --keep '#{Int(shade).hex(6)}'").join("")
}

fn shades_of(cabins: [Cabin]) -> List<u8> {
  cabins.flat_map(cabin => [cabin.shades.0, cabin.shades.1])
}

// Whether the cubes have no more kept colors than the limit. They're all solid.
fn has_room(town: [Resident], limit: Int, kept: [u8]) -> Bool {
  Set.of(shades_of(town.map(resident => resident.cabin))).count(shade => kept.has(shade)) <= limit
}

// Builds the model's town from scratch, as fresh.town, with an `at` for every house.
fn build_afresh(town: [Resident], limit: Int, kept: [u8]) -> CommandResult {
  var command = "build --colors {limit} --plan plan.txt -o fresh.town{keep_options(kept)}"
  var text = ""
  for resident in town {
    command.add(" {resident.cabin.make()}")
    text.add("house {resident.cabin.name()}\n{step_lines(resident.steps)}")
    text.add("at {resident.box().low}\n")
  }

  write_file("plan.txt", text)
  write_file("fresh.town", "")
  run_command(command)
}

test "a town that changes is the one that hands would build afresh" (first: Cabin, year: Year)
    with scenarios {
  with_no_files(() => {
    var town: List<Resident> = [Resident { cabin: first, corner: origin }], limit = 3
    var kept = List<u8>(), shades = shades_of([first])
    for week in year {
      if week is :update(cabins, _, _, _) { shades.append(shades_of(cabins)) }
    }

    expect run_command("build {first.make()} --colors 3 -o our.town").exit_code == 0
    for week in year {
      before = read_file_bytes("our.town")
      var command = "", expected: List<Resident>? = none, new_limit = limit
      var new_kept = copy kept, leaver: Cabin? = none
      match week {
        :update(cabins, wishes, colors, keep) => {
          write_file("wishes.txt", wishes.map(wish => wish.lines()).join(""))
          command = "update our.town --plan wishes.txt"
          for cabin in cabins { command.add(" {cabin.make()}") }
          if colors is some(count) { command.add(" --colors {count}") }
          new_limit = colors else limit
          if keep is some(favorites) {
            new_kept = favorites.map(favorite => shades[favorite % shades.size])
            command.add(keep_options(new_kept))
          }

          expected = update_by_hand(town, cabins, wishes)
        }
        :remove(pupil) => {
          command = "remove our.town '{pupil.spellings[1]}' -o left.house"
          rest = town.filter(resident => resident.cabin.pupil != pupil)
          if 0 < rest.size < town.size {
            leaver = town.first_where(resident => resident.cabin.pupil == pupil)?.cabin
            expected = rest
          }
        }
      }

      write_file("left.house", "")
      outcome = run_command(command)
      expect read_file_bytes("left.house")
        == if leaver is some(cabin) { read_file_bytes(cabin.make()) } else { some([]) }
      if expected is some(changed) and has_room(changed, new_limit, new_kept) {
        expect outcome.exit_code == 0 and outcome == build_afresh(changed, new_limit, new_kept)
        expect read_file_bytes("our.town") == read_file_bytes("fresh.town")
        town = changed
        limit = new_limit
        kept = new_kept
      } else {
        expect outcome.exit_code == 1 and outcome.stdout == ""
        expect read_file_bytes("our.town") == before
      }
    }
  })
}

// An earlier version wrote these files. A change that isn't meant to alter them mustn't.
const two_houses = embed "golden/two_houses/"

const with_porch = """
    house Aino
    color R red
    color w red glass
    | RRRR
    part porch
      turn z 90
      move 4 0 0
      | RR ww
      part lamp
        cube w at 0 0 2
      end
    end\n
    """

test "two drawings become a town and a picture, with the very bytes that they had before"
    with scenarios {
  with_no_files(() => {
    write_file("clash.txt", "house Aino\nmirror x\nat 0 0 0\nhouse Eino\nat 0 0 2\n")
    write_file("plan.txt", "house Aino\nmirror x\nat -3 1 0\nhouse Eino\nturn y 90\n")
    expect run_make("aino", with_porch)
      == CommandResult { stdout: "Aino: 9 cubes, 3 parts, 2 colors, 5 x 2 x 3\n" }
    expect run_make("eino", "house Eino\ncolor B blue\ncolor N navy\n| BBN\n")
      == CommandResult { stdout: "Eino: 3 cubes, 1 part, 2 colors, 3 x 1 x 1\n" }

    summary = """
      Aino: 9 cubes, 5 x 2 x 3, at -3 1 0
      Eino: 3 cubes, 1 x 1 x 3, at -3 5 0
      4 colors, merged into 2\n
      """
    expect run_command("build aino.house eino.house --plan clash.txt -o our.town")
      == refusal("Aino and Eino collide in 1 cell, first at 0 0 2")
    expect run_command("build aino.house eino.house --plan plan.txt --colors 2 -o our.town")
      == CommandResult { stdout: summary }
    expect run_command("update our.town --keep red --keep blue") == refusal(
      "2 colors are kept, but the town may only have 2, and its glass cubes need one too"
    )
    expect run_command("remove our.town Aino -o eino.house")
      == refusal("eino.house: it holds a house by Eino, so choose another name")

    changes = "#0000ff solid became #ff0000 solid\n#000080 solid became #ff0000 solid\n"
    expect run_command("show our.town") == CommandResult { stdout: summary + changes }
    expect run_command("draw our.town -o our.svg") == CommandResult { stdout: "12 cubes drawn\n" }
    for (file, contents) in two_houses { expect read_file_bytes(file) == contents }
  })
}
