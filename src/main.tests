// These tests run the real main on a simulated machine.
import file_details
import sim
import tasks
import server/scenarios {
  CommandResult, check_all_or_nothing, check_concurrent, main_host, power_loss, read_file,
  read_file_bytes, remove_file, run_command, write_file,
}
import ./by_hand {
  Sketch, Step, assemble, free_place, paints, parts_inside, put_down, share_a_cell,
}
import ./commands/machine {
  build_both, lifted, make_house, make_row, refusal, run_make, with_drawings, with_houses,
  with_no_files,
}
import ./cubes { Cube }
import ./samples { Pupil, SmallPoint, Spelling }
import ./space { Bounds, Point, enclose, origin }

test "of two children who save to one file at once, one is refused" with scenarios {
  with_drawings(() => check_concurrent("make aino.txt -o my.house", "make vaino.txt -o my.house"))
}

test "whatever fails, a house is saved whole or not at all" with scenarios {
  with_drawings(() => check_all_or_nothing("make aino.txt -o aino.house"))
}

test "of two builds at once that each bring a newcomer, one waits for the other" with scenarios {
  has_old_town = each(false, true)
  with_houses(() => {
    make_row("Onni")
    if has_old_town {
      expect run_command("build aino.house -o our.town").exit_code == 0
    }

    check_concurrent(build_both, "build aino.house Onni.house -o our.town")
  })
}

test "whatever fails, the town is the old one or the new one" with scenarios {
  with_houses(() => {
    expect run_command("build aino.house -o our.town").exit_code == 0
    check_all_or_nothing(build_both)
  })
}

test "an update and another run on its town take effect one after the other" with scenarios {
  other = each("update our.town Onni.house", "build aino.house Onni.house -o our.town")
  is_update_paused = each(true, false)
  with_houses(() => {
    make_row("Onni")
    expect run_command("build aino.house -o our.town").exit_code == 0
    join = "update our.town vaino.house"
    if is_update_paused { check_concurrent(join, other) } else { check_concurrent(other, join) }
  })
}

test "a newcomer doesn't undo the kept colors that another run gives meanwhile" with scenarios {
  (join, keep) = ("update our.town vaino.house", "update our.town --keep '#be0a00'")
  is_newcomer_paused = each(true, false)
  with_houses(() => {
    expect run_command("build aino.house --colors 3 -o our.town").exit_code == 0
    if is_newcomer_paused { check_concurrent(join, keep) } else { check_concurrent(keep, join) }
  })
}

test "whatever fails, an update is made whole or not at all" with scenarios {
  with_houses(() => {
    expect run_command("build aino.house -o our.town").exit_code == 0
    check_all_or_nothing("update our.town vaino.house")
  })
}

test "a removal and another run on its town take effect one after the other" with scenarios {
  other = each(
    "update our.town Aino.house",
    "build Aino.house vaino.house -o our.town",
    "remove our.town Aino -o other.house",
    "remove our.town Väinö -o other.house",
  )
  is_removal_paused = each(true, false)
  with_houses(() => {
    expect run_command(build_both).exit_code == 0
    make_row("Aino")
    leave = "remove our.town Aino -o left.house"
    if is_removal_paused { check_concurrent(leave, other) } else { check_concurrent(other, leave) }
  })
}

test "whatever fails, a house that's being removed is in the town or in its file" with scenarios {
  with_houses(() => {
    expect run_command(build_both).exit_code == 0
    before = read_file_bytes("our.town")
    house = read_file_bytes("aino.house")
    leave = "remove our.town Aino -o left.house"
    outcome = simulate(() => run_command(leave))
    power_loss()
    if read_file_bytes("our.town") == before {
      expect outcome.exit_code != 0 and run_command(leave).exit_code == 0
      power_loss()
    }

    expect read_file_bytes("left.house") == house
    expect run_command("show our.town")
      == CommandResult { stdout: "Väinö: 2 cubes, 2 x 1 x 1, at 6 0 0\n2 colors, none changed\n" }
  })
}

test "children who come and go at once all get their way" with scenarios {
  with_houses(() => {
    make_row("Onni")
    make_row("Helmi")
    make_row("Aino")
    expect run_command(build_both).exit_code == 0

    // A second command starts on the new file, while others may still be waiting on the old one.
    expect_all_succeed([
      ["update our.town Onni.house", "update our.town Helmi.house"],
      ["remove our.town Aino -o left.house"],
      ["update our.town Aino.house"],
    ])

    expect lifted("Onni") == read_file_bytes("Onni.house")
    expect lifted("Helmi") == read_file_bytes("Helmi.house")
    expect lifted("Väinö") == read_file_bytes("vaino.house")

    // Aino's new version either left in place of her old one, or joined after that had left.
    (earlier, latest) = (read_file_bytes("aino.house"), read_file_bytes("Aino.house"))
    places = (read_file_bytes("left.house"), lifted("Aino"))
    expect places == (latest, none) or places == (earlier, latest)
  })
}

test "a build that finds no town doesn't overtake a removal from the one that's built meanwhile"
    with scenarios {
  with_houses(() => {
    make_row("Aino")
    expect_all_succeed([
      ["build Aino.house vaino.house -o our.town"],
      [build_both, "remove our.town Aino -o left.house"],
    ])
  })
}

// Makes our.town a link to a file that isn't there.
fn link_to_nothing() {
  main_host().edit_disk(disk => with Fs, Disk, FileInfo, FileControl = edit disk {
    file_details.make_symlink("elsewhere.town", "our.town") catch e { panic("{e}") }
  })
}

test "a build through a link to nothing doesn't get an update refused" with scenarios {
  with_houses(() => {
    make_row("Aino")
    link_to_nothing()
    expect_all_succeed([
      ["build Aino.house vaino.house -o our.town"],
      [build_both, "update our.town --colors 2"],
    ])
  })
}

// What a program that doesn't take turns, such as cp, mv or rm, may leave at a town's name.
type Intruder = newer_house | same_houses | more_houses | house | damaged | empty | nothing

fn Intruder.contents(self) -> List<u8>? {
  make_row("Aino")
  make_row("Onni")
  arguments = match self {
    :newer_house => "Aino.house vaino.house"
    :same_houses => "vaino.house aino.house --keep blue"
    :more_houses => "aino.house vaino.house Onni.house"
    :house => return read_file_bytes("aino.house")
    :damaged => return copy "CUBETOWN".bytes
    :empty => return some([])
    :nothing => return none
  }

  expect run_command("build {arguments} -o other.town").exit_code == 0
  read_file_bytes("other.town")
}

fn set_town(contents: List<u8>?, is_in_place: Bool = false) {
  if not is_in_place or contents is none { remove_file("our.town") }
  if contents is some(bytes) { write_file("our.town", bytes) }
}

const changed_meanwhile = refusal("our.town: it was changed meanwhile, so run this again")

test "a change only saves over the town that it read, whenever that's replaced" with scenarios {
  command = each("update our.town --colors 2", "remove our.town Väinö -o left.house")
  intruder = each(Intruder.all)
  is_in_place = each(true, false)
  with_houses(() => {
    expect run_command(build_both).exit_code == 0
    (ours, theirs) = (read_file_bytes("our.town"), intruder.contents())
    alone = (run_command(command), read_file_bytes("our.town"))
    set_town(theirs)
    on_theirs = (run_command(command), read_file_bytes("our.town"))

    // A letter for each of the command's file operations, with the intruder coming just before it.
    var story = ""
    loop {
      set_town(ours)
      remove_file("left.house")
      (outcome, intrusion) = sim.pause_at_file_operation(
        story.size + 1,
        1m,
        () => run_command(command),
        _ => set_town(theirs, is_in_place),
      )

      if intrusion is none { break }
      end = (outcome, read_file_bytes("our.town"))
      story.add(
        if end == on_theirs {
          "b"  // It came before the town was read.
        } else if end == (changed_meanwhile, theirs) {
          "r"  // The command was refused.
        } else if end == alone {
          "L"  // It was lost.
        } else {
          expect end == (alone.0, theirs)
          "a"  // It came after the town was saved.
        }
      )
    }

    // No program can look at a file and replace it in one step. From the library's last look, it
    // takes up to five operations to rename the new file. README.md admits that instant.
    expect story.count("L") <= 5
    var stages = story.char_list()
    stages.dedup()
    expect stages == "brLa".char_list()
  })
}

// Runs each terminal's commands in order, and all the terminals at once.
fn expect_all_succeed(terminals: [List<Text>]) {
  outcomes = simulate(only: [], () => {
    tasks.map_index(terminals.size, at => terminals[at].map(command => run_command(command)))
  })

  expect outcomes.all(terminal => terminal.all(outcome => outcome.exit_code == 0))
}

// A child's drawing, and what the plan says of their house.
data Child { sketches: Sketches, steps: List<Step>, corner: SmallPoint? }
type Sketches = List<Sketch> where 1 <= it.size <= 5
type Club = List<Child> where it.size <= 6

fn step_lines(steps: [Step]) -> Text {
  lines = steps.map(step => match step {
    :turn(axis) => "turn {axis.name} 90\n"
    :mirror(axis) => "mirror {axis.name}\n"
  })

  lines.join("")
}

fn part_lines(sketches: [Sketch], at: Int) -> Text {
  var text = "{step_lines(sketches[at].steps)}move {sketches[at].move.point()}\n"
  for (cell, paint) in sketches[at].blocks { text.add("cube {paint} at {cell.point()}\n") }
  for inner in parts_inside(sketches, at) {
    text.add("part {inner}\n{part_lines(sketches, inner)}end\n")
  }

  text
}

// Makes 0.house, 1.house and so on, and returns the children whose drawings were accepted.
fn make_houses(club: Club) -> List<Child> {
  var builders = List<Child>()
  for child in club {
    var text = "house {builders.size}\n"
    for number, paint in paints { text.add("color {number} {paint}\n") }
    made = run_make("{builders.size}", text + part_lines(child.sketches, 0))

    cubes = assemble(child.sketches)
    is_house = not cubes.is_empty() and not share_a_cell(cubes)
    expect made.exit_code == if is_house { 0 } else { 1 }
    if not is_house { continue }

    expect run_command("draw {builders.size}.house -o house.svg").exit_code == 0
    expect read_file("house.svg") is some(svg)
      and svg.lines().sorted() == picture.svg(cubes).lines().sorted()
    builders.push(child)
  }

  builders
}

// Builds our.town from those houses.
fn build_town(builders: [Child]) -> CommandResult {
  var command = "build --plan plan.txt -o our.town", text = ""
  for number, child in builders {
    command.add(" {number}.house")
    text.add("house {number}\n{step_lines(child.steps)}")
    if child.corner is some(corner) { text.add("at {corner.point()}\n") }
  }

  write_file("plan.txt", text)
  run_command(command)
}

fn Child.cubes_at(self, corner: Point, owner: Size) -> List<Cube> {
  put_down(assemble(@sketches), @steps, corner).map(cube => Cube { ..cube, owner })
}

test "every cube gets from its drawing to where hands would put it" (club: Club) with scenarios {
  with_no_files(() => {
    builders = make_houses(club)
    if builders.is_empty() { return }
    built = build_town(builders)

    // Only houses with an `at` can collide.
    var planned = List<Cube>()
    for owner, child in builders {
      if child.corner is some(corner) { planned.append(child.cubes_at(corner.point(), owner)) }
    }

    if share_a_cell(planned) {
      expect built.exit_code == 1 and built.stderr.contains(" collide in ")
      return
    }

    expect built.exit_code == 0
    file = read_file_bytes("our.town") else panic("the town was saved")
    :town(town) = model_file.decode(file) else panic("it's a town")
    var expected = copy planned
    for owner, child in builders {
      if child.corner is none {
        street = town.lots[owner].corner
        expected.append(child.cubes_at(Point(street.x, street.y, 0), owner))
      }

      expect run_command("lift our.town {owner} -o {owner}.lifted").exit_code == 0
      expect read_file_bytes("{owner}.lifted") == read_file_bytes("{owner}.house")
    }

    expect town.cubes().size == expected.size and Set.of(town.cubes()) == Set.of(expected)
    expect run_command("draw our.town -o our.svg").exit_code == 0
    expect read_file("our.svg") == picture.svg(town.cubes())
  })
}

// A house in the shape of an L, with a color for each arm.
data Cabin { pupil: Pupil, spelling: Spelling, arms: (Arm, Arm), shades: (u8, u8) }
type Arm = Int where 1 <= it <= 4

// What a week's plan says of one house.
data Wish { pupil: Pupil, steps: Steps, place: WishedPlace }
type Steps = List<Step> where it.size <= 2
type WishedPlace = same | anywhere | at(SmallPoint)

type Week =
  | update(cabins: Cabins, wishes: Wishes, colors: FewColors?, keep: Favorites?)
  | remove(Pupil)

type Cabins = List<Cabin> where it.size <= 3
type Wishes = List<Wish> where it.size <= 3
type FewColors = Int where 2 <= it <= 6

// Each chooses a kept color among the year's shades, whether or not it's in the town yet.
type Favorites = List<u8> where it.size <= 5
type Year = List<Week> where it.size <= 6

// A slow model of a house in a town.
data Resident { cabin: Cabin, steps: List<Step> = [], corner: Point? = none }

fn Cabin.name(self) -> Str { @pupil.spellings[@spelling] }

// The cells, each with the letter of its color.
fn Cabin.cells(self) -> List<(Point, Char)> {
  List.filled_by(@arms.0, x => (Point(x, 0, 0), Char('A')))
    + List.filled_by(@arms.1, y => (Point(0, y + 1, 0), Char('B')))
}

// Makes the house, and returns its file's name.
fn Cabin.make(self) -> Text {
  var text = "house {@name()}\n"
  text.add("color A #{Int(@shades.0).hex(6)}\ncolor B #{Int(@shades.1).hex(6)}\n")
  for (cell, letter) in @cells() { text.add("cube {letter} at {cell}\n") }
  stem = "{@pupil.name}-{@spelling}-{@arms.0}-{@arms.1}-{@shades.0}-{@shades.1}"
  if read_file_bytes("{stem}.house") is none { make_house(stem, text) }
  "{stem}.house"
}

fn Resident.cubes(self) -> List<Cube> {
  cubes = @cabin.cells().map(((cell, _)) => Cube { cell, color: paints[0], owner: 0 })
  put_down(cubes, @steps, @corner else origin)
}

fn Resident.box(self) -> Bounds {
  var box: Bounds? = none
  for cube in @cubes() { enclose(edit box, Bounds(cube.cell, cube.cell)) }
  box else panic("a cabin has cubes")
}

fn Wish.lines(self) -> Text {
  "house {@pupil.spellings[0]}\n{step_lines(@steps)}" + match @place {
    :same => ""
    :anywhere => "anywhere\n"
    :at(corner) => "at {corner.point()}\n"
  }
}

// The town after an update, or none if it should be refused.
fn update_by_hand(take town: List<Resident>, cabins: [Cabin], wishes: [Wish]) -> List<Resident>? {
  for at, cabin in cabins {
    if cabins[..at].any(other => other.pupil == cabin.pupil) { return none }
    match town.find_where(resident => resident.cabin.pupil == cabin.pupil) {
      some(position) => town[position].cabin = cabin
      none => town.push(Resident { cabin })
    }
  }

  for at, wish in wishes {
    if wishes[..at].any(other => other.pupil == wish.pupil) { return none }
    edit resident = try town.first_where(other => other.cabin.pupil == wish.pupil)
    resident.steps = copy wish.steps
    match wish.place {
      :same => {}
      :anywhere => resident.corner = none
      :at(corner) => resident.corner = corner.point()
    }
  }

  if share_a_cell(standing(town).flat_map(resident => resident.cubes())) { return none }
  for at in 0..town.size {
    if town[at].corner is none {
      size = town[at].box().size()
      town[at].corner = free_place(size.x, size.y, standing(town).map(other => other.box()))
    }
  }

  town
}

fn standing(town: [Resident]) -> List<Resident> {
  town.filter(resident => resident.corner is not none)
}

fn keep_options(shades: [u8]) -> Text {
  if shades.is_empty() { return " --keep none" }
  shades.map(shade => " --keep '#{Int(shade).hex(6)}'").join("")
}

fn shades_of(cabins: [Cabin]) -> List<u8> {
  cabins.flat_map(cabin => [cabin.shades.0, cabin.shades.1])
}

// Whether the cubes have no more kept colors than the limit. They're all solid.
fn has_room(town: [Resident], limit: Int, kept: [u8]) -> Bool {
  Set.of(shades_of(town.map(resident => resident.cabin))).count(shade => kept.has(shade)) <= limit
}

// Builds the model's town from scratch, as fresh.town, with an `at` for every house.
fn build_afresh(town: [Resident], limit: Int, kept: [u8]) -> CommandResult {
  var command = "build --colors {limit} --plan plan.txt -o fresh.town{keep_options(kept)}"
  var text = ""
  for resident in town {
    command.add(" {resident.cabin.make()}")
    text.add("house {resident.cabin.name()}\n{step_lines(resident.steps)}")
    text.add("at {resident.box().low}\n")
  }

  write_file("plan.txt", text)
  write_file("fresh.town", "")
  run_command(command)
}

test "a town that changes is the one that hands would build afresh" (first: Cabin, year: Year)
    with scenarios {
  with_no_files(() => {
    var town: List<Resident> = [Resident { cabin: first, corner: origin }], limit = 3
    var kept = List<u8>(), shades = shades_of([first])
    for week in year {
      if week is :update(cabins, _, _, _) { shades.append(shades_of(cabins)) }
    }

    expect run_command("build {first.make()} --colors 3 -o our.town").exit_code == 0
    for week in year {
      before = read_file_bytes("our.town")
      var command = "", expected: List<Resident>? = none, new_limit = limit
      var new_kept = copy kept, leaver: Cabin? = none
      match week {
        :update(cabins, wishes, colors, keep) => {
          write_file("wishes.txt", wishes.map(wish => wish.lines()).join(""))
          command = "update our.town --plan wishes.txt"
          for cabin in cabins { command.add(" {cabin.make()}") }
          if colors is some(count) { command.add(" --colors {count}") }
          new_limit = colors else limit
          if keep is some(favorites) {
            new_kept = favorites.map(favorite => shades[favorite % shades.size])
            command.add(keep_options(new_kept))
          }

          expected = update_by_hand(town, cabins, wishes)
        }
        :remove(pupil) => {
          command = "remove our.town '{pupil.spellings[1]}' -o left.house"
          rest = town.filter(resident => resident.cabin.pupil != pupil)
          if 0 < rest.size < town.size {
            leaver = town.first_where(resident => resident.cabin.pupil == pupil)?.cabin
            expected = rest
          }
        }
      }

      write_file("left.house", "")
      outcome = run_command(command)
      expect read_file_bytes("left.house")
        == if leaver is some(cabin) { read_file_bytes(cabin.make()) } else { some([]) }
      if expected is some(changed) and has_room(changed, new_limit, new_kept) {
        expect outcome.exit_code == 0 and outcome == build_afresh(changed, new_limit, new_kept)
        expect read_file_bytes("our.town") == read_file_bytes("fresh.town")
        town = changed
        limit = new_limit
        kept = new_kept
      } else {
        expect outcome.exit_code == 1 and outcome.stdout == ""
        expect read_file_bytes("our.town") == before
      }
    }
  })
}

// An earlier version wrote these files. A change that isn't meant to alter them mustn't.
const two_houses = embed "golden/two_houses/"

const with_porch = """
    house Aino
    color R red
    color w red glass
    | RRRR
    part porch
      turn z 90
      move 4 0 0
      | RR ww
      part lamp
        cube w at 0 0 2
      end
    end\n
    """

test "two drawings become a town and a picture, with the very bytes that they had before"
    with scenarios {
  with_no_files(() => {
    write_file("clash.txt", "house Aino\nmirror x\nat 0 0 0\nhouse Eino\nat 0 0 2\n")
    write_file("plan.txt", "house Aino\nmirror x\nat -3 1 0\nhouse Eino\nturn y 90\n")
    expect run_make("aino", with_porch)
      == CommandResult { stdout: "Aino: 9 cubes, 3 parts, 2 colors, 5 x 2 x 3\n" }
    expect run_make("eino", "house Eino\ncolor B blue\ncolor N navy\n| BBN\n")
      == CommandResult { stdout: "Eino: 3 cubes, 1 part, 2 colors, 3 x 1 x 1\n" }

    summary = """
      Aino: 9 cubes, 5 x 2 x 3, at -3 1 0
      Eino: 3 cubes, 1 x 1 x 3, at -3 5 0
      4 colors, merged into 2\n
      """
    expect run_command("build aino.house eino.house --plan clash.txt -o our.town")
      == refusal("Aino and Eino collide in 1 cell, first at 0 0 2")
    expect run_command("build aino.house eino.house --plan plan.txt --colors 2 -o our.town")
      == CommandResult { stdout: summary }
    expect run_command("update our.town --keep red --keep blue") == refusal(
      "2 colors are kept, but the town may only have 2, and its glass cubes need one too"
    )
    expect run_command("remove our.town Aino -o eino.house")
      == refusal("eino.house: it holds a house by Eino, so choose another name")

    changes = "#0000ff solid became #ff0000 solid\n#000080 solid became #ff0000 solid\n"
    expect run_command("show our.town") == CommandResult { stdout: summary + changes }
    expect run_command("draw our.town -o our.svg") == CommandResult { stdout: "12 cubes drawn\n" }
    for (file, contents) in two_houses { expect read_file_bytes(file) == contents }
  })
}
