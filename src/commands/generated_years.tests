// A generated year of updates and removals is compared with a slow model of the town.
import server/scenarios { CommandResult, read_file_bytes, run_command, write_file }
import /src/by_hand { Step, free_place, paints, put_down, share_a_cell, step_lines }
import /src/cubes { Cube }
import /src/samples { Pupil, SmallPoint, Spelling }
import /src/space { Bounds, Point, enclose, origin }
import ./machine { make_house, with_no_files }

// A house in the shape of an L, with a color for each arm.
data Cabin { pupil: Pupil, spelling: Spelling, arms: (Arm, Arm), shades: (u8, u8) }
type Arm = Int where 1 <= it <= 4

// What a week's plan says of one house.
data Wish { pupil: Pupil, steps: Steps, place: WishedPlace }
type Steps = List<Step> where it.size <= 2
type WishedPlace = same | anywhere | at(SmallPoint)

type Week =
  | update(cabins: Cabins, wishes: Wishes, colors: FewColors?, keep: Favorites?)
  | remove(Pupil)

type Cabins = List<Cabin> where it.size <= 3
type Wishes = List<Wish> where it.size <= 3
type FewColors = Int where 2 <= it <= 6

// Each chooses a kept color among the year's shades, whether or not it's in the town yet.
type Favorites = List<u8> where it.size <= 5
type Year = List<Week> where it.size <= 6

// A slow model of a house in a town.
data Resident { cabin: Cabin, steps: List<Step> = [], corner: Point? = none }

fn Cabin.name(self) -> Str { @pupil.spellings[@spelling] }

// The cells, each with the letter of its color.
fn Cabin.cells(self) -> List<(Point, Char)> {
  List.filled_by(@arms.0, x => (Point(x, 0, 0), Char('A')))
    + List.filled_by(@arms.1, y => (Point(0, y + 1, 0), Char('B')))
}

// Makes the house, and returns its file's name.
fn Cabin.make(self) -> Text {
  var text = "house {@name()}\n"
  text.add("color A #{Int(@shades.0).hex(6)}\ncolor B #{Int(@shades.1).hex(6)}\n")
  for (cell, letter) in @cells() { text.add("cube {letter} at {cell}\n") }
  stem = "{@pupil.name}-{@spelling}-{@arms.0}-{@arms.1}-{@shades.0}-{@shades.1}"
  if read_file_bytes("{stem}.house") is none { make_house(stem, text) }
  "{stem}.house"
}

fn Resident.cubes(self) -> List<Cube> {
  cubes = @cabin.cells().map(((cell, _)) => Cube { cell, color: paints[0], owner: 0 })
  put_down(cubes, @steps, @corner else origin)
}

fn Resident.box(self) -> Bounds {
  var box: Bounds? = none
  for cube in @cubes() { enclose(edit box, Bounds(cube.cell, cube.cell)) }
  box else panic("a cabin has cubes")
}

fn Wish.lines(self) -> Text {
  "house {@pupil.spellings[0]}\n{step_lines(@steps)}" + match @place {
    :same => ""
    :anywhere => "anywhere\n"
    :at(corner) => "at {corner.point()}\n"
  }
}

// The town after an update, or none if it should be refused.
fn update_by_hand(take town: List<Resident>, cabins: [Cabin], wishes: [Wish]) -> List<Resident>? {
  for at, cabin in cabins {
    if cabins[..at].any(other => other.pupil == cabin.pupil) { return none }
    match town.find_where(resident => resident.cabin.pupil == cabin.pupil) {
      some(position) => town[position].cabin = cabin
      none => town.push(Resident { cabin })
    }
  }

  for at, wish in wishes {
    if wishes[..at].any(other => other.pupil == wish.pupil) { return none }
    edit resident = try town.first_where(other => other.cabin.pupil == wish.pupil)
    resident.steps = copy wish.steps
    match wish.place {
      :same => {}
      :anywhere => resident.corner = none
      :at(corner) => resident.corner = corner.point()
    }
  }

  if share_a_cell(standing(town).flat_map(resident => resident.cubes())) { return none }
  for at in 0..town.size {
    if town[at].corner is none {
      size = town[at].box().size()
      town[at].corner = free_place(size.x, size.y, standing(town).map(other => other.box()))
    }
  }

  town
}

fn standing(town: [Resident]) -> List<Resident> {
  town.filter(resident => resident.corner is not none)
}

fn keep_options(shades: [u8]) -> Text {
  if shades.is_empty() { return " --keep none" }
  shades.map(shade => " --keep '#{Int(shade).hex(6)}'").join("")
}

fn shades_of(cabins: [Cabin]) -> List<u8> {
  cabins.flat_map(cabin => [cabin.shades.0, cabin.shades.1])
}

// Whether the cubes have no more kept colors than the limit. They're all solid.
fn has_room(town: [Resident], limit: Int, kept: [u8]) -> Bool {
  Set.of(shades_of(town.map(resident => resident.cabin))).count(shade => kept.has(shade)) <= limit
}

// Builds the model's town from scratch, as fresh.town, with an `at` for every house.
fn build_afresh(town: [Resident], limit: Int, kept: [u8]) -> CommandResult {
  var command = "build --colors {limit} --plan plan.txt -o fresh.town{keep_options(kept)}"
  var text = ""
  for resident in town {
    command.add(" {resident.cabin.make()}")
    text.add("house {resident.cabin.name()}\n{step_lines(resident.steps)}")
    text.add("at {resident.box().low}\n")
  }

  write_file("plan.txt", text)
  write_file("fresh.town", "")
  run_command(command)
}

test "a town that changes is the one that hands would build afresh" (first: Cabin, year: Year)
    with scenarios {
  with_no_files(() => {
    var town: List<Resident> = [Resident { cabin: first, corner: origin }], limit = 3
    var kept = List<u8>(), shades = shades_of([first])
    for week in year {
      if week is :update(cabins, _, _, _) { shades.append(shades_of(cabins)) }
    }

    expect run_command("build {first.make()} --colors 3 -o our.town").exit_code == 0
    for week in year {
      before = read_file_bytes("our.town")
      var command = "", expected: List<Resident>? = none, new_limit = limit
      var new_kept = copy kept, leaver: Cabin? = none
      match week {
        :update(cabins, wishes, colors, keep) => {
          write_file("wishes.txt", wishes.map(wish => wish.lines()).join(""))
          command = "update our.town --plan wishes.txt"
          for cabin in cabins { command.add(" {cabin.make()}") }
          if colors is some(count) { command.add(" --colors {count}") }
          new_limit = colors else limit
          if keep is some(favorites) {
            new_kept = favorites.map(favorite => shades[favorite % shades.size])
            command.add(keep_options(new_kept))
          }

          expected = update_by_hand(town, cabins, wishes)
        }
        :remove(pupil) => {
          command = "remove our.town '{pupil.spellings[1]}' -o left.house"
          rest = town.filter(resident => resident.cabin.pupil != pupil)
          if 0 < rest.size < town.size {
            leaver = town.first_where(resident => resident.cabin.pupil == pupil)?.cabin
            expected = rest
          }
        }
      }

      write_file("left.house", "")
      outcome = run_command(command)
      expect read_file_bytes("left.house")
        == if leaver is some(cabin) { read_file_bytes(cabin.make()) } else { some([]) }
      if expected is some(changed) and has_room(changed, new_limit, new_kept) {
        expect outcome.exit_code == 0 and outcome == build_afresh(changed, new_limit, new_kept)
        expect read_file_bytes("our.town") == read_file_bytes("fresh.town")
        town = changed
        limit = new_limit
        kept = new_kept
      } else {
        expect outcome.exit_code == 1 and outcome.stdout == ""
        expect read_file_bytes("our.town") == before
      }
    }
  })
}
