// The command line. Each command returns the text to print.
import cli
import io
import printf
import ./color { max_colors }
import ./drawing
import ./failure { problem_in, refused }
import ./house { House }
import ./keeps { Keeps }
import ./model_file
import ./names { Name }
import ./palette { ColorLimit }
import ./picture
import ./plan { Plan }
import ./report
import ./storage/loading { load, load_house, load_town, read_text }
import ./storage/locking { take_turn }
import ./storage/saving {
  save_built_town, save_changed_town, save_lifted_house, save_made_house, save_picture,
}
import ./town { Entry, Town }

// A house or a town only becomes bytes where there's a proof that it can be read again.
claim never uses model_file.encode except [saving.contents_of]

// A house only leaves a town once it's been saved to a file of its own.
claim before save_changed_town(_, _, _, leaver) {
  if leaver is some(house) { save_lifted_house(_, house) returned _ }
}

// A command that has read a town only saves one to the same file, and over the bytes that it read.
claim before save_changed_town(file, original, _, _) {
  last load_town(file) returned (_, contents) and original == contents
}

claim before save_built_town(_, _) { load_town never called }

// Builds a town out of children's cube houses.
type Command =
  | make(drawing: cli.File, Output)  // make a house file from a text drawing
  | build(houses: HouseFiles, BuildOptions)  // combine house files into a town file
  | update(town: cli.File, houses: List<cli.File>, UpdateOptions)  // add, replace or move houses
  | remove(town: cli.File, name: Text, Output)  // move one child's house out of a town
  | lift(town: cli.File, name: Text, Output)  // copy one child's house out of a town
  | show(file: cli.File)  // describe a house or a town
  | draw(file: cli.File, Output)  // draw a house or a town as an SVG picture

type HouseFiles = List<cli.File> where it.size > 0

data BuildOptions {
  out: cli.File,                    // the town file to write
  plan: cli.File?,                  // a text that says where houses stand
  colors: ColorLimit = max_colors,  // how many colors the town may have
  keep: Keeps,                      // a color that must stay as it is
}

data UpdateOptions {
  plan: cli.File?,      // a text that says which houses move or turn
  colors: ColorLimit?,  // how many colors the town may have from now on
  keep: Keeps,          // a color that must stay as it is, in place of the town's list, or none
}

data Output {
  out: cli.File,  // the file to write
}

Command is cli.Cli
BuildOptions is cli.Cli { out as "-o --out FILE", keep as "--keep COLOR" }
UpdateOptions is cli.Cli { keep as "--keep COLOR" }
Output is cli.Cli { out as "-o --out FILE" }

fn make(file: cli.File, out: cli.File) -> Text {
  text = read_text(file)
  house = drawing.parse(text) catch e { fail problem_in(file, "{e}") }
  save_made_house(out, house)
  report.house_summary(house)
}

fn read_plan(given: cli.File?, builders: [Name]) -> Plan {
  file = given else return Plan {}
  text = read_text(file)
  plan.parse(text, builders) catch e { fail problem_in(file, "{e}") }
}

fn build(files: [cli.File], options: BuildOptions) -> Text {
  houses = files.map(file => load_house(file))
  layout = read_plan(options.plan, houses.map(house => house.builder))
  entries = houses.map(house => Entry { house }.as_planned(layout))
  kept = keeps.colors_of(options.keep)
  town = Town.on_streets(entries, options.colors, kept) catch e { fail refused("{e}") }
  save_built_town(options.out, town)
  report.town_summary(town)
}

fn update(file: cli.File, house_files: [cli.File], options: UpdateOptions) -> Text {
  _turn = take_turn(file)
  (before, original) = load_town(file)
  houses = house_files.map(house_file => load_house(house_file))
  builders = before.lots.map(lot => lot.house.builder) + houses.map(house => house.builder)
  layout = read_plan(options.plan, builders)
  limit = options.colors else before.color_limit
  kept = if options.keep.is_empty() {
    copy before.kept_colors
  } else {
    keeps.colors_of(options.keep)
  }

  town = before.updated(houses, layout, limit, kept) catch e { fail refused("{e}") }
  save_changed_town(file, original, town)
  report.town_summary(town)
}

fn remove(file: cli.File, name: Str, out: cli.File) -> Text {
  _turn = take_turn(file)
  (before, original) = load_town(file)
  house = find_house(before, name, file)
  if before.lots.size == 1 {
    fail problem_in(file, "{house.builder} is its last house, so it can't be removed")
  }

  town = before.without(house.builder) catch _ { panic("the rest of a valid town is valid") }

  // In this order, a crash leaves the house in at least one of the files.
  save_lifted_house(out, house)
  save_changed_town(file, original, town, leaver: house)
  report.town_summary(town)
}

// The name is tried as it's typed first, since an old house may have a no-break space in its own.
fn find_house(town: Town, name: Str, file: cli.File) -> House {
  town.lift(name)
    else town.lift(names.with_plain_spaces(name))
    else fail problem_in(file, "none of its houses is named {name}")
}

fn lift(file: cli.File, name: Str, out: cli.File) -> Text {
  (town, _) = load_town(file)
  house = find_house(town, name, file)
  save_lifted_house(out, house)
  report.house_summary(house)
}

fn show(file: cli.File) -> Text {
  match load(file) {
    :house(house) => report.house_summary(house)
    :town(town) =>
      report.town_summary(town) + report.color_changes(town.palette) + report.kept_colors(town)
  }
}

fn draw(file: cli.File, out: cli.File) -> Text {
  cubes = match load(file) {
    :house(house) => house.cubes()
    :town(town) => town.cubes()
  }

  save_picture(out, picture.svg(cubes))
  "{cubes.size.with_noun("cube", "cubes")} drawn\n"
}

fn run(command: Command) -> Text {
  match command {
    :make(file, output) => make(file, output.out)
    :build(files, options) => build(files, options)
    :update(file, houses, options) => update(file, houses, options)
    :remove(file, name, output) => remove(file, name, output.out)
    :lift(file, name, output) => lift(file, name, output.out)
    :show(file) => show(file)
    :draw(file, output) => draw(file, output.out)
  }
}

// The library keeps a repeated option's last value. It can only refuse repeats of every option, or
// collect them in a list, of which its help would say "can be repeated".
fn has_second_plan() -> Bool {
  arguments = Env.args()
  options = arguments[..arguments.find_where(word => word == "--") else arguments.size]
  options.count(word => word == "--plan" or word.starts_with("--plan=")) > 1
}

fn main() -> u8 {
  command = cli.read<Command>("town") catch e { return cli.report(e) }
  if has_second_plan() {
    return cli.report(cli.invalid("town", "--plan was given twice"))
  }

  output = run(command) catch failure {
    for line in failure.message.lines() {
      io.print_error("town: {printf.replace_control_chars(line)}")
    }

    return failure.kind.exit_code
  }

  io.with_stdout(add => add(output)) catch e { return io.report(2, "town: output was lost: {e}") }
  0
}
