// Which names `make` takes, and how the other commands find a house by its name.
import server/scenarios { CommandResult, read_file_bytes, run_command, write_file }
import /src/model_file
import /src/names { Name }
import /src/samples { Space, black_row }
import ./machine {
  lifted, make_house, refusal, run_make, vaino, with_drawings, with_houses, with_no_files,
}

test "make refuses a name that would turn one child into two" with scenarios {
  (name, message) = each(
    ("Aino # my house", "a comment needs a line of its own"),
    ("Aino\u{200b}", "the name has an invisible character, so type it again"),
  )
  with_drawings(() => {
    expect run_make("typed", "house {name}\ncolor R red\n| RR\n")
      == refusal("typed.txt: line 1: {message}")
    expect read_file_bytes("typed.house") is none
  })
}

test "a child may change how their name is capitalized" with scenarios {
  with_houses(() => { make_house("vaino", vaino.replace("Väinö", "VÄINÖ")) })
}

test "lift finds a name with a no-break space that's pasted from its drawing" with scenarios {
  with_no_files(() => {
    summary = CommandResult { stdout: "Aino K.: 2 cubes, 1 part, 1 color, 2 x 1 x 1\n" }
    expect run_make("aino", "house Aino\u{a0}K.\ncolor R red\n| RR\n") == summary
    expect run_command("build aino.house -o our.town")
      == CommandResult { stdout: "Aino K.: 2 cubes, 2 x 1 x 1, at 0 0 0\n1 color, none changed\n" }
    expect run_command("lift our.town 'Aino\u{a0}K.' -o lifted.house") == summary
  })
}

type Spaces = List<Space> where it.size <= 2

fn gap(spaces: Spaces) -> Text { spaces.map(space => space.text).join("") }

test "whatever names a house in its drawing names it in lift and remove" (
  before: Spaces,
  between: Spaces,
  after: Spaces,
) with scenarios {
  name = "{gap(before)}Aino{gap(between)}K.{gap(after)}"
  with_houses(() => {
    make_house("typed", "house {name}\ncolor R red\n| R")
    alone = run_command("build aino.house -o our.town")
    expect run_command("update our.town typed.house").exit_code == 0
    expect lifted(name) == read_file_bytes("typed.house")
    expect run_command("remove our.town '{name}' -o left.house") == alone
    expect read_file_bytes("left.house") == read_file_bytes("typed.house")
  })
}

// Saves a house as an earlier version did, whether or not `make` would take its name today.
fn save_old_house(name: Name, file: Str) {
  write_file(file, model_file.encode(:house(black_row(name))))
}

test "a saved house can be named, even if make would refuse its name" with scenarios {
  name = each<Name>("Aino # my house", "Aino\u{ad}", "Aino\u{200b}", "Aino\u{2060}", "\u{feff}Aino")
  with_houses(() => {
    save_old_house(name, "old.house")
    write_file("plan.txt", "house {name}\nat 9 9 9")
    for command in ["build aino.house old.house -o our.town", "update our.town old.house"] {
      expect run_command("{command} --plan plan.txt").stdout
        .contains("\n{name}: 1 cube, 1 x 1 x 1, at 9 9 9\n")
    }

    expect lifted(name) == read_file_bytes("old.house")
    expect run_command("remove our.town '{name}' -o left.house").exit_code == 0
    expect read_file_bytes("left.house") == read_file_bytes("old.house")
    expect lifted(name) is none and lifted("Aino") == read_file_bytes("aino.house")
  })
}

test "a house that was saved with a no-break space in its name is still found by it"
    with scenarios {
  with_no_files(() => {
    save_old_house("Aino K.", "plain.house")
    save_old_house("Aino\u{a0}K.", "old.house")
    expect run_command("build plain.house old.house -o our.town").exit_code == 0
    expect lifted("Aino\u{a0}K.") == read_file_bytes("old.house")
    expect run_command("remove our.town 'Aino\u{a0}K.' -o left.house").exit_code == 0
    expect read_file_bytes("left.house") == read_file_bytes("old.house")
    expect lifted("Aino K.") == read_file_bytes("plain.house")
  })
}
